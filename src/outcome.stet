// Works out who gets what when certain people are absent.
//
// A pot is divided among its gifts, and a gift among its recipients. An absent recipient's share
// then moves from substitute to substitute, until all of it is with someone present or in a gap.
import ./due { Case, Claimant, has_no_circle, reaches_circle }
import ./fraction { Fraction, sum_of }
import ./plan { Gift, Heir, Line, PersonId, Plan, Pot, PropertyId, Substitute }
import ./precedence
import ./ratio { Ratio, average, one, total, zero }
import ./shares {
  Shares, all_to, apportion, evenly, in_proportion, is_all_to, is_even, is_subdivision,
}

part trails, specs/outcome, proofs/outcome, proofs/going_round, proofs/agreement

// Where a share ends up.
pub type Fate = person(PersonId) | gap(Gap)

// `lines` are the responsible sentences, in order.
pub data Gap { cause: Cause, lines: List<Line> }

pub type Cause =
  | not_given                  // The gifts of the remainder don't cover all of it.
  | promised_twice(Pot)        // The pot's gifts come to more than all of it.
  | no_substitute(PersonId)    // No sentence passes on this part of an absent person's share.
  | no_others                  // The share is sent to the others, and none of them is present.
  | passed_on_twice(PersonId)  // The substitutes are given more than all of that share.
  | circle                     // The share would go back to where it has already been.

// One pot in one circumstance. `remainder` is how the remainder is divided, or none if that's the
// pot. `gift` is the one whose shares are being followed, if any.
data Setting {
  plan: read Plan,
  absent: [PersonId],
  pot: Pot,
  remainder: read Shares<Fate>?,
  gift: read Gift? = none,
}

// A pot and its gifts

// Returns the division of each of the plan's properties.
pub fn divide(plan: Plan, absent: [PersonId]) -> List<Shares<Fate>> {
  claim result.size == plan.properties.size
  claim every at, division in result {
    every person: PersonId {
      if division.has(:person(person)) {
        may_inherit(plan, absent, :property(PropertyId.at(plan.properties, at)), person)
      }
    }
  }

  claim every at, division in result {
    is_as_due(plan, absent, PropertyId.at(plan.properties, at), division)
  }

  claim every at, division in result {
    identical(some(division), division_of(plan, absent, PropertyId.at(plan.properties, at)))
  }

  // A circle that any part of a property can reach is a gap.
  claim every at, division in result {
    if reaches_circle(plan, absent, PropertyId.at(plan.properties, at)) { has_circle(division) }
  }

  remainder = divide_remainder(plan, absent)
  plan.property_ids().map(id => divide_property(plan, absent, id, remainder))
}

pub fn divide_remainder(plan: Plan, absent: [PersonId]) -> Shares<Fate> {
  claim is_remainder(plan, absent, result)
  claim Setting { plan, absent, pot: :remainder, remainder: none }.is_sum_of_gifts(result)

  Setting { plan, absent, pot: :remainder, remainder: none }.divide_pot()
}

// `remainder` is what `divide_remainder` returns for the same absences.
pub fn divide_property(
  plan: Plan,
  absent: [PersonId],
  id: PropertyId,
  remainder: Shares<Fate>,
) -> Shares<Fate> {
  claim if is_remainder(plan, absent, remainder) {
    is_as_due(plan, absent, id, result)
      and if reaches_circle(plan, absent, id) { has_circle(result) }
  }

  claim Setting { plan, absent, pot: :property(id), remainder }.is_sum_of_gifts(result)

  proof due.leads_round_anyway(Case { plan, absent, pot: :property(id) })
  Setting { plan, absent, pot: :property(id), remainder }.divide_pot()
}

// Returns the division of one property, for claims to refer to. To a proof, it's none if the call
// doesn't return.
pub fn division_of(plan: Plan, absent: [PersonId], id: PropertyId) -> Shares<Fate>? {
  divide_property(plan, absent, id, divide_remainder(plan, absent))
}

fn Setting.divide_pot(self) -> Shares<Fate> {
  claim every fate: Fate {
    if result.has(fate) { @allows(fate) }
  }

  claim @divides_pot(result), @shows_circle_of_pot(result), @is_sum_of_gifts(result)

  gifts = @plan.gifts_from(@pot)
  lines = gifts.map(gift => gift.line)
  fractions = gifts.map(gift => gift.fraction)
  proof gifts_add_up(@case(), fractions)
  by_gift = by_sentence(fractions) else return gap(:promised_twice(@pot), lines)
  divisions = by_gift.list_holders().map(position => match position {
    some(at) => @follow_gift(gifts[at])
    none => @remainder else gap(:not_given, lines)
  })

  divided = by_gift.subdivide(divisions)
  proof pot_is_divided(self, fractions, by_gift, divisions, divided)
  proof pot_shows_circle(self, fractions, by_gift, divisions, divided)
  proof pot_is_sum_of_gifts(self, fractions, by_gift, divisions, divided)
  divided
}

// Divides a whole among the positions of these fractions. What they leave goes to none.
fn by_sentence(fractions: [Fraction]) -> Shares<Int?>? {
  claim (result is none) == sum_of(fractions).is_over_one()
  claim if result is some(by_position) { is_by_position(by_position, fractions) }

  promises = List<(Int?, Fraction)>.filled_by(fractions.size, at => (some(at), fractions[at]))
  proof one_promise_each(promises, fractions)
  apportion<Int?>(promises, none)
}

fn Setting.follow_gift(self, gift: Gift) -> Shares<Fate> {
  claim if (every person in gift.recipients { is_named(@plan, @absent, @pot, person) }) {
    every fate: Fate {
      if result.has(fate) { @allows(fate) }
    }
  }

  claim @follows_gift(result, gift), @shows_circle_of_gift(result, gift)

  within = Setting { ..self, gift }
  by_person = evenly(gift.recipients)
  divisions = by_person.list_holders().map(person => within.follow_share(person, gift.line))
  divided = by_person.subdivide(divisions)
  proof recipients_are_allowed(self, within, gift, by_person, divisions, divided)
  proof gift_is_followed(self, within, gift, by_person, divisions, divided)
  proof gift_shows_circle(within, gift, by_person, divisions, divided)
  divided
}

// One recipient's share

// Moves one recipient's share from substitute to substitute, a step at a time, until all of it has
// settled.
fn Setting.follow_share(self, recipient: PersonId, line: Line) -> Shares<Fate> {
  claim if is_named(@plan, @absent, @pot, recipient) {
    every fate: Fate {
      if result.has(fate) { @allows(fate) }
    }
  }

  // Someone who is present loses none of a gift to a substitute or a gap.
  claim every fate: Fate {
    if result.has(fate) and not @absent.has(recipient) { fate == :person(recipient) }
  }

  claim @follows_share(result, recipient), @shows_circle_of_share(result, recipient)

  proof unfold_for_present(self, recipient)
  if not @absent.has(recipient) { return all_to(Fate.person(recipient)) }
  start = Stop.waiting(recipient, Trail { lines: [line] })
  var stops = all_to(start), was_crowded = false
  spec var steps_left = @absent.size
  proof share_sets_out(self, recipient, start, stops)

  // Each step adds an absent person to every trail, and no trail has anyone twice.
  for _done, _ in @absent {
    // Whoever has a part, or may get one as a companion, is present and named by a sentence.
    invariant @allows_all(stops)

    // With no circle ahead, what each person has, plus what they're still due, never changes.
    invariant steps_left == @absent.size - _done and @is_under_way(stops, recipient, steps_left)

    // With one ahead, some part has been lost to a circle, or is still on its way to one.
    invariant if @goes_round(:person(recipient), @absent.size) { @has_stuck(stops, steps_left) }

    if not stops.units.any((stop, _) => stop is :waiting(..)) { break }
    is_crowded = has_too_many_routes(stops)
    if is_crowded { was_crowded = true }
    joined = join_trails(stops, is_crowded)
    proof joining_is_allowed(self, joined, stops)
    next = @step(joined)
    proof share_goes_on(self, recipient, stops, joined, next, steps_left)
    proof stuck_stays_stuck(self, stops, joined, next, steps_left)
    stops = next
    spec steps_left -= 1
  }

  fates = fates_of(stops)
  proof share_arrives(self, recipient, stops, fates, steps_left)
  proof stuck_once_settled(self, stops, fates, steps_left)

  // Crowding only changes what goes to a gap, so a share that all reaches people is still exact.
  if was_crowded and fates.units.any((fate, _) => fate is :gap(_)) {
    fates.as_estimate()
  } else {
    fates
  }
}

fn Setting.step(self, stops: Shares<Stop>) -> Shares<Stop> {
  claim if @allows_all(stops) { @allows_all(result) }
  claim @is_next_step(result, stops), @keeps_stuck(result, stops)

  divisions = stops.list_holders().map(stop => match stop {
    :settled(_) => all_to(stop)
    :waiting(person, trail) => @pass_on(person, trail)
  })

  divided = stops.subdivide(divisions)
  proof step_is_taken(self, stops, divisions, divided)
  proof step_keeps_stuck(self, stops, divisions, divided)
  divided
}

fn fates_of(stops: Shares<Stop>) -> Shares<Fate> {
  claim every fate: Fate {
    if result.has(fate) { stops.has(:settled(fate)) }
  }

  claim is_settled_as(stops, result)

  divisions = stops.list_holders().map(stop => match stop {
    :settled(fate) => all_to(fate)
    :waiting(..) => panic("a share settles within one step for each absent person")
  })

  divided = stops.subdivide(divisions)
  proof fates_are_kept(stops, divisions, divided)
  divided
}

// An absent person's substitutes

// Divides an absent person's share among their substitutes.
fn Setting.pass_on(self, person: PersonId, trail: Trail) -> Shares<Stop> {
  claim if @may_all_take(trail.companions) { @allows_all(result) }
  claim @passes_on(result, person, trail), @sticks_after(result, person)

  substitutes = @substitutes_for(person)
  lines = trail.lines + substitutes.map(substitute => substitute.line)
  fractions = substitutes.map(substitute => substitute.fraction)
  proof substitutes_add_up(@case(), person, fractions)
  by_substitute = by_sentence(fractions) else {
    lost = lose(:passed_on_twice(person), lines)
    proof overlap_is_lost(self, person, trail, lost)
    return lost
  }

  onward = trail.join(Trail { passed: [person] })
  divisions = by_substitute.list_holders().map(position => match position {
    some(at) => @carry_out(substitutes[at], onward)
    none => @fall_back(:no_substitute(person), lines)
  })

  divided = by_substitute.subdivide(divisions)
  proof share_is_passed_on(
    self, person, trail, onward, fractions, by_substitute, divisions, divided,
  )
  proof substitutes_stick(self, person, fractions, by_substitute, divisions, divided)
  divided
}

// Returns the sentences that say where this absent person's share of the pot goes.
fn Setting.substitutes_for(self, person: PersonId) -> List<Substitute> {
  claim every substitute in result {
    every heir in substitute.heirs { @names(heir) }
  }

  claim identical(result, @case().governing(person))

  precedence.in_force(@plan.substitutes, @absent, @pot, person)
}

fn Setting.carry_out(self, substitute: Substitute, trail: Trail) -> Shares<Stop> {
  claim if @may_all_take(trail.companions) and (every heir in substitute.heirs { @names(heir) }) {
    @allows_all(result)
  }

  claim @carries_out(result, substitute, trail), @sticks_with_heirs(result, substitute)

  onward = Trail {
    ..trail.join(Trail { lines: [substitute.line] }),
    companions: @companions_after(substitute, trail),
  }

  by_heir = evenly(substitute.heirs)
  divisions = by_heir.list_holders().map(heir => @hand_to(heir, onward))
  divided = by_heir.subdivide(divisions)
  proof heirs_are_allowed(self, substitute, onward, by_heir, divisions, divided)
  proof sentence_is_carried_out(self, substitute, trail, onward, by_heir, divisions, divided)
  proof heirs_stick(self, substitute, by_heir, divisions, divided)
  divided
}

// The others are the companions of the one who is replaced, and any other heir has new ones.
fn Setting.companions_after(self, substitute: Substitute, trail: Trail) -> List<PersonId> {
  claim if @may_all_take(trail.companions) and (every heir in substitute.heirs { @names(heir) }) {
    @may_all_take(result)
  }

  claim @are_companions_after(result, substitute, trail)

  if substitute.heirs.has(:others) { return trail.companions }

  // Companions keep a share's parts apart, which is slow, so they're left out if nothing uses them.
  if not @plan.substitutes.any(other => other.heirs.has(:others)) { return [] }
  @present(substitute.heirs.filter_map(heir => if heir is :person(id) { id } else { none }))
}

fn Setting.present(self, people: [PersonId]) -> List<PersonId> {
  claim identical(result, @case().present(people))

  people.filter(person => not @absent.has(person))
}

fn Setting.hand_to(self, heir: Heir, trail: Trail) -> Shares<Stop> {
  claim if @names(heir) and @may_all_take(trail.companions) { @allows_all(result) }
  claim @hands_to(result, heir, trail), @sticks_with(result, heir)

  stops = match heir {
    :remainder if @remainder is some(remainder) => settled(reached_by(remainder, trail.lines))
    :remainder => lose(:circle, trail.lines)
    :others if @others(trail.companions) is some(people) => settled_on(people)
    :others => @fall_back(:no_others, trail.lines)
    :person(id) if not @absent.has(id) => all_to(Stop.settled(:person(id)))
    :person(id) if trail.passed.has(id) => lose(:circle, trail.lines)
    :person(id) => all_to(Stop.waiting(id, trail))
  }

  proof heir_is_handed_to(self, heir, trail, stops)
  proof heir_sticks(self, heir, trail, stops)
  stops
}

// The last resort, and the others

// Gives a share that has nowhere else to go to the last resort, or else loses it for this reason.
fn Setting.fall_back(self, cause: Cause, lines: [Line]) -> Shares<Stop> {
  claim @allows_all(result), @is_as_last_resort(result)

  last = @plan.last_resort else return lose(cause, lines)
  people = @present(last.people)
  if people.is_empty() { lose(cause, lines + [last.line]) } else { settled_on(evenly(people)) }
}

// Returns how the others divide a share, or none if there aren't any.
fn Setting.others(self, companions: [PersonId]) -> Shares<PersonId>? {
  claim if result is some(people) and @may_all_take(companions) { @may_all_take(people.holders()) }
  claim every person: PersonId {
    @due_as_other(companions, person)
      == if result is some(people) {
        people.share(person)
      } else {
        @case().due_as_last_resort(person)
      }
  }

  if not companions.is_empty() { return evenly(companions) }
  gift = @gift else panic("a share begins in a gift")
  if not gift.is_money { return in_proportion(@stakes()) }
  sharers = @present(gift.recipients)
  if sharers.is_empty() { none } else { evenly(sharers) }
}

// Returns how much each of the pot's gifts, sums of money aside, gives to each present recipient.
fn Setting.stakes(self) -> List<(PersonId, Fraction)> {
  claim every stake in result { @may_take(stake.0) }
  claim @are_stakes(result, @case().gifts())

  gifts = @plan.gifts_from(@pot)
  var all = List<(PersonId, Fraction)>()
  for _at, gift in gifts {
    // The stakes so far add up as due.stet has them, in all and for each person.
    invariant @are_stakes(all, gifts[.._at])

    part = gift.fraction.mul(Fraction.of(1, u64(gift.recipients.size)))
    people: List<PersonId> = if gift.is_money { [] } else { @present(gift.recipients) }
    stakes = people.map(person => (person, part))
    proof one_more_gift(self, all, gifts[.._at], stakes, gift)
    all.append(stakes)
  }

  all
}

// Each gift by itself, for the margin

pub data DividedGift { pot: Pot, gift: Gift, shares: Shares<Fate> }

// Returns how each gift is divided. Those from a pot that's promised twice don't take effect, and
// are left out.
pub fn divide_gifts(plan: Plan, absent: [PersonId]) -> List<DividedGift> {
  claim every divided in result { goes_as_written(plan, absent, divided) }
  claim every divided in result { gift_is_as_due(plan, absent, divided) }

  // The margin agrees with the list of people, even where there's a circle.
  claim every at, division in divide(plan, absent) {
    add_up_to(result, plan, PropertyId.at(plan.properties, at), division)
  } by {
    gifts_agree(plan, absent, divide_remainder(plan, absent), result)
  }

  remainder = divide_remainder(plan, absent)
  pots = plan.pots()
  var all = List<DividedGift>()
  for at, pot in pots {
    invariant every divided in all {
      goes_as_written(plan, absent, divided) and gift_is_as_due(plan, absent, divided)
    }

    // The gifts so far are just those of the pots so far.
    invariant has_gifts_of(all, pots[..at], plan, absent, remainder)

    setting = Setting {
      plan,
      absent,
      pot,
      remainder: if pot is :remainder { none } else { remainder },
    }

    gifts = setting.divide_gifts()
    proof setting_of_pot(setting, remainder)
    proof one_more_pot(all, pots[..at], plan, absent, remainder, pot, gifts)
    all.append(gifts)
  }

  all
}

fn Setting.divide_gifts(self) -> List<DividedGift> {
  claim every divided in result {
    divided.pot == @pot and @follows_gift(divided.shares, divided.gift) and every fate: Fate {
      if divided.shares.has(fate) { @allows(fate) }
    }
  }

  claim every person: PersonId { given_by(result, @pot, person) == @by_gifts(person) }

  gifts = @plan.gifts_from(@pot)
  fractions = gifts.map(gift => gift.fraction)
  proof gifts_add_up(@case(), fractions)
  if by_sentence(fractions) is none { return [] }
  all = gifts.map(gift => DividedGift { pot: @pot, gift, shares: @follow_gift(gift) })
  proof gifts_are_listed(self, all)
  all
}

// Where shares end

// Makes the sentences that led to these shares responsible for their gaps too.
fn reached_by(fates: Shares<Fate>, lines: [Line]) -> Shares<Fate> {
  claim every person: PersonId {
    if result.has(:person(person)) { fates.has(:person(person)) }
  }

  claim every person: PersonId {
    result.share(:person(person)) == fates.share(:person(person))
  }

  claim if has_circle(fates) { has_circle(result) }

  divisions = fates.list_holders().map(fate => match fate {
    :person(_) => all_to(fate)
    :gap(found) => gap(found.cause, found.lines + lines)
  })

  divided = fates.subdivide(divisions)
  prove every person: PersonId {
    divided.share(:person(person)) == fates.share(:person(person))
  } by {
    shares.share_of_renamed(divided, fates, divisions, :person(person), :person(person))
  }

  divided
}

fn settled(fates: Shares<Fate>) -> Shares<Stop> {
  claim every fate: Fate {
    if result.has(:settled(fate)) { fates.has(fate) }
  }

  claim is_settled_as(result, fates)
  claim if has_circle(fates) { has_settled_circle(result) }

  divisions = fates.list_holders().map(fate => all_to(Stop.settled(fate)))
  divided = fates.subdivide(divisions)
  proof fates_are_settled(fates, divisions, divided)
  divided
}

fn settled_on(people: Shares<PersonId>) -> Shares<Stop> {
  claim every stop: Stop {
    if result.has(stop) { stop is :settled(:person(person)) and people.has(person) }
  }

  claim every person: PersonId {
    result.share(:settled(:person(person))) == people.share(person)
  }

  divisions = people.list_holders().map(person => all_to(Stop.settled(:person(person))))
  divided = people.subdivide(divisions)
  prove every person: PersonId {
    divided.share(:settled(:person(person))) == people.share(person)
  } by {
    shares.share_of_renamed(divided, people, divisions, :settled(:person(person)), person)
  }

  divided
}

fn lose(cause: Cause, lines: [Line]) -> Shares<Stop> {
  claim is_lost(result, cause), has_settled_circle(result) == (cause is :circle)
  claim every person: PersonId { result.share(:settled(:person(person))) == zero() }

  all_to(Stop.settled(:gap(Gap { cause, lines: sorted_set(lines) })))
}

fn gap(cause: Cause, lines: [Line]) -> Shares<Fate> {
  claim every fate: Fate {
    if result.has(fate) { fate is :gap(_) }
  }

  claim every person: PersonId { result.share(:person(person)) == zero() }
  claim has_circle(result) == (cause is :circle)

  all_to(Fate.gap(Gap { cause, lines: sorted_set(lines) }))
}

fn sorted_set<T: Ordered + Equal + Copy + Owned>(items: [T]) -> List<T> {
  claim every item in result { items.has(item) }

  var set = items.sorted()
  set.dedup()
  set
}
