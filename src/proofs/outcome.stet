part of outcome

// Each function of outcome.stet claims one of the conditions here, and the lemma below that
// condition shows why it holds. Together they say that a share keeps its value to each person as it
// moves.

spec fn Setting.case(self) -> Case { Case { plan: @plan, absent: @absent, pot: @pot } }

spec fn Setting.claimant(self, person: PersonId) -> Claimant {
  Claimant {
    person,
    of_remainder: if @remainder is some(remainder) {
      remainder.share(:person(person))
    } else {
      zero()
    },
    of_others: if @gift is some(gift) { @case().due_as_other(gift, person) } else { zero() },
  }
}

// It's this setting, for the shares of one gift.
spec fn Setting.is_within(self, outer: Setting, gift: Gift) -> Bool {
  identical(self, Setting { ..outer, gift })
}

// Dividing among sentences

spec fn size_at(fractions: [Fraction], position: Int?) -> Ratio {
  at = position else return sum_of(fractions).rest()
  if fractions.get(at) is some(fraction) { fraction.value() } else { zero() }
}

spec fn is_by_position(by_position: Shares<Int?>, fractions: [Fraction]) -> Bool {
  every position: Int? { by_position.share(position) == size_at(fractions, position) }
}

proof fn one_promise_each(promises: [(Int?, Fraction)], fractions: [Fraction]) {
  require promises.size == fractions.size
  require every at, promise in promises { promise.0 == some(at) and promise.1 == fractions[at] }
  claim shares.promised(promises) == sum_of(fractions) by {
    ratio.matching_totals(
      promises,
      promise => promise.1.value(),
      fractions,
      fraction => fraction.value(),
    )
  }

  claim every position: Int? {
    shares.promised_to(promises, position)
        .plus(if position is none { sum_of(fractions).rest() } else { zero() })
      == size_at(fractions, position)
  } by {
    ratio.lone_term(promises, position else -1, promise => if promise.0 == position {
      promise.1.value()
    } else {
      zero()
    })
  }
}

proof fn positions_have_something(by_position: Shares<Int?>, fractions: [Fraction]) {
  require is_by_position(by_position, fractions)
  claim every position: Int? {
    by_position.has(position) == (size_at(fractions, position) != zero())
  }
}

// The value that goes with a position: its sentence's, or else `leftover`.
spec fn value_at<S: Exact>(
  sentences: [S],
  value: fn(S) -> Ratio,
  leftover: Ratio,
  position: Int?,
) -> Ratio {
  if position is some(at) and sentences.get(at) is some(sentence) {
    value(sentence)
  } else {
    leftover
  }
}

spec fn positions(count: Int) -> [Int?] {
  require 0 <= count <= Int.max_value()
  claim result.size == count and every at in 0..count { result[at] == some(at) }

  if count == 0 { [] } else { positions(count - 1) + [some(count - 1)] }
}

proof fn mean_by_position<S: Exact>(
  by_position: Shares<Int?>,
  fractions: [Fraction],
  value: fn(Int?) -> Ratio,
  sentences: [S],
  term: fn(S) -> Ratio,
) {
  require is_by_position(by_position, fractions),
    sentences.size == fractions.size <= Int.max_value()
  require every at, sentence in sentences {
    term(sentence) == fractions[at].value().times(value(some(at)))
  }

  claim by_position.mean(value)
    == total(sentences, term).plus(sum_of(fractions).rest().times(value(none)))

  all = positions(fractions.size) + [none]
  positions_have_something(by_position, fractions)
  prove every position in by_position.holders() { all.has(position) } by {
    prove all[position else fractions.size] == position
  }

  shares.mean_among(by_position, all, value)
  ratio.one_more_term(
    positions(fractions.size),
    none,
    position => by_position.share(position).times(value(position)),
  )

  // The mean has a term for each position, and one for what the fractions leave.
  prove by_position.share(none) == sum_of(fractions).rest()
  prove by_position.mean(value)
    == total(all, position => by_position.share(position).times(value(position)))
  prove by_position.mean(value)
    == total(
      positions(fractions.size),
      position => by_position.share(position).times(value(position)),
    ).plus(sum_of(fractions).rest().times(value(none)))
  ratio.matching_totals(
    positions(fractions.size),
    position => by_position.share(position).times(value(position)),
    sentences,
    term,
  )
}

pub proof fn gifts_add_up(case: Case, fractions: [Fraction]) {
  require fractions.size == case.gifts().size
  require every at, gift in case.gifts() { fractions[at] == gift.fraction }
  claim sum_of(fractions) == case.given()

  ratio.matching_totals(
    fractions,
    fraction => fraction.value(),
    case.gifts(),
    gift => gift.fraction.value(),
  )
}

pub proof fn substitutes_add_up(case: Case, holder: PersonId, fractions: [Fraction]) {
  require fractions.size == case.governing(holder).size
  require every at, substitute in case.governing(holder) { fractions[at] == substitute.fraction }
  claim sum_of(fractions) == case.passed_on(holder)

  ratio.matching_totals(
    fractions,
    fraction => fraction.value(),
    case.governing(holder),
    substitute => substitute.fraction.value(),
  )
}

// A pot and its gifts

spec fn Setting.divides_pot(self, fates: Shares<Fate>) -> Bool {
  if @case().all_settle() {
    every person: PersonId {
      fates.share(:person(person)) == @case().due(@claimant(person))
    }
  }
}

pub spec fn is_remainder(plan: Plan, absent: [PersonId], fates: Shares<Fate>) -> Bool {
  case = Case { plan, absent, pot: :remainder }
  (if case.leads_round(true) { has_circle(fates) })
    and if case.all_settle() {
      every person: PersonId {
        fates.share(:person(person)) == case.due(Claimant { person, of_remainder: zero() })
      }
    }
}

proof fn pot_is_divided(
  setting: Setting,
  fractions: [Fraction],
  by_gift: Shares<Int?>,
  divisions: [Shares<Fate>],
  divided: Shares<Fate>,
) {
  spec case = setting.case()

  require fractions.size == case.gifts().size <= Int.max_value()
  require every at, gift in case.gifts() { fractions[at] == gift.fraction }
  require not case.given().is_over_one(), is_by_position(by_gift, fractions)
  require is_subdivision(divided, by_gift, divisions)
  require every at, position in by_gift.holders() {
    if position is some(index) {
      0 <= index < fractions.size and setting.follows_gift(divisions[at], case.gifts()[index])
    } else {
      every person: PersonId {
        divisions[at].share(:person(person)) == setting.claimant(person).of_remainder
      }
    }
  }

  claim setting.divides_pot(divided)

  if not case.all_settle() { return }
  gifts_add_up(case, fractions)
  gifts = case.gifts()
  prove every person: PersonId {
    divided.share(:person(person)) == case.due(setting.claimant(person))
  } by {
    claimant = setting.claimant(person)
    shares.share_of_subdivided(divided, by_gift, divisions, :person(person), position => {
      value_at(gifts, gift => case.due_from_gift(gift, claimant), claimant.of_remainder, position)
    })

    mean_by_position(
      by_gift,
      fractions,
      position => value_at(
        gifts,
        gift => case.due_from_gift(gift, claimant),
        claimant.of_remainder,
        position,
      ),
      gifts,
      gift => gift.fraction.value().times(case.due_from_gift(gift, claimant)),
    )
  }
}

spec fn Setting.follows_gift(self, fates: Shares<Fate>, gift: Gift) -> Bool {
  if @case().gift_settles(gift) {
    every person: PersonId {
      fates.share(:person(person)) == @case().due_from_gift(gift, @claimant(person))
    }
  }
}

proof fn gift_is_followed(
  setting: Setting,
  within: Setting,
  gift: Gift,
  by_person: Shares<PersonId>,
  divisions: [Shares<Fate>],
  divided: Shares<Fate>,
) {
  require is_even(by_person, gift.recipients), is_subdivision(divided, by_person, divisions)
  require within.is_within(setting, gift)
  require every at, recipient in by_person.holders() {
    within.follows_share(divisions[at], recipient)
  }

  claim setting.follows_gift(divided, gift)

  case = setting.case()
  if not case.gift_settles(gift) { return }
  prove every recipient in by_person.holders() { case.settles(recipient, case.absent.size) } by {
    prove gift.recipients.has(recipient)
  }

  prove every person: PersonId {
    divided.share(:person(person)) == case.due_from_gift(gift, setting.claimant(person))
  } by {
    claimant = within.claimant(person)
    shares.share_of_subdivided(
      divided,
      by_person,
      divisions,
      :person(person),
      recipient => case.due_from(:person(recipient), [], claimant, case.absent.size),
    )
    shares.mean_of_even(
      by_person,
      gift.recipients,
      recipient => case.due_from(:person(recipient), [], claimant, case.absent.size),
    )
  }
}

// One recipient's share

spec fn Setting.follows_share(self, fates: Shares<Fate>, recipient: PersonId) -> Bool {
  if @case().settles(recipient, @absent.size) {
    every person: PersonId {
      fates.share(:person(person))
        == @case().due_from(:person(recipient), [], @claimant(person), @absent.size)
    }
  }
}

proof fn unfold_for_present(setting: Setting, recipient: PersonId) {
  claim every person: PersonId {
    if not setting.absent.has(recipient) {
      setting.case().due_from(:person(recipient), [], setting.claimant(person), setting.absent.size)
        == if recipient == person { one() } else { zero() }
    }
  }

  claim if setting.goes_round(:person(recipient), setting.absent.size) {
    setting.absent.has(recipient)
  }
}

// How much of what's at this stop is still to reach the person.
spec fn Setting.owed_at(self, stop: Stop, person: PersonId, steps: Int) -> Ratio {
  match stop {
    :settled(fate) => if fate == :person(person) { one() } else { zero() }
    :waiting(holder, trail) =>
      @case().due_from(:person(holder), trail.companions, @claimant(person), steps)
  }
}

spec fn Setting.owed(self, stops: Shares<Stop>, person: PersonId, steps: Int) -> Ratio {
  stops.mean(stop => @owed_at(stop, person, steps))
}

spec fn Setting.depth(self, holder: PersonId) -> Int { @case().depth(holder, @absent.size) }

// The holder's share will settle in time, and so won't come back to anyone on its trail.
spec fn Setting.is_on_course(self, holder: PersonId, trail: Trail, steps: Int) -> Bool {
  @case().settles(holder, steps)
    and every earlier in trail.passed { @depth(earlier) > @depth(holder) }
}

spec fn Setting.stop_is_on_course(self, stop: Stop, steps: Int) -> Bool {
  if stop is :waiting(holder, trail) { @absent.has(holder) and @is_on_course(holder, trail, steps) }
}

spec fn Setting.are_on_course(self, stops: Shares<Stop>, steps: Int) -> Bool {
  every stop: Stop {
    if stops.has(stop) { @stop_is_on_course(stop, steps) }
  }
}

spec fn Setting.is_under_way(self, stops: Shares<Stop>, recipient: PersonId, steps: Int) -> Bool {
  opaque
  if @case().settles(recipient, @absent.size) {
    @are_on_course(stops, steps) and every person: PersonId {
      @owed(stops, person, steps)
        == @case().due_from(:person(recipient), [], @claimant(person), @absent.size)
    }
  }
}

proof fn share_sets_out(setting: Setting, recipient: PersonId, start: Stop, stops: Shares<Stop>) {
  require setting.absent.has(recipient), is_all_to(stops, start)
  require start is :waiting(holder, trail)
    and holder == recipient
    and trail.passed.size == 0
    and trail.companions.size == 0
  claim setting.is_under_way(stops, recipient, setting.absent.size)

  owed_at_one_stop(setting, stops, start, setting.absent.size)
}

proof fn owed_at_one_stop(setting: Setting, stops: Shares<Stop>, only: Stop, steps: Int) {
  require is_all_to(stops, only)
  claim every person: PersonId {
    setting.owed(stops, person, steps) == setting.owed_at(only, person, steps)
  } by {
    shares.mean_of_one(stops, only, stop => setting.owed_at(stop, person, steps))
  }
}

proof fn share_goes_on(
  setting: Setting,
  recipient: PersonId,
  stops: Shares<Stop>,
  joined: Shares<Stop>,
  next: Shares<Stop>,
  steps: Int,
) {
  require 0 < steps <= setting.absent.size, setting.is_under_way(stops, recipient, steps)
  require is_joined(joined, stops), setting.is_next_step(next, joined)
  claim setting.is_under_way(next, recipient, steps - 1)

  joining_keeps_course(setting, joined, stops, steps)
}

proof fn share_arrives(
  setting: Setting,
  recipient: PersonId,
  stops: Shares<Stop>,
  fates: Shares<Fate>,
  steps: Int,
) {
  require setting.is_under_way(stops, recipient, steps), is_settled_as(stops, fates)
  claim setting.follows_share(fates, recipient)

  owed_once_settled(setting, stops, fates, steps)
}

// Settling

spec fn is_settled_as(stops: Shares<Stop>, fates: Shares<Fate>) -> Bool {
  (every stop: Stop {
    if stops.has(stop) { stop is :settled(_) }
  }) and every fate: Fate { stops.share(:settled(fate)) == fates.share(fate) }
}

proof fn fates_are_kept(stops: Shares<Stop>, divisions: [Shares<Fate>], divided: Shares<Fate>) {
  require is_subdivision(divided, stops, divisions)
  require every at, stop in stops.holders() {
    stop is :settled(fate) and is_all_to(divisions[at], fate)
  }

  claim is_settled_as(stops, divided)

  prove every fate: Fate { stops.share(:settled(fate)) == divided.share(fate) } by {
    shares.share_of_renamed(divided, stops, divisions, fate, :settled(fate))
  }
}

proof fn fates_are_settled(fates: Shares<Fate>, divisions: [Shares<Stop>], divided: Shares<Stop>) {
  require is_subdivision(divided, fates, divisions)
  require every at, fate in fates.holders() { is_all_to(divisions[at], :settled(fate)) }
  claim is_settled_as(divided, fates)

  prove every fate: Fate { divided.share(:settled(fate)) == fates.share(fate) } by {
    shares.share_of_renamed(divided, fates, divisions, :settled(fate), fate)
  }
}

proof fn owed_once_settled(setting: Setting, stops: Shares<Stop>, fates: Shares<Fate>, steps: Int) {
  require is_settled_as(stops, fates)
  claim every person: PersonId {
    setting.owed(stops, person, steps) == fates.share(:person(person))
  } by {
    shares.mean_for_one(
      stops,
      :settled(:person(person)),
      stop => setting.owed_at(stop, person, steps),
    )
  }
}

spec fn are_settled(stops: Shares<Stop>) -> Bool {
  every stop: Stop {
    if stops.has(stop) { stop is :settled(_) }
  }
}

proof fn owed_if_settled(setting: Setting, stops: Shares<Stop>, steps: Int) {
  require are_settled(stops)
  claim every person: PersonId {
    setting.owed(stops, person, steps) == stops.share(:settled(:person(person)))
  } by {
    shares.mean_for_one(
      stops,
      :settled(:person(person)),
      stop => setting.owed_at(stop, person, steps),
    )
  }
}

spec fn is_lost(stops: Shares<Stop>, cause: Cause) -> Bool {
  every stop: Stop {
    if stops.has(stop) { stop is :settled(:gap(found)) and found.cause == cause }
  }
}

proof fn owed_once_lost(setting: Setting, stops: Shares<Stop>, cause: Cause, steps: Int) {
  require is_lost(stops, cause)
  claim every person: PersonId { setting.owed(stops, person, steps) == zero() } by {
    shares.mean_for_one(
      stops,
      :settled(:person(person)),
      stop => setting.owed_at(stop, person, steps),
    )
  }
}

// Joining trails

// Everyone on the trail is on one that has come to the same holder.
spec fn is_made_of_trails(trail: Trail, holder: PersonId, stops: Shares<Stop>) -> Bool {
  every earlier in trail.passed { has_come_through(stops, holder, earlier) }
}

spec fn has_come_through(stops: Shares<Stop>, holder: PersonId, earlier: PersonId) -> Bool {
  any stop in stops.holders() {
    stop is :waiting(other, trail) and other == holder and trail.passed.has(earlier)
  }
}

spec fn rejoined(stop: Stop, how: Joining) -> Stop {
  if stop is :waiting(holder, own)
      and how.trails.get(meeting(holder, own, how.is_crowded)) is some(trail) {
    :waiting(holder, Trail { ..trail, companions: own.companions })
  } else {
    stop
  }
}

spec data Joining { trails: Map<Meeting, Trail>, is_crowded: Bool, divisions: [Shares<Stop>] }

spec fn is_joined_by(joined: Shares<Stop>, stops: Shares<Stop>, how: Joining) -> Bool {
  is_subdivision(joined, stops, how.divisions)
    and (every met, trail in how.trails { is_made_of_trails(trail, met.0, stops) })
    and every at, stop in stops.holders() { is_all_to(how.divisions[at], rejoined(stop, how)) }
}

spec fn is_joined(joined: Shares<Stop>, stops: Shares<Stop>) -> Bool {
  opaque
  any how: Joining { is_joined_by(joined, stops, how) }
}

proof fn trails_are_joined(
  stops: Shares<Stop>,
  trails: Map<Meeting, Trail>,
  is_crowded: Bool,
  divisions: [Shares<Stop>],
  joined: Shares<Stop>,
) {
  require is_joined_by(joined, stops, Joining { trails, is_crowded, divisions })
  claim is_joined(joined, stops)
}

proof fn joining_is_allowed(setting: Setting, joined: Shares<Stop>, stops: Shares<Stop>) {
  require is_joined(joined, stops), setting.allows_all(stops)
  claim setting.allows_all(joined)

  prove every how: Joining {
    if is_joined_by(joined, stops, how) { setting.allows_all(joined) }
  } by {
    prove every stop in stops.holders() { setting.allows_stop(rejoined(stop, how)) }
    prove every at in 0..how.divisions.size { setting.allows_all(how.divisions[at]) }
  }
}

proof fn joining_keeps_course(
  setting: Setting,
  joined: Shares<Stop>,
  stops: Shares<Stop>,
  steps: Int,
) {
  require is_joined(joined, stops)
  claim setting.is_same_course(joined, stops, steps)

  prove every how: Joining {
    if is_joined_by(joined, stops, how) { setting.is_same_course(joined, stops, steps) }
  } by {
    this_joining_keeps_course(setting, joined, stops, how, steps)
  }
}

spec fn Setting.is_same_course(
  self,
  joined: Shares<Stop>,
  stops: Shares<Stop>,
  steps: Int,
) -> Bool {
  (if @are_on_course(stops, steps) { @are_on_course(joined, steps) })
    and every person: PersonId { @owed(joined, person, steps) == @owed(stops, person, steps) }
}

proof fn this_joining_keeps_course(
  setting: Setting,
  joined: Shares<Stop>,
  stops: Shares<Stop>,
  how: Joining,
  steps: Int,
) {
  require is_joined_by(joined, stops, how)
  claim setting.is_same_course(joined, stops, steps)

  prove every person: PersonId {
    setting.owed(joined, person, steps) == setting.owed(stops, person, steps)
  } by {
    prove every at, stop in stops.holders() {
      setting.owed(how.divisions[at], person, steps) == setting.owed_at(stop, person, steps)
    } by {
      owed_at_one_stop(setting, how.divisions[at], rejoined(stop, how), steps)
    }

    shares.mean_of_subdivided(
      joined,
      stops,
      how.divisions,
      stop => setting.owed_at(stop, person, steps),
      stop => setting.owed_at(stop, person, steps),
    )
  }

  if not setting.are_on_course(stops, steps) { return }
  prove every stop in stops.holders() { setting.stop_is_on_course(rejoined(stop, how), steps) } by {
    prove setting.stop_is_on_course(stop, steps)
    if stop is :waiting(holder, own)
        and how.trails.get(meeting(holder, own, how.is_crowded)) is some(trail) {
      joined_trail_is_on_course(setting, stops, holder, trail, steps)
    }
  }

  prove every at in 0..how.divisions.size { setting.are_on_course(how.divisions[at], steps) }
}

proof fn joined_trail_is_on_course(
  setting: Setting,
  stops: Shares<Stop>,
  holder: PersonId,
  trail: Trail,
  steps: Int,
) {
  require setting.are_on_course(stops, steps), is_made_of_trails(trail, holder, stops)
  claim every earlier in trail.passed { setting.depth(earlier) > setting.depth(holder) }
}

// One step

spec fn Setting.is_next_step(self, next: Shares<Stop>, stops: Shares<Stop>) -> Bool {
  opaque
  every steps in 1..=@absent.size {
    if @are_on_course(stops, steps) {
      @are_on_course(next, steps - 1) and every person: PersonId {
        @owed(next, person, steps - 1) == @owed(stops, person, steps)
      }
    }
  }
}

spec fn Setting.moves(self, next: Shares<Stop>, stop: Stop) -> Bool {
  if stop is :waiting(holder, trail) {
    @passes_on(next, holder, trail)
  } else {
    is_all_to(next, stop)
  }
}

proof fn step_is_taken(
  setting: Setting,
  stops: Shares<Stop>,
  divisions: [Shares<Stop>],
  next: Shares<Stop>,
) {
  require is_subdivision(next, stops, divisions)
  require every at, stop in stops.holders() { setting.moves(divisions[at], stop) }
  claim setting.is_next_step(next, stops)

  prove every steps in 1..=setting.absent.size {
    if setting.are_on_course(stops, steps) {
      setting.are_on_course(next, steps - 1) and every person: PersonId {
        setting.owed(next, person, steps - 1) == setting.owed(stops, person, steps)
      }
    }
  } by {
    step_keeps_course(setting, stops, divisions, next, steps)
  }
}

proof fn step_keeps_course(
  setting: Setting,
  stops: Shares<Stop>,
  divisions: [Shares<Stop>],
  next: Shares<Stop>,
  steps: Int,
) {
  require is_subdivision(next, stops, divisions), 1 <= steps <= setting.absent.size
  require every at, stop in stops.holders() { setting.moves(divisions[at], stop) }
  require setting.are_on_course(stops, steps)
  claim setting.are_on_course(next, steps - 1)
  claim every person: PersonId {
    setting.owed(next, person, steps - 1) == setting.owed(stops, person, steps)
  } by {
    shares.mean_of_subdivided(
      next,
      stops,
      divisions,
      stop => setting.owed_at(stop, person, steps - 1),
      stop => setting.owed_at(stop, person, steps),
    )
  }

  prove every at, stop in stops.holders() {
    setting.are_on_course(divisions[at], steps - 1) and every person: PersonId {
      setting.owed(divisions[at], person, steps - 1) == setting.owed_at(stop, person, steps)
    }
  } by {
    move_keeps_course(setting, divisions[at], stop, steps)
  }
}

proof fn move_keeps_course(setting: Setting, next: Shares<Stop>, stop: Stop, steps: Int) {
  require setting.moves(next, stop),
    1 <= steps <= setting.absent.size,
    setting.stop_is_on_course(stop, steps)
  claim setting.are_on_course(next, steps - 1)
  claim every person: PersonId {
    setting.owed(next, person, steps - 1) == setting.owed_at(stop, person, steps)
  }

  if stop is :waiting(holder, trail) {} else { owed_at_one_stop(setting, next, stop, steps - 1) }
}

// One absent person's substitutes

spec fn Setting.is_passed_on(
  self,
  next: Shares<Stop>,
  holder: PersonId,
  companions: [PersonId],
  steps: Int,
) -> Bool {
  @are_on_course(next, steps - 1) and every person: PersonId {
    @owed(next, person, steps - 1)
      == @case().due_from(:person(holder), companions, @claimant(person), steps)
  }
}

spec fn Setting.passes_on(self, next: Shares<Stop>, holder: PersonId, trail: Trail) -> Bool {
  opaque
  every steps in 1..=@absent.size {
    if @absent.has(holder) and @is_on_course(holder, trail, steps) {
      @is_passed_on(next, holder, trail.companions, steps)
    }
  }
}

proof fn overlap_is_lost(setting: Setting, holder: PersonId, trail: Trail, lost: Shares<Stop>) {
  require setting.case().passed_on(holder).is_over_one(), is_lost(lost, :passed_on_twice(holder))
  claim setting.passes_on(lost, holder, trail)

  prove every steps in 1..=setting.absent.size {
    if setting.absent.has(holder) { setting.is_passed_on(lost, holder, trail.companions, steps) }
  } by {
    owed_once_lost(setting, lost, :passed_on_twice(holder), steps - 1)
  }
}

// Each of the holder's governing sentences has been carried out, and what they leave goes to the
// last resort.
spec fn Setting.is_by_substitute(
  self,
  holder: PersonId,
  onward: Trail,
  fractions: [Fraction],
  by_substitute: Shares<Int?>,
  divisions: [Shares<Stop>],
) -> Bool {
  governing = @case().governing(holder)
  fractions.size == governing.size <= Int.max_value()
    and (every at, substitute in governing { fractions[at] == substitute.fraction })
    and not @case().passed_on(holder).is_over_one()
    and is_by_position(by_substitute, fractions)
    and divisions.size == by_substitute.units.size
    and every at, position in by_substitute.holders() {
      if position is some(index) {
        0 <= index < governing.size and @carries_out(divisions[at], governing[index], onward)
      } else {
        @is_as_last_resort(divisions[at])
      }
    }
}

proof fn share_is_passed_on(
  setting: Setting,
  holder: PersonId,
  trail: Trail,
  onward: Trail,
  fractions: [Fraction],
  by_substitute: Shares<Int?>,
  divisions: [Shares<Stop>],
  next: Shares<Stop>,
) {
  require setting.is_by_substitute(holder, onward, fractions, by_substitute, divisions)
  require is_subdivision(next, by_substitute, divisions)
  require every earlier in onward.passed { earlier == holder or trail.passed.has(earlier) }
  require identical(onward.companions, trail.companions)
  claim setting.passes_on(next, holder, trail)

  prove every steps in 1..=setting.absent.size {
    if setting.absent.has(holder) and setting.is_on_course(holder, trail, steps) {
      setting.is_passed_on(next, holder, trail.companions, steps)
    }
  } by {
    substitutes_keep_course(
      setting, holder, onward, fractions, by_substitute, divisions, next, steps,
    )
  }
}

proof fn substitutes_keep_course(
  setting: Setting,
  holder: PersonId,
  onward: Trail,
  fractions: [Fraction],
  by_substitute: Shares<Int?>,
  divisions: [Shares<Stop>],
  next: Shares<Stop>,
  steps: Int,
) {
  require setting.is_by_substitute(holder, onward, fractions, by_substitute, divisions)
  require is_subdivision(next, by_substitute, divisions), 1 <= steps <= setting.absent.size
  require setting.absent.has(holder), setting.case().settles(holder, steps)
  require every earlier in onward.passed { setting.depth(earlier) >= setting.depth(holder) }
  claim setting.is_passed_on(next, holder, onward.companions, steps)

  case = setting.case()
  governing = case.governing(holder)
  companions = onward.companions
  prove every at, position in by_substitute.holders() {
    setting.are_on_course(divisions[at], steps - 1) and every person: PersonId {
      setting.owed(divisions[at], person, steps - 1) == value_at(
        governing,
        substitute => case.due_from_heirs(
          substitute,
          companions,
          setting.claimant(person),
          steps - 1,
        ),
        case.due_as_last_resort(person),
        position,
      )
    }
  } by {
    if position is some(index) {
      substitute_keeps_course(setting, holder, onward, governing[index], divisions[at], steps)
    } else {
      owed_if_settled(setting, divisions[at], steps - 1)
    }
  }

  prove every person: PersonId {
    setting.owed(next, person, steps - 1)
      == case.due_from(:person(holder), companions, setting.claimant(person), steps)
  } by {
    claimant = setting.claimant(person)
    shares.mean_of_subdivided(
      next,
      by_substitute,
      divisions,
      stop => setting.owed_at(stop, person, steps - 1),
      position => {
        value_at(
          governing,
          substitute => case.due_from_heirs(substitute, companions, claimant, steps - 1),
          case.due_as_last_resort(person),
          position,
        )
      },
    )

    mean_by_position(
      by_substitute,
      fractions,
      position => value_at(
        governing,
        substitute => case.due_from_heirs(substitute, companions, claimant, steps - 1),
        case.due_as_last_resort(person),
        position,
      ),
      governing,
      substitute => substitute.fraction.value()
        .times(case.due_from_heirs(substitute, companions, claimant, steps - 1)),
    )
    due.due_by_as_total(case, governing, companions, claimant, steps - 1)
    substitutes_add_up(case, holder, fractions)
  }
}

proof fn substitute_keeps_course(
  setting: Setting,
  holder: PersonId,
  onward: Trail,
  substitute: Substitute,
  next: Shares<Stop>,
  steps: Int,
) {
  spec case = setting.case()

  require setting.carries_out(next, substitute, onward), 1 <= steps <= setting.absent.size
  require setting.absent.has(holder),
    case.settles(holder, steps),
    not case.passed_on(holder).is_over_one()
  require case.governing(holder).has(substitute), substitute.fraction.value() != zero()
  require every earlier in onward.passed { setting.depth(earlier) >= setting.depth(holder) }

  claim setting.is_carried_out(next, substitute, onward.companions, steps - 1)

  prove every heir in substitute.heirs { setting.heir_is_on_course(heir, onward, steps - 1) } by {
    if heir is :person(id) { due.each_step_is_nearer(case, holder, id, steps) }
  }
}

// One sentence's heirs

spec fn Setting.heir_is_on_course(self, heir: Heir, trail: Trail, steps: Int) -> Bool {
  if heir is :person(id) { @is_on_course(id, trail, steps) }
}

spec fn Setting.is_carried_out(
  self,
  next: Shares<Stop>,
  substitute: Substitute,
  companions: [PersonId],
  steps: Int,
) -> Bool {
  @are_on_course(next, steps) and every person: PersonId {
    @owed(next, person, steps)
      == @case().due_from_heirs(substitute, companions, @claimant(person), steps)
  }
}

spec fn Setting.carries_out(
  self,
  next: Shares<Stop>,
  substitute: Substitute,
  trail: Trail,
) -> Bool {
  opaque
  every steps in 0..@absent.size {
    if (every heir in substitute.heirs { @heir_is_on_course(heir, trail, steps) }) {
      @is_carried_out(next, substitute, trail.companions, steps)
    }
  }
}

// They're as due.stet has them, or else there are none, and nothing would use them.
spec fn Setting.are_companions_after(
  self,
  companions: [PersonId],
  substitute: Substitute,
  trail: Trail,
) -> Bool {
  identical(companions, @case().companions_after(substitute, trail.companions))
    or companions.size == 0
      and due.none_to_others(@plan.substitutes)
      and not substitute.heirs.has(:others)
}

proof fn sentence_is_carried_out(
  setting: Setting,
  substitute: Substitute,
  trail: Trail,
  onward: Trail,
  by_heir: Shares<Heir>,
  divisions: [Shares<Stop>],
  next: Shares<Stop>,
) {
  require is_even(by_heir, substitute.heirs), is_subdivision(next, by_heir, divisions)
  require every at, heir in by_heir.holders() { setting.hands_to(divisions[at], heir, onward) }
  require every earlier in onward.passed { trail.passed.has(earlier) }
  require setting.are_companions_after(onward.companions, substitute, trail)
  claim setting.carries_out(next, substitute, trail)

  case = setting.case()
  companions = case.companions_after(substitute, trail.companions)
  prove every steps in 0..setting.absent.size {
    if (every heir in substitute.heirs { setting.heir_is_on_course(heir, trail, steps) }) {
      setting.is_carried_out(next, substitute, trail.companions, steps)
    }
  } by {
    prove every at, heir in by_heir.holders() {
      setting.is_handed_to(divisions[at], heir, companions, steps)
    } by {
      unfold setting.hands_to(divisions[at], heir, onward)
      prove setting.is_handed_to(divisions[at], heir, onward.companions, steps)
      if not identical(onward.companions, companions) {
        prove every person: PersonId {
          case.due_from(heir, companions, setting.claimant(person), steps)
            == case.due_from(heir, onward.companions, setting.claimant(person), steps)
        } by {
          due.companions_are_unused(case, heir, companions, setting.claimant(person), steps)
        }
      }
    }

    heirs_keep_course(setting, substitute, trail.companions, by_heir, divisions, next, steps)
  }
}

proof fn heirs_keep_course(
  setting: Setting,
  substitute: Substitute,
  before: [PersonId],
  by_heir: Shares<Heir>,
  divisions: [Shares<Stop>],
  next: Shares<Stop>,
  steps: Int,
) {
  spec companions = setting.case().companions_after(substitute, before)

  require is_even(by_heir, substitute.heirs), is_subdivision(next, by_heir, divisions)
  require every at, heir in by_heir.holders() {
    setting.is_handed_to(divisions[at], heir, companions, steps)
  }

  claim setting.is_carried_out(next, substitute, before, steps)

  case = setting.case()
  prove every person: PersonId {
    setting.owed(next, person, steps)
      == case.due_from_heirs(substitute, before, setting.claimant(person), steps)
  } by {
    claimant = setting.claimant(person)
    shares.mean_of_subdivided(
      next,
      by_heir,
      divisions,
      stop => setting.owed_at(stop, person, steps),
      heir => case.due_from(heir, companions, claimant, steps),
    )
    shares.mean_of_even(
      by_heir,
      substitute.heirs,
      heir => case.due_from(heir, companions, claimant, steps),
    )
  }
}

// One heir

spec fn Setting.is_handed_to(
  self,
  next: Shares<Stop>,
  heir: Heir,
  companions: [PersonId],
  steps: Int,
) -> Bool {
  @are_on_course(next, steps) and every person: PersonId {
    @owed(next, person, steps) == @case().due_from(heir, companions, @claimant(person), steps)
  }
}

spec fn Setting.hands_to(self, next: Shares<Stop>, heir: Heir, trail: Trail) -> Bool {
  opaque
  every steps in 0..@absent.size {
    if @heir_is_on_course(heir, trail, steps) { @is_handed_to(next, heir, trail.companions, steps) }
  }
}

spec fn Setting.is_as_remainder(self, next: Shares<Stop>) -> Bool {
  are_settled(next) and every person: PersonId {
    next.share(:settled(:person(person))) == @claimant(person).of_remainder
  }
}

proof fn heir_is_handed_to(setting: Setting, heir: Heir, trail: Trail, next: Shares<Stop>) {
  require match heir {
    :remainder if setting.remainder is not none => setting.is_as_remainder(next)
    :remainder => is_lost(next, :circle)
    :others => setting.is_as_others(next, trail.companions)
    :person(id) if not setting.absent.has(id) => is_all_to(next, :settled(:person(id)))
    :person(id) if trail.passed.has(id) => is_lost(next, :circle)
    :person(id) => is_all_to(next, :waiting(id, trail))
  }

  claim setting.hands_to(next, heir, trail)

  prove every steps in 0..setting.absent.size {
    if setting.heir_is_on_course(heir, trail, steps) {
      setting.is_handed_to(next, heir, trail.companions, steps)
    }
  } by {
    prove every person: PersonId {
      setting.owed(next, person, steps)
        == setting.case().due_from(heir, trail.companions, setting.claimant(person), steps)
    } by {
      if heir is :person(id) {
        owed_at_one_stop(
          setting,
          next,
          if setting.absent.has(id) { :waiting(id, trail) } else { :settled(:person(id)) },
          steps,
        )
      } else {
        owed_if_settled(setting, next, steps)
      }
    }
  }
}

// The others, and the last resort

spec fn Setting.is_as_last_resort(self, next: Shares<Stop>) -> Bool {
  are_settled(next) and every person: PersonId {
    next.share(:settled(:person(person))) == @case().due_as_last_resort(person)
  }
}

spec fn Setting.due_as_other(self, companions: [PersonId], person: PersonId) -> Ratio {
  if companions.size > 0 { due.equal_part(companions, person) } else { @claimant(person).of_others }
}

spec fn Setting.is_as_others(self, next: Shares<Stop>, companions: [PersonId]) -> Bool {
  are_settled(next) and every person: PersonId {
    next.share(:settled(:person(person))) == @due_as_other(companions, person)
  }
}

spec fn Setting.are_stakes(self, stakes: [(PersonId, Fraction)], gifts: [Gift]) -> Bool {
  shares.promised(stakes) == @case().stakes(gifts, none) and every person: PersonId {
    shares.promised_to(stakes, person) == @case().stakes(gifts, person)
  }
}

proof fn one_more_gift(
  setting: Setting,
  all: [(PersonId, Fraction)],
  gifts: [Gift],
  stakes: [(PersonId, Fraction)],
  gift: Gift,
) {
  spec case = setting.case()
  spec people = case.present(gift.recipients)
  spec part = due.part_each(gift)

  require setting.are_stakes(all, gifts)
  require stakes.size == if gift.is_money { 0 } else { people.size }
  require every at, stake in stakes { stake.0 == people[at] and stake.1.value() == part }

  claim setting.are_stakes(all + stakes, gifts + [gift])

  prove shares.promised(all + stakes) == case.stakes(gifts + [gift], none) by {
    ratio.joined_totals(all, stakes, stake => stake.1.value())
    if not gift.is_money {
      ratio.matching_totals(stakes, stake => stake.1.value(), people, _ => part)
    }
  }

  prove every person: PersonId {
    shares.promised_to(all + stakes, person) == case.stakes(gifts + [gift], person)
  } by {
    ratio.joined_totals(all, stakes, stake => if stake.0 == person {
      stake.1.value()
    } else {
      zero()
    })

    if not gift.is_money { stakes_of_one(case, stakes, gift, person) }
    prove shares.promised_to(all + stakes, person)
      == shares.promised_to(all, person).plus(shares.promised_to(stakes, person))
  }
}

proof fn stakes_of_one(case: Case, stakes: [(PersonId, Fraction)], gift: Gift, person: PersonId) {
  spec people = case.present(gift.recipients)
  spec part = due.part_each(gift)

  require stakes.size == people.size
  require every at, stake in stakes { stake.0 == people[at] and stake.1.value() == part }

  claim shares.promised_to(stakes, person) == case.stake(gift, person)

  whose = some(person)
  ratio.matching_totals(
    stakes,
    stake => if stake.0 == person { stake.1.value() } else { zero() },
    people,
    recipient => if whose is none or whose == recipient { part } else { zero() },
  )
}

// Who may get something

proof fn recipients_are_allowed(
  setting: Setting,
  within: Setting,
  gift: Gift,
  by_person: Shares<PersonId>,
  divisions: [Shares<Fate>],
  divided: Shares<Fate>,
) {
  require is_even(by_person, gift.recipients), is_subdivision(divided, by_person, divisions)
  require within.is_within(setting, gift)
  require every at, person in by_person.holders() {
    if setting.names(:person(person)) {
      every fate: Fate {
        if divisions[at].has(fate) { within.allows(fate) }
      }
    }
  }

  claim if (every person in gift.recipients { setting.names(:person(person)) }) {
    every fate: Fate {
      if divided.has(fate) { setting.allows(fate) }
    }
  }

  // This is slow to find unaided.
  prove every person in by_person.holders() { gift.recipients.has(person) }
}

proof fn heirs_are_allowed(
  setting: Setting,
  substitute: Substitute,
  trail: Trail,
  by_heir: Shares<Heir>,
  divisions: [Shares<Stop>],
  next: Shares<Stop>,
) {
  require is_even(by_heir, substitute.heirs), is_subdivision(next, by_heir, divisions)
  require every at, heir in by_heir.holders() {
    if setting.names(heir) and setting.may_all_take(trail.companions) {
      setting.allows_all(divisions[at])
    }
  }

  claim if setting.may_all_take(trail.companions)
      and (every heir in substitute.heirs { setting.names(heir) }) {
    setting.allows_all(next)
  }

  // This is slow to find unaided.
  prove every heir in by_heir.holders() { substitute.heirs.has(heir) }
}
