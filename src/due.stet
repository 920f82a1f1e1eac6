// What the sentences give each person, for claims to compare the program with. It's written from
// the rules in NOTES.md, shares no code with outcome.stet, and isn't in the built program.
import ./plan { Gift, Heir, PersonId, Plan, Pot, PropertyId, Substitute }
import ./ratio { Ratio, average, one, ratio, total, zero }

part proofs/last_resort

// The fraction of a property that's due to a person.
pub spec fn due(plan: Plan, absent: [PersonId], id: PropertyId, person: PersonId) -> Ratio {
  Case { plan, absent, pot: :property(id) }.due(Claimant.of(plan, absent, :property(id), person))
}

// No gift of this pot, or of the remainder, leads to a circle of absent people.
pub spec fn has_no_circle(plan: Plan, absent: [PersonId], pot: Pot) -> Bool {
  Case { plan, absent, pot }.all_settle() and Case { plan, absent, pot: :remainder }.all_settle()
}

// Some part of the property goes round a circle, of people or back to the remainder.
pub spec fn reaches_circle(plan: Plan, absent: [PersonId], id: PropertyId) -> Bool {
  in_remainder = Case { plan, absent, pot: :remainder }.leads_round(true)
  case = Case { plan, absent, pot: :property(id) }
  case.leads_round(in_remainder) or in_remainder and case.given().rest() != zero()
}

// One pot, with these people absent.
pub spec data Case { plan: Plan, absent: [PersonId], pot: Pot }

// A person, and how much she gets of whatever goes from the pot to the remainder, and of whatever
// goes to the others of the gift in question.
pub spec data Claimant { person: PersonId, of_remainder: Ratio, of_others: Ratio = zero() }

// What goes from the remainder back to the remainder reaches nobody.
pub spec fn Claimant.of(plan: Plan, absent: [PersonId], pot: Pot, person: PersonId) -> Claimant {
  in_remainder = Claimant { person, of_remainder: zero() }
  if pot is :remainder { return in_remainder }
  Claimant { person, of_remainder: Case { plan, absent, pot: :remainder }.due(in_remainder) }
}

pub spec fn Case.gifts(self) -> [Gift] {
  match @pot {
    :property(id) => if @plan.properties.get(Int(id)) is some(property) {
      property.gifts
    } else {
      []
    }
    :remainder => @plan.remainder_gifts
  }
}

pub spec fn Case.given(self) -> Ratio { total(@gifts(), gift => gift.fraction.value()) }

// She gets her part of each gift, and of what they leave. A pot that's promised twice goes to
// nobody.
pub spec fn Case.due(self, claimant: Claimant) -> Ratio {
  if @given().is_over_one() { return zero() }
  total(@gifts(), gift => gift.fraction.value().times(@due_from_gift(gift, claimant)))
    .plus(@given().rest().times(claimant.of_remainder))
}

// A share with no circle ahead of it passes through each absent person at most once.
pub spec fn Case.due_from_gift(self, gift: Gift, claimant: Claimant) -> Ratio {
  within = Claimant { ..claimant, of_others: @due_as_other(gift, claimant.person) }
  average(gift.recipients, recipient => @due_from(:person(recipient), [], within, @absent.size))
}

pub spec fn Case.present(self, people: [PersonId]) -> [PersonId] {
  people.filter(person => not @absent.has(person))
}

pub spec fn equal_part(people: [PersonId], person: PersonId) -> Ratio {
  if people.size == 0 { zero() } else { ratio(people.count_of(person), people.size) }
}

// Her part of a share that has no substitute, or no others.
pub spec fn Case.due_as_last_resort(self, person: PersonId) -> Ratio {
  if @plan.last_resort is some(last) { equal_part(@present(last.people), person) } else { zero() }
}

// Her part of a share of this gift that goes to its others.
pub spec fn Case.due_as_other(self, gift: Gift, person: PersonId) -> Ratio {
  if not @has_others(gift) { return @due_as_last_resort(person) }
  if gift.is_money { return equal_part(@present(gift.recipients), person) }
  @stakes(@gifts(), none).inverse().times(@stakes(@gifts(), person))
}

pub spec fn Case.has_others(self, gift: Gift) -> Bool {
  if gift.is_money { @present(gift.recipients).size > 0 } else { @stakes(@gifts(), none) != zero() }
}

// What these gifts themselves give to someone who is present, or to all such people for none.
pub spec fn Case.stakes(self, gifts: [Gift], whose: PersonId?) -> Ratio {
  total(gifts, gift => if gift.is_money { zero() } else { @stake(gift, whose) })
}

pub spec fn Case.stake(self, gift: Gift, whose: PersonId?) -> Ratio {
  part = part_each(gift)
  total(@present(gift.recipients), recipient => if whose is none or whose == recipient {
    part
  } else {
    zero()
  })
}

pub spec fn part_each(gift: Gift) -> Ratio {
  if gift.recipients.size == 0 { return zero() }
  gift.fraction.value().times(ratio(1, gift.recipients.size))
}

// How much of an heir's share reaches the claimant, by way of at most `steps` absent people.
// `companions` are the present people who were named with the last person to have it as a
// substitute.
pub spec fn Case.due_from(
  self,
  heir: Heir,
  companions: [PersonId],
  claimant: Claimant,
  steps: Int,
) -> Ratio {
  opaque

  decreases (max(steps, 0), 0, 0)

  if heir is :others {
    return if companions.size > 0 {
      equal_part(companions, claimant.person)
    } else {
      claimant.of_others
    }
  }

  :person(holder) = heir else return claimant.of_remainder
  if not @absent.has(holder) {
    return if holder == claimant.person { one() } else { zero() }
  }

  if steps <= 0 or @passed_on(holder).is_over_one() { return zero() }
  @due_by(@governing(holder), companions, claimant, steps - 1)
    .plus(@passed_on(holder).rest().times(@due_as_last_resort(claimant.person)))
}

// Each sentence's heirs have equal parts of its fraction.
pub spec fn Case.due_by(
  self,
  substitutes: [Substitute],
  companions: [PersonId],
  claimant: Claimant,
  steps: Int,
) -> Ratio {
  opaque

  decreases (max(steps, 0), 2, substitutes.size)

  last = substitutes.last() else return zero()
  per_heir = ratio(1, last.heirs.size)
    .times(@due_from_each(last.heirs, @companions_after(last, companions), claimant, steps))
  @due_by(substitutes[..substitutes.size - 1], companions, claimant, steps)
    .plus(last.fraction.value().times(per_heir))
}

pub spec fn Case.companions_after(
  self,
  substitute: Substitute,
  companions: [PersonId],
) -> [PersonId] {
  if substitute.heirs.has(:others) { return companions }
  @present(substitute.heirs.filter_map(heir => if heir is :person(id) { id } else { none }))
}

spec fn Case.due_from_each(
  self,
  heirs: [Heir],
  companions: [PersonId],
  claimant: Claimant,
  steps: Int,
) -> Ratio {
  opaque

  decreases (max(steps, 0), 1, heirs.size)

  last = heirs.last() else return zero()
  @due_from_each(heirs[..heirs.size - 1], companions, claimant, steps)
    .plus(@due_from(last, companions, claimant, steps))
}

pub spec fn Case.passed_on(self, holder: PersonId) -> Ratio {
  total(@governing(holder), substitute => substitute.fraction.value())
}

// The sentences that apply to the holder's share, apart from any that a narrower one replaces.
pub spec fn Case.governing(self, holder: PersonId) -> [Substitute] {
  opaque
  @plan.substitutes.filter(rule => governs(@plan.substitutes, @absent, @pot, holder, rule))
}

pub spec fn governs(
  all: [Substitute],
  absent: [PersonId],
  pot: Pot,
  holder: PersonId,
  rule: Substitute,
) -> Bool {
  applies(rule, absent, pot, holder) and not any other in all {
    applies(other, absent, pot, holder) and is_narrower(other, rule)
  }
}

// It names the holder as absent, or names nobody, being about anyone.
pub spec fn concerns(rule: Substitute, holder: PersonId) -> Bool {
  rule.absent.size == 0 or rule.absent.has(holder)
}

pub spec fn applies(rule: Substitute, absent: [PersonId], pot: Pot, holder: PersonId) -> Bool {
  concerns(rule, holder)
    and absent.has(holder)
    and (every person in rule.absent { absent.has(person) })
    and (rule.pot is none or rule.pot == pot)
    and if rule.absent.size == 0 {
      not rule.heirs.has(:person(holder)) and if rule.heirs.has(:remainder) { pot != :remainder }
    }
}

// It names someone, and the other is about anyone. Or it asks all that the other does, and also
// another absence, or one piece of property.
pub spec fn is_narrower(narrow: Substitute, broad: Substitute) -> Bool {
  if narrow.absent.size > 0 and broad.absent.size == 0 { return true }
  (every person in broad.absent { narrow.absent.has(person) })
    and (broad.pot is none or broad.pot == narrow.pot)
    and (broad.pot != narrow.pot or any person in narrow.absent { not broad.absent.has(person) })
}

// Some of the holder's share goes straight to this heir.
pub spec fn Case.passes(self, holder: PersonId, heir: Heir) -> Bool {
  @absent.has(holder)
    and not @passed_on(holder).is_over_one()
    and any substitute in @governing(holder) {
      substitute.fraction.value() != zero() and substitute.heirs.has(heir)
    }
}

// No part of the holder's share passes through more than `steps` absent people. One that passes
// through more people than are absent has gone in a circle.
pub spec fn Case.settles(self, holder: PersonId, steps: Int) -> Bool {
  opaque

  decreases steps

  if not @absent.has(holder) { return true }
  steps > 0 and every next: PersonId {
    if @passes(holder, :person(next)) { @settles(next, steps - 1) }
  }
}

pub spec fn Case.gift_settles(self, gift: Gift) -> Bool {
  every recipient in gift.recipients { @settles(recipient, @absent.size) }
}

pub spec fn Case.all_settle(self) -> Bool {
  every gift in @gifts() { @gift_settles(gift) }
}

// One of the pot's gifts leads to a circle. `in_remainder` says whether going to the remainder
// does.
pub spec fn Case.leads_round(self, in_remainder: Bool) -> Bool {
  not @given().is_over_one() and any gift in @gifts() {
    gift.fraction.value() != zero() and @gift_goes_round(gift, in_remainder)
  }
}

pub spec fn Case.gift_goes_round(self, gift: Gift, in_remainder: Bool) -> Bool {
  any recipient in gift.recipients { @goes_round(:person(recipient), in_remainder, @absent.size) }
}

// Some part of the heir's share passes through more than `steps` absent people, or comes to a
// remainder that leads to a circle.
pub spec fn Case.goes_round(self, heir: Heir, in_remainder: Bool, steps: Int) -> Bool {
  opaque

  decreases steps

  :person(holder) = heir else return heir is :remainder and in_remainder
  if steps <= 0 { return @absent.has(holder) }
  any next: Heir {
    @passes(holder, next) and @goes_round(next, in_remainder, steps - 1)
  }
}

// The fewest steps in which the holder's share settles, given that it does in `steps`.
pub spec fn Case.depth(self, holder: PersonId, steps: Int) -> Int {
  opaque
  if steps > 0 and @settles(holder, steps - 1) { @depth(holder, steps - 1) } else { steps }
}

pub spec fn Case.due_from_heirs(
  self,
  substitute: Substitute,
  companions: [PersonId],
  claimant: Claimant,
  steps: Int,
) -> Ratio {
  average(
    substitute.heirs,
    heir => @due_from(heir, @companions_after(substitute, companions), claimant, steps),
  )
}

// A recursion can't go through `total`, so `due_by` and `due_from_each` do their own adding.
pub proof fn due_by_as_total(
  case: Case,
  substitutes: [Substitute],
  companions: [PersonId],
  claimant: Claimant,
  steps: Int,
) {
  claim case.due_by(substitutes, companions, claimant, steps) == total(substitutes, substitute => {
    substitute.fraction.value().times(case.due_from_heirs(substitute, companions, claimant, steps))
  })

  last = substitutes.last() else return
  due_by_as_total(case, substitutes[..substitutes.size - 1], companions, claimant, steps)
  due_from_each_as_total(case, last.heirs, case.companions_after(last, companions), claimant, steps)
}

proof fn due_from_each_as_total(
  case: Case,
  heirs: [Heir],
  companions: [PersonId],
  claimant: Claimant,
  steps: Int,
) {
  claim case.due_from_each(heirs, companions, claimant, steps)
    == total(heirs, heir => case.due_from(heir, companions, claimant, steps))

  if heirs.size > 0 {
    due_from_each_as_total(case, heirs[..heirs.size - 1], companions, claimant, steps)
  }
}

pub spec fn none_to_others(substitutes: [Substitute]) -> Bool {
  every substitute in substitutes { not substitute.heirs.has(:others) }
}

// An heir's companions make no difference if no sentence sends a share to the others.
pub proof fn companions_are_unused(
  case: Case,
  heir: Heir,
  companions: [PersonId],
  claimant: Claimant,
  steps: Int,
) {
  require none_to_others(case.plan.substitutes), heir is not :others
  claim case.due_from(heir, companions, claimant, steps) == case.due_from(heir, [], claimant, steps)

  :person(holder) = heir else return
  companions_are_unused_by(case, case.governing(holder), companions, claimant, steps - 1)
}

proof fn companions_are_unused_by(
  case: Case,
  substitutes: [Substitute],
  companions: [PersonId],
  claimant: Claimant,
  steps: Int,
) {
  require none_to_others(substitutes)
  claim case.due_by(substitutes, companions, claimant, steps)
    == case.due_by(substitutes, [], claimant, steps)

  if substitutes.size > 0 {
    companions_are_unused_by(case, substitutes[..substitutes.size - 1], companions, claimant, steps)
  }
}

pub proof fn settles_given_longer(case: Case, holder: PersonId, steps: Int, longer: Int) {
  require case.settles(holder, steps), steps <= longer
  decreases steps
  claim case.settles(holder, longer)

  if not case.absent.has(holder) { return }
  prove every next: PersonId {
    if case.passes(holder, :person(next)) { case.settles(next, longer - 1) }
  } by {
    settles_given_longer(case, next, steps - 1, longer - 1)
  }
}

proof fn depth_is_least(case: Case, holder: PersonId, steps: Int) {
  require steps >= 0, case.settles(holder, steps)
  claim 0 <= case.depth(holder, steps) <= steps and case.settles(holder, case.depth(holder, steps))
  claim case.depth(holder, steps) == 0 or not case.settles(holder, case.depth(holder, steps) - 1)

  if steps > 0 and case.settles(holder, steps - 1) { depth_is_least(case, holder, steps - 1) }
}

// A share that settles gets nearer to that with each step, so it never comes back to anyone.
pub proof fn each_step_is_nearer(case: Case, holder: PersonId, next: PersonId, steps: Int) {
  require 0 <= steps <= case.absent.size
  require case.settles(holder, steps), case.passes(holder, :person(next))
  claim case.settles(next, steps - 1)
  claim case.depth(next, case.absent.size) < case.depth(holder, case.absent.size)

  all = case.absent.size
  settles_given_longer(case, next, steps - 1, all)
  depth_is_least(case, holder, all)
  depth_is_least(case, next, all)
}

pub spec fn has_no_exception(others: [Substitute], rule: Substitute) -> Bool {
  not any other in others { is_narrower(other, rule) }
}

pub proof fn narrowest_govern(all: [Substitute], absent: [PersonId], pot: Pot, holder: PersonId) {
  spec applicable = all.filter(rule => applies(rule, absent, pot, holder))
  claim identical(
    applicable.filter(rule => has_no_exception(applicable, rule)),
    all.filter(rule => governs(all, absent, pot, holder, rule)),
  )

  filter_twice(
    all,
    rule => applies(rule, absent, pot, holder),
    rule => has_no_exception(applicable, rule),
    rule => governs(all, absent, pot, holder, rule),
  )
}

// Only the sentences that concern the holder have any say in who governs.
pub proof fn only_own_govern(case: Case, holder: PersonId) {
  spec all = case.plan.substitutes
  spec own = all.filter(rule => concerns(rule, holder))
  claim identical(
    own.filter(rule => governs(own, case.absent, case.pot, holder, rule)),
    case.governing(holder),
  )

  filter_twice(
    all,
    rule => concerns(rule, holder),
    rule => governs(own, case.absent, case.pot, holder, rule),
    rule => governs(all, case.absent, case.pot, holder, rule),
  )
}

proof fn filter_twice<T: Exact>(
  items: [T],
  first: fn(T) -> Bool,
  second: fn(T) -> Bool,
  both: fn(T) -> Bool,
) {
  require every item in items { both(item) == (first(item) and second(item)) }
  claim identical(items.filter(first).filter(second), items.filter(both))
}

// A circle among people is one whatever the remainder does.
pub proof fn leads_round_anyway(case: Case) {
  claim if case.leads_round(false) { case.leads_round(true) }

  prove every heir: Heir {
    if case.goes_round(heir, false, case.absent.size) {
      case.goes_round(heir, true, case.absent.size)
    }
  } by {
    goes_round_anyway(case, heir, case.absent.size)
  }
}

proof fn goes_round_anyway(case: Case, heir: Heir, steps: Int) {
  decreases steps
  claim if case.goes_round(heir, false, steps) { case.goes_round(heir, true, steps) }

  if steps <= 0 { return }
  prove every next: Heir {
    if case.goes_round(next, false, steps - 1) { case.goes_round(next, true, steps - 1) }
  } by {
    goes_round_anyway(case, next, steps - 1)
  }
}
