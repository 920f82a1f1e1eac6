// What the sentences give each person, for claims to compare the program with. It's written from
// the rules in NOTES.md, shares no code with outcome.stet, and isn't in the built program.
import ./plan { Gift, Heir, PersonId, Plan, Pot, PropertyId, Substitute }
import ./ratio { Ratio, average, one, ratio, total, zero }

// The fraction of a property that's due to a person.
pub spec fn due(plan: Plan, absent: [PersonId], id: PropertyId, person: PersonId) -> Ratio {
  Case { plan, absent, pot: :property(id) }.due(Claimant.of(plan, absent, :property(id), person))
}

// No gift of this pot, or of the remainder, leads to a circle of absent people.
pub spec fn has_no_circle(plan: Plan, absent: [PersonId], pot: Pot) -> Bool {
  Case { plan, absent, pot }.all_settle() and Case { plan, absent, pot: :remainder }.all_settle()
}

// Some part of the property goes round a circle, of people or back to the remainder.
pub spec fn reaches_circle(plan: Plan, absent: [PersonId], id: PropertyId) -> Bool {
  in_remainder = Case { plan, absent, pot: :remainder }.leads_round(true)
  case = Case { plan, absent, pot: :property(id) }
  case.leads_round(in_remainder) or in_remainder and case.given().rest() != zero()
}

// One pot, with these people absent.
pub spec data Case { plan: Plan, absent: [PersonId], pot: Pot }

// A person, and how much she gets of whatever goes from the pot to the remainder.
pub spec data Claimant { person: PersonId, of_remainder: Ratio }

// What goes from the remainder back to the remainder reaches nobody.
pub spec fn Claimant.of(plan: Plan, absent: [PersonId], pot: Pot, person: PersonId) -> Claimant {
  in_remainder = Claimant { person, of_remainder: zero() }
  if pot is :remainder { return in_remainder }
  Claimant { person, of_remainder: Case { plan, absent, pot: :remainder }.due(in_remainder) }
}

pub spec fn Case.gifts(self) -> [Gift] {
  match @pot {
    :property(id) => if @plan.properties.get(Int(id)) is some(property) {
      property.gifts
    } else {
      []
    }
    :remainder => @plan.remainder_gifts
  }
}

pub spec fn Case.given(self) -> Ratio { total(@gifts(), gift => gift.fraction.value()) }

// She gets her part of each gift, and of what they leave. A pot that's promised twice goes to
// nobody.
pub spec fn Case.due(self, claimant: Claimant) -> Ratio {
  if @given().is_over_one() { return zero() }
  total(@gifts(), gift => gift.fraction.value().times(@due_from_gift(gift, claimant)))
    .plus(@given().rest().times(claimant.of_remainder))
}

// A share with no circle ahead of it passes through each absent person at most once.
pub spec fn Case.due_from_gift(self, gift: Gift, claimant: Claimant) -> Ratio {
  average(gift.recipients, recipient => @due_from(:person(recipient), claimant, @absent.size))
}

// How much of an heir's share reaches the claimant, by way of at most `steps` absent people.
pub spec fn Case.due_from(self, heir: Heir, claimant: Claimant, steps: Int) -> Ratio {
  opaque

  decreases (max(steps, 0), 0, 0)

  :person(holder) = heir else return claimant.of_remainder
  if not @absent.has(holder) {
    return if holder == claimant.person { one() } else { zero() }
  }

  if steps <= 0 or @passed_on(holder).is_over_one() { return zero() }
  @due_by(@governing(holder), claimant, steps - 1)
}

// Each sentence's heirs have equal parts of its fraction.
pub spec fn Case.due_by(self, substitutes: [Substitute], claimant: Claimant, steps: Int) -> Ratio {
  opaque

  decreases (max(steps, 0), 2, substitutes.size)

  last = substitutes.last() else return zero()
  per_heir = ratio(1, last.heirs.size).times(@due_from_each(last.heirs, claimant, steps))
  @due_by(substitutes[..substitutes.size - 1], claimant, steps)
    .plus(last.fraction.value().times(per_heir))
}

spec fn Case.due_from_each(self, heirs: [Heir], claimant: Claimant, steps: Int) -> Ratio {
  opaque

  decreases (max(steps, 0), 1, heirs.size)

  last = heirs.last() else return zero()
  @due_from_each(heirs[..heirs.size - 1], claimant, steps).plus(@due_from(last, claimant, steps))
}

pub spec fn Case.passed_on(self, holder: PersonId) -> Ratio {
  total(@governing(holder), substitute => substitute.fraction.value())
}

// The sentences that apply to the holder's share, apart from any that a narrower one replaces.
pub spec fn Case.governing(self, holder: PersonId) -> [Substitute] {
  opaque
  @plan.substitutes.filter(rule => governs(@plan.substitutes, @absent, @pot, holder, rule))
}

pub spec fn governs(
  all: [Substitute],
  absent: [PersonId],
  pot: Pot,
  holder: PersonId,
  rule: Substitute,
) -> Bool {
  applies(rule, absent, pot, holder) and not any other in all {
    applies(other, absent, pot, holder) and is_narrower(other, rule)
  }
}

pub spec fn applies(rule: Substitute, absent: [PersonId], pot: Pot, holder: PersonId) -> Bool {
  rule.absent.has(holder)
    and (every person in rule.absent { absent.has(person) })
    and (rule.pot is none or rule.pot == pot)
}

// It asks all that the other does, and also another absence, or one piece of property.
pub spec fn is_narrower(narrow: Substitute, broad: Substitute) -> Bool {
  (every person in broad.absent { narrow.absent.has(person) })
    and (broad.pot is none or broad.pot == narrow.pot)
    and (broad.pot != narrow.pot or any person in narrow.absent { not broad.absent.has(person) })
}

// Some of the holder's share goes straight to this heir.
pub spec fn Case.passes(self, holder: PersonId, heir: Heir) -> Bool {
  @absent.has(holder)
    and not @passed_on(holder).is_over_one()
    and any substitute in @governing(holder) {
      substitute.fraction.value() != zero() and substitute.heirs.has(heir)
    }
}

// No part of the holder's share passes through more than `steps` absent people. One that passes
// through more people than are absent has gone in a circle.
pub spec fn Case.settles(self, holder: PersonId, steps: Int) -> Bool {
  opaque

  decreases steps

  if not @absent.has(holder) { return true }
  steps > 0 and every next: PersonId {
    if @passes(holder, :person(next)) { @settles(next, steps - 1) }
  }
}

pub spec fn Case.gift_settles(self, gift: Gift) -> Bool {
  every recipient in gift.recipients { @settles(recipient, @absent.size) }
}

pub spec fn Case.all_settle(self) -> Bool {
  every gift in @gifts() { @gift_settles(gift) }
}

// One of the pot's gifts leads to a circle. `in_remainder` says whether going to the remainder
// does.
pub spec fn Case.leads_round(self, in_remainder: Bool) -> Bool {
  not @given().is_over_one() and any gift in @gifts() {
    gift.fraction.value() != zero() and @gift_goes_round(gift, in_remainder)
  }
}

pub spec fn Case.gift_goes_round(self, gift: Gift, in_remainder: Bool) -> Bool {
  any recipient in gift.recipients { @goes_round(:person(recipient), in_remainder, @absent.size) }
}

// Some part of the heir's share passes through more than `steps` absent people, or comes to a
// remainder that leads to a circle.
pub spec fn Case.goes_round(self, heir: Heir, in_remainder: Bool, steps: Int) -> Bool {
  opaque

  decreases steps

  :person(holder) = heir else return in_remainder
  if steps <= 0 { return @absent.has(holder) }
  any next: Heir {
    @passes(holder, next) and @goes_round(next, in_remainder, steps - 1)
  }
}

// The fewest steps in which the holder's share settles, given that it does in `steps`.
pub spec fn Case.depth(self, holder: PersonId, steps: Int) -> Int {
  opaque
  if steps > 0 and @settles(holder, steps - 1) { @depth(holder, steps - 1) } else { steps }
}

pub spec fn Case.due_from_heirs(
  self,
  substitute: Substitute,
  claimant: Claimant,
  steps: Int,
) -> Ratio {
  average(substitute.heirs, heir => @due_from(heir, claimant, steps))
}

// A recursion can't go through `total`, so `due_by` and `due_from_each` do their own adding.
pub proof fn due_by_as_total(
  case: Case,
  substitutes: [Substitute],
  claimant: Claimant,
  steps: Int,
) {
  claim case.due_by(substitutes, claimant, steps) == total(substitutes, substitute => {
    substitute.fraction.value().times(case.due_from_heirs(substitute, claimant, steps))
  })

  if substitutes.size == 0 { return }
  due_by_as_total(case, substitutes[..substitutes.size - 1], claimant, steps)
  due_from_each_as_total(case, substitutes[substitutes.size - 1].heirs, claimant, steps)
}

proof fn due_from_each_as_total(case: Case, heirs: [Heir], claimant: Claimant, steps: Int) {
  claim case.due_from_each(heirs, claimant, steps)
    == total(heirs, heir => case.due_from(heir, claimant, steps))

  if heirs.size > 0 {
    due_from_each_as_total(case, heirs[..heirs.size - 1], claimant, steps)
  }
}

pub proof fn settles_given_longer(case: Case, holder: PersonId, steps: Int, longer: Int) {
  require case.settles(holder, steps), steps <= longer
  decreases steps
  claim case.settles(holder, longer)

  if not case.absent.has(holder) { return }
  prove every next: PersonId {
    if case.passes(holder, :person(next)) { case.settles(next, longer - 1) }
  } by {
    settles_given_longer(case, next, steps - 1, longer - 1)
  }
}

proof fn depth_is_least(case: Case, holder: PersonId, steps: Int) {
  require steps >= 0, case.settles(holder, steps)
  claim 0 <= case.depth(holder, steps) <= steps and case.settles(holder, case.depth(holder, steps))
  claim case.depth(holder, steps) == 0 or not case.settles(holder, case.depth(holder, steps) - 1)

  if steps > 0 and case.settles(holder, steps - 1) { depth_is_least(case, holder, steps - 1) }
}

// A share that settles gets nearer to that with each step, so it never comes back to anyone.
pub proof fn each_step_is_nearer(case: Case, holder: PersonId, next: PersonId, steps: Int) {
  require 0 <= steps <= case.absent.size
  require case.settles(holder, steps), case.passes(holder, :person(next))
  claim case.settles(next, steps - 1)
  claim case.depth(next, case.absent.size) < case.depth(holder, case.absent.size)

  all = case.absent.size
  settles_given_longer(case, next, steps - 1, all)
  depth_is_least(case, holder, all)
  depth_is_least(case, next, all)
}

pub spec fn has_no_exception(others: [Substitute], rule: Substitute) -> Bool {
  not any other in others { is_narrower(other, rule) }
}

pub proof fn narrowest_govern(all: [Substitute], absent: [PersonId], pot: Pot, holder: PersonId) {
  spec applicable = all.filter(rule => applies(rule, absent, pot, holder))
  claim identical(
    applicable.filter(rule => has_no_exception(applicable, rule)),
    all.filter(rule => governs(all, absent, pot, holder, rule)),
  )

  filter_twice(
    all,
    rule => applies(rule, absent, pot, holder),
    rule => has_no_exception(applicable, rule),
    rule => governs(all, absent, pot, holder, rule),
  )
}

// Only the sentences that suppose the holder to be absent have any say in who governs.
pub proof fn only_own_govern(case: Case, holder: PersonId) {
  spec all = case.plan.substitutes
  spec own = all.filter(rule => rule.absent.has(holder))
  claim identical(
    own.filter(rule => governs(own, case.absent, case.pot, holder, rule)),
    case.governing(holder),
  )

  filter_twice(
    all,
    rule => rule.absent.has(holder),
    rule => governs(own, case.absent, case.pot, holder, rule),
    rule => governs(all, case.absent, case.pot, holder, rule),
  )
}

proof fn filter_twice<T: Exact>(
  items: [T],
  first: fn(T) -> Bool,
  second: fn(T) -> Bool,
  both: fn(T) -> Bool,
) {
  require every item in items { both(item) == (first(item) and second(item)) }
  claim identical(items.filter(first).filter(second), items.filter(both))
}

// A circle among people is one whatever the remainder does.
pub proof fn leads_round_anyway(case: Case) {
  claim if case.leads_round(false) { case.leads_round(true) }

  prove every heir: Heir {
    if case.goes_round(heir, false, case.absent.size) {
      case.goes_round(heir, true, case.absent.size)
    }
  } by {
    goes_round_anyway(case, heir, case.absent.size)
  }
}

proof fn goes_round_anyway(case: Case, heir: Heir, steps: Int) {
  decreases steps
  claim if case.goes_round(heir, false, steps) { case.goes_round(heir, true, steps) }

  if steps <= 0 { return }
  prove every next: Heir {
    if case.goes_round(next, false, steps - 1) { case.goes_round(next, true, steps - 1) }
  } by {
    goes_round_anyway(case, next, steps - 1)
  }
}
