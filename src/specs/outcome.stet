part of outcome

// The terms that the claims in outcome.stet use.

// A person may inherit only if they're present, and a sentence that applies names them for it, or
// they're a last resort. So "the others" are never anyone new.
pub spec fn may_inherit(plan: Plan, absent: [PersonId], pot: Pot, person: PersonId) -> Bool {
  not absent.has(person)
    and (is_named(plan, absent, pot, person)
      or is_named(plan, absent, :remainder, person)
      or is_last_resort(plan, person))
}

pub spec fn is_last_resort(plan: Plan, person: PersonId) -> Bool {
  plan.last_resort is some(last) and last.people.has(person)
}

pub spec fn is_named(plan: Plan, absent: [PersonId], pot: Pot, person: PersonId) -> Bool {
  (any gift in written_gifts(plan, pot) { gift.recipients.has(person) })
    or any substitute in plan.substitutes {
      substitute.heirs.has(:person(person))
        and (substitute.pot is none or substitute.pot == pot)
        and every other in substitute.absent { absent.has(other) }
    }
}

pub spec fn written_gifts(plan: Plan, pot: Pot) -> [Gift] {
  match pot {
    :property(id) => if plan.properties.get(Int(id)) is some(property) {
      property.gifts
    } else {
      []
    }
    :remainder => plan.remainder_gifts
  }
}

// Unless a gift leads to a circle, each person gets exactly what the sentences give them.
pub spec fn is_as_due(
  plan: Plan,
  absent: [PersonId],
  id: PropertyId,
  division: Shares<Fate>,
) -> Bool {
  if has_no_circle(plan, absent, :property(id)) {
    every person: PersonId {
      division.share(:person(person)) == due.due(plan, absent, id, person)
    }
  }
}

spec fn is_circle(fate: Fate) -> Bool { fate is :gap(found) and found.cause is :circle }

pub spec fn has_circle(division: Shares<Fate>) -> Bool {
  any fate in division.holders() { is_circle(fate) }
}

// Unless it or the remainder leads to a circle, a gift gives each person exactly their due from it.
pub spec fn gift_is_as_due(plan: Plan, absent: [PersonId], divided: DividedGift) -> Bool {
  case = Case { plan, absent, pot: divided.pot }
  if case.gift_settles(divided.gift) and Case { plan, absent, pot: :remainder }.all_settle() {
    every person: PersonId {
      divided.shares.share(:person(person))
        == case.due_from_gift(divided.gift, Claimant.of(plan, absent, divided.pot, person))
    }
  }
}

pub spec fn goes_as_written(plan: Plan, absent: [PersonId], divided: DividedGift) -> Bool {
  every person: PersonId {
    if divided.shares.has(:person(person)) { may_inherit(plan, absent, divided.pot, person) }
  }
}

// How much of a pot these gifts give a person, which is what the margin shows.
pub spec fn given_by(gifts: [DividedGift], pot: Pot, person: PersonId) -> Ratio {
  total(gifts, divided => part_given(divided, pot, person))
}

spec fn part_given(divided: DividedGift, pot: Pot, person: PersonId) -> Ratio {
  if divided.pot != pot { return zero() }
  divided.gift.fraction.value().times(divided.shares.share(:person(person)))
}

// Each person's share of the property is what its own gifts give them, and what the remainder's
// give them of the rest.
pub spec fn add_up_to(
  gifts: [DividedGift],
  plan: Plan,
  id: PropertyId,
  division: Shares<Fate>,
) -> Bool {
  rest = Case { plan, absent: [], pot: :property(id) }.given().rest()
  every person: PersonId {
    division.share(:person(person)) == given_by(gifts, :property(id), person)
      .plus(rest.times(given_by(gifts, :remainder, person)))
  }
}

spec fn Setting.names(self, heir: Heir) -> Bool {
  if heir is :person(id) { is_named(@plan, @absent, @pot, id) }
}

// The fates that a share of this pot may have.
spec fn Setting.allows(self, fate: Fate) -> Bool {
  (if fate is :person(person) { @may_take(person) })
    or @remainder is some(remainder) and remainder.has(fate)
}

spec fn Setting.may_take(self, person: PersonId) -> Bool {
  not @absent.has(person)
    and (is_named(@plan, @absent, @pot, person)
      or is_last_resort(@plan, person)
      or @gift is some(gift) and gift.recipients.has(person))
}

spec fn Setting.may_all_take(self, people: [PersonId]) -> Bool {
  every person in people { @may_take(person) }
}

spec fn Setting.allows_stop(self, stop: Stop) -> Bool {
  match stop {
    :settled(fate) => @allows(fate)
    :waiting(_, trail) => @may_all_take(trail.companions)
  }
}

spec fn Setting.allows_all(self, stops: Shares<Stop>) -> Bool {
  every stop: Stop {
    if stops.has(stop) { @allows_stop(stop) }
  }
}
