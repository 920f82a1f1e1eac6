part of routes

// What the places and links mean, in the terms of due.stet, and why a share that enters a closed
// set of open links goes round.

spec fn are_by_person(grouped: Map<PersonId, List<Substitute>>, all: [Substitute]) -> Bool {
  every person, own in grouped {
    identical(own, all.filter(rule => due.concerns(rule, person)))
  }
}

// It's a thing that no substitute sentence singles out.
spec fn is_ordinary(plan: Plan, pot: Pot) -> Bool {
  pot is :property(_) and every substitute in plan.substitutes { substitute.pot != some(pot) }
}

spec fn move_alike(plan: Plan, pot: Pot, other: Pot) -> Bool {
  pot == other or is_ordinary(plan, pot) and is_ordinary(plan, other)
}

spec fn gives(gift: Gift, holder: Heir) -> Bool {
  gift.fraction.value() != zero() and holder is :person(person) and gift.recipients.has(person)
}

pub spec fn is_source(plan: Plan, place: Place) -> Bool {
  any id: PropertyId { is_source_of(plan, id, place) }
}

spec fn is_source_of(plan: Plan, id: PropertyId, place: Place) -> Bool {
  case = Case { plan, absent: [], pot: :property(id) }
  Int(id) < plan.properties.size
    and not case.given().is_over_one()
    and if place == in_remainder {
      case.given().rest() != zero()
    } else {
      move_alike(plan, place.pot, case.pot)
        and any gift in case.gifts() { gives(gift, place.holder) }
    }
}

pub spec fn is_link(plan: Plan, link: Link) -> Bool {
  if link.from == in_remainder {
    link.to.pot is :remainder
      and not Case { plan, absent: [], pot: :remainder }.given().is_over_one()
      and any gift in plan.remainder_gifts { gives(gift, link.to.holder) }
  } else if link.to.holder is :remainder {
    link.to == in_remainder
  } else {
    link.to.pot == link.from.pot
  }
}

pub spec fn is_in_force(plan: Plan, absent: [PersonId], link: Link) -> Bool {
  link.from == in_remainder
    or link.from.holder is :person(person)
      and any substitute in Case { plan, absent, pot: link.from.pot }.governing(person) {
        substitute.heirs.has(link.to.holder)
      }
}

pub spec fn overlaps(plan: Plan, absent: [PersonId], place: Place) -> Bool {
  place.holder is :person(person)
    and Case { plan, absent, pot: place.pot }.passed_on(person).is_over_one()
}

pub spec fn leaves(links: [Link], place: Place) -> Bool {
  any link in links { link.from == place }
}

// A share can take each of these links, and then another of them.
pub spec fn is_endless(plan: Plan, absent: [PersonId], links: [Link]) -> Bool {
  every link in links {
    is_link(plan, link)
      and is_in_force(plan, absent, link)
      and not overlaps(plan, absent, link.from)
      and leaves(links, link.to)
  }
}

pub spec fn are_same_people(these: [PersonId], those: [PersonId]) -> Bool {
  every person: PersonId { these.has(person) == those.has(person) }
}

proof fn link_passes(case: Case, absent: [PersonId], link: Link, holder: PersonId) {
  require are_same_people(case.absent, absent), move_alike(case.plan, link.from.pot, case.pot)
  require link.from.holder == :person(holder)
  require is_in_force(case.plan, absent, link), not overlaps(case.plan, absent, link.from)
  claim case.passes(holder, link.to.holder)

  all = case.plan.substitutes
  own = Case { plan: case.plan, absent, pot: link.from.pot }

  filter_same(
    all,
    rule => due.governs(all, case.absent, case.pot, holder, rule),
    rule => due.governs(all, own.absent, own.pot, holder, rule),
  )
}

proof fn endless_goes_round(
  case: Case,
  absent: [PersonId],
  links: [Link],
  place: Place,
  in_circle: Bool,
  steps: Int,
) {
  require are_same_people(case.absent, absent), is_endless(case.plan, absent, links)
  require leaves(links, place), place == in_remainder or move_alike(case.plan, place.pot, case.pot)
  require in_circle or not leaves(links, in_remainder)
  decreases steps
  claim case.goes_round(place.holder, in_circle, steps)

  if links.first_where(link => link.from == place) is some(link)
      and place.holder is :person(holder) {
    link_passes(case, absent, link, holder)
    if steps > 0 {
      endless_goes_round(case, absent, links, link.to, in_circle, steps - 1)
    }
  }
}

proof fn remainder_leads_round(plan: Plan, absent: [PersonId], marked: [PersonId], links: [Link]) {
  require are_same_people(marked, absent),
    is_endless(plan, absent, links),
    leaves(links, in_remainder)
  claim Case { plan, absent: marked, pot: :remainder }.leads_round(true)

  if links.first_where(link => link.from == in_remainder) is some(link) {
    endless_goes_round(
      Case { plan, absent: marked, pot: :remainder },
      absent,
      links,
      link.to,
      true,
      marked.size,
    )
  }
}

// Marking these people absent sends some part of some property round a circle.
pub spec fn has_circle(plan: Plan, absent: [PersonId]) -> Bool {
  any id: PropertyId {
    Int(id) < plan.properties.size and reaches_circle(plan, absent, id)
  }
}

pub proof fn endless_is_circle(
  plan: Plan,
  absent: [PersonId],
  marked: [PersonId],
  links: [Link],
  source: Place,
) {
  require are_same_people(marked, absent), is_endless(plan, absent, links)
  require is_source(plan, source), leaves(links, source)
  claim has_circle(plan, marked)

  in_circle = Case { plan, absent: marked, pot: :remainder }.leads_round(true)
  if leaves(links, in_remainder) { remainder_leads_round(plan, absent, marked, links) }
  prove every id: PropertyId {
    if is_source_of(plan, id, source) { reaches_circle(plan, marked, id) }
  } by {
    endless_goes_round(
      Case { plan, absent: marked, pot: :property(id) },
      absent,
      links,
      source,
      in_circle,
      marked.size,
    )
  }
}
