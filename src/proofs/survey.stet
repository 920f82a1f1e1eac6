part of survey

spec fn has_every_circumstance(plan: Plan, circumstances: [List<PersonId>]) -> Bool {
  opaque
  every absent: List<PersonId> {
    if is_to_be_tried(plan, absent) { circumstances.has(absent) }
  }
}

proof fn circumstances_are_all_there(plan: Plan, people: [PersonId], all: [List<PersonId>]) {
  require people.size == plan.people.size, every at, person in people { Int(person) == at }
  require all.has([]), every person in people { all.has([person]) }
  require every second in 0..people.size {
    every first in 0..second { all.has([people[first], people[second]]) }
  }

  claim has_every_circumstance(plan, all)

  prove every absent: List<PersonId> {
    if is_to_be_tried(plan, absent) { all.has(absent) }
  } by {
    if absent.size == 1 { prove absent == [people[Int(absent[0])]] }
    if absent.size == 2 {
      prove absent == [people[Int(absent[0])], people[Int(absent[1])]]
    }
  }
}

// What has been found

spec fn keeps_all(found: Found, earlier: Found) -> Bool {
  every finding: Finding {
    if holds(earlier, finding) { holds(found, finding) }
  }
}

spec fn are_true(plan: Plan, found: Found) -> Bool {
  every absent, listed in found {
    every finding in listed { finding.absent == absent and is_true(plan, finding) }
  }
}

spec fn are_found(plan: Plan, found: Found, absent: [PersonId], id: PropertyId) -> Bool {
  outcome.division_of(plan, absent, id) is some(division)
    and every fate in division.holders() { is_found(found, absent, id, fate, division.share(fate)) }
}

spec fn are_covered(plan: Plan, tried: [List<PersonId>], found: Found) -> Bool {
  opaque
  every absent in tried {
    every id: PropertyId {
      if Int(id) < plan.properties.size { are_found(plan, found, absent, id) }
    }
  }
}

proof fn still_covered(plan: Plan, tried: [List<PersonId>], earlier: Found, found: Found) {
  require are_covered(plan, tried, earlier), keeps_all(found, earlier)
  claim are_covered(plan, tried, found)
}

proof fn findings_are_listed(survey: Survey, all: [Finding]) {
  spec plan = survey.plan.value

  require every finding: Finding {
    all.has(finding) == any _, listed in survey.found { listed.has(finding) }
  }

  claim every finding in all { is_true(plan, finding) }
  claim if survey.search is not none { is_complete(plan, all) }

  if survey.search is none { return }

  // Taking one circumstance at a time keeps the search short.
  prove every absent: List<PersonId> {
    if is_to_be_tried(plan, absent) { are_reported(plan, absent, all) }
  } by {
    found_is_reported(plan, survey.found, absent, all)
  }
}

proof fn found_is_reported(plan: Plan, found: Found, absent: [PersonId], all: [Finding]) {
  require every finding: Finding {
    if holds(found, finding) { all.has(finding) }
  }

  require every id: PropertyId {
    if Int(id) < plan.properties.size { are_found(plan, found, absent, id) }
  }

  claim are_reported(plan, absent, all)
}

// The losses of the circumstance that's being tried

spec fn are_met(
  plan: Plan,
  found: Found,
  losses: Losses,
  absent: [PersonId],
  id: PropertyId,
) -> Bool {
  outcome.division_of(plan, absent, id) is some(division) and every fate in division.holders() {
    is_met(found, losses, absent, id, fate, division.share(fate))
  }
}

proof fn still_met(plan: Plan, found: Found, earlier: Losses, losses: Losses, absent: [PersonId]) {
  require keeps_losses(losses, earlier)
  claim every id: PropertyId {
    if Int(id) < plan.properties.size and are_met(plan, found, earlier, absent, id) {
      are_met(plan, found, losses, absent, id)
    }
  }

  stays_met(found, earlier, losses, absent)
}

proof fn met_is_found(
  earlier: Found,
  losses: Losses,
  found: Found,
  absent: List<PersonId>,
  id: PropertyId,
  fate: Fate,
  size: Ratio,
) {
  require keeps_all(found, earlier), is_met(earlier, losses, absent, id, fate, size)
  require every gap, lost in losses { holds(found, Finding { absent, gap, losses: lost }) }
  claim is_found(found, absent, id, fate, size)
}

proof fn one_more_covered(
  plan: Plan,
  circumstances: [List<PersonId>],
  tried: Int,
  earlier: Found,
  losses: Losses,
  found: Found,
) {
  require 0 <= tried < circumstances.size,
    are_covered(plan, circumstances[..tried], found),
    keeps_all(found, earlier)

  spec absent = circumstances[tried]

  require every id: PropertyId {
    if Int(id) < plan.properties.size { are_met(plan, earlier, losses, absent, id) }
  }

  require every gap, lost in losses { holds(found, Finding { absent, gap, losses: lost }) }

  claim are_covered(plan, circumstances[..tried + 1], found)

  prove every id: PropertyId {
    if Int(id) < plan.properties.size { are_found(plan, found, absent, id) }
  } by {
    if outcome.division_of(plan, absent, id) is some(division) {
      prove every fate in division.holders() {
        is_found(found, absent, id, fate, division.share(fate))
      } by {
        met_is_found(earlier, losses, found, absent, id, fate, division.share(fate))
      }
    }
  }
}

// A circle's trial

proof fn still_on_track(plan: Plan, earlier: Found, found: Found, trial: Trial) {
  require is_on_track(plan, earlier, trial), keeps_all(found, earlier)
  claim is_on_track(plan, found, trial)
}
