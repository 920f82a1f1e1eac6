part of survey

// What it means for a survey to be complete.

pub spec fn is_complete(plan: Plan, findings: [Finding]) -> Bool {
  every absent: List<PersonId> {
    if is_to_be_tried(plan, absent) { are_reported(plan, absent, findings) }
  }
}

// Each gap that these absences leave is among the findings, in full, under them or some of them.
pub spec fn are_reported(plan: Plan, absent: [PersonId], findings: [Finding]) -> Bool {
  every id: PropertyId {
    if Int(id) < plan.properties.size {
      outcome.division_of(plan, absent, id) is some(division) and every fate in division.holders() {
        if fate is :gap(found) {
          any finding in findings { reports(finding, absent, found, id, division.share(fate)) }
        }
      }
    }
  }
}

// Nobody is absent, or one or two of the plan's people are, in the order that it has them.
pub spec fn is_to_be_tried(plan: Plan, absent: [PersonId]) -> Bool {
  absent.size <= 2
    and (every person in absent { Int(person) < plan.people.size })
    and if absent.size == 2 { absent[0] < absent[1] }
}
