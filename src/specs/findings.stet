part of findings

// What it means for a finding to be true, and to report a gap.

// Marking these people absent shows this gap, and it takes exactly this much of the property.
pub spec fn happens(plan: Plan, absent: [PersonId], gap: Gap, loss: Loss) -> Bool {
  Int(loss.0) < plan.properties.size
    and outcome.division_of(plan, absent, loss.0) is some(division)
    and any fate in division.holders() {
      fate is :gap(found) and is_listed_as(found, gap) and loss.1.value() == division.share(fate)
    }
}

// A gap that no sentence causes is listed with the property's own lines.
pub spec fn is_listed_as(found: Gap, listed: Gap) -> Bool {
  listed.cause == found.cause and (found.lines.size == 0 or listed.lines == found.lines)
}

pub spec fn is_true(plan: Plan, finding: Finding) -> Bool {
  finding.losses.size > 0
    and every loss in finding.losses { happens(plan, finding.absent, finding.gap, loss) }
}

pub spec fn reports(
  finding: Finding,
  absent: [PersonId],
  found: Gap,
  id: PropertyId,
  size: Ratio,
) -> Bool {
  (every person in finding.absent { absent.has(person) })
    and is_listed_as(found, finding.gap)
    and any loss in finding.losses { loss.0 == id and loss.1.value() == size }
}
