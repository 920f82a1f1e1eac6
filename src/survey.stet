// Tries everyone present, each single absence and each pair, and collects the gaps.
import ./fraction { Fraction }
import ./outcome { Gap }
import ./plan { PersonId, Plan, PropertyId }

// What goes to nobody, for one reason, when these people are absent.
pub data Finding { absent: List<PersonId>, gap: Gap, losses: List<(PropertyId, Fraction)> }

// A survey is done in batches, so that a long one doesn't hold up typing.
pub type Survey {
  pub readonly circumstances: Frozen<List<List<PersonId>>>,
  pub readonly tried: Size = 0,
  // A loss is kept only under the fewest absences that cause it.
  found: Map<List<PersonId>, List<Finding>> = Map(),
}

pub fn Survey.new(plan: Plan) -> Survey {
  Survey { circumstances: Frozen.of(circumstances(plan.person_ids())) }
}

// Each circumstance comes after those that have only some of its absences.
fn circumstances(people: [PersonId]) -> List<List<PersonId>> {
  claim result.has([])
  claim every person in people { result.has([person]) }
  claim every second in 0..people.size {
    every first in 0..second { result.has([people[first], people[second]]) }
  }

  var all: List<List<PersonId>> = [[]]
  for person in people { all.push([person]) }
  for second in 0..people.size {
    for first in 0..second { all.push([people[first], people[second]]) }
  }

  all
}

pub fn Survey.is_done(self) -> Bool { @tried == @circumstances.size }

// Returns the findings so far, with the fewest absences first.
pub fn Survey.findings(self) -> List<Finding> { @found.values().flat_map(findings => findings) }

// Tries up to `count` more circumstances.
pub fn Survey.advance(edit self, plan: Plan, count: Size) {
  for _ in 0..count {
    absent = @circumstances.get(@tried) else return
    findings = @new_findings(plan, absent)
    if not findings.is_empty() { @found[absent] = findings }
    @tried += 1
  }
}

fn Survey.new_findings(self, plan: Plan, absent: [PersonId]) -> List<Finding> {
  var losses = Map<Gap, List<(PropertyId, Fraction)>>()
  for at, division in outcome.divide(plan, absent) {
    id = PropertyId.at(plan.properties, at)
    for fate, units in division.units {
      :gap(found) = fate else continue
      gap = if found.lines.is_empty() {
        Gap { ..found, lines: plan.properties[id].lines() }
      } else {
        found
      }

      loss = (id, Fraction(units, division.whole))
      if not @is_known(absent, gap, loss) { losses.get_or_insert(gap, []).push(loss) }
    }
  }

  losses.map((gap, lost) => Finding { absent, gap, losses: lost })
}

// Returns true if the same loss happens with fewer of these absences.
fn Survey.is_known(self, absent: [PersonId], gap: Gap, loss: (PropertyId, Fraction)) -> Bool {
  @has_loss([], gap, loss) or absent.any(person => @has_loss([person], gap, loss))
}

fn Survey.has_loss(self, absent: [PersonId], gap: Gap, loss: (PropertyId, Fraction)) -> Bool {
  findings = @found.get(absent) else return false
  findings.any(finding => finding.gap == gap and finding.losses.has(loss))
}
