// What a survey finds, and how the gaps in a division are gathered into that.
import ./fraction { Fraction }
import ./outcome { Fate, Gap }
import ./plan { PersonId, Plan, PropertyId }
import ./ratio { Ratio }
import ./shares { Shares }

part specs/findings, proofs/findings

// What goes to nobody, for one reason, when these people are absent.
pub data Finding {
  absent: List<PersonId>,
  gap: Gap,
  losses: List<Loss>,
  // Only a circle's trial has enough absences to pass the limit on routes.
  is_estimate: Bool = false,
}

pub type Loss = (PropertyId, Fraction)

// The findings so far, by who is absent.
pub type Found = Map<List<PersonId>, List<Finding>>

// What each gap loses, in the circumstance that's being tried.
pub type Losses = Map<Gap, List<Loss>>

// Adds what this division of a property leaves to nobody, unless `found` already has that loss with
// everyone present, or under one of these absences.
pub fn add_new_losses(
  plan: Plan,
  found: Found,
  edit losses: Losses,
  absent: [PersonId],
  id: PropertyId,
  division: Shares<Fate>,
) {
  proved require Int(id) < plan.properties.size
  proved require identical(outcome.division_of(plan, absent, id), some(division))
  proved require is_filed(found) and all_happen(plan, absent, losses)
  claim all_happen(plan, absent, losses) and keeps_losses(losses, old losses)
  claim every fate in division.holders() {
    is_met(found, losses, absent, id, fate, division.share(fate))
  }

  for fate, units in division.units {
    invariant all_happen(plan, absent, losses) and keeps_losses(losses, old losses)
    invariant every done in division.holders() {
      _rest.has(done) or is_met(found, losses, absent, id, done, division.share(done))
    }

    :gap(met) = fate else continue
    gap = if met.lines.is_empty() { Gap { ..met, lines: plan.properties[id].lines() } } else { met }

    loss = (id, Fraction(units, division.whole))
    prove division.holders().has(fate) and loss.1.value() == division.share(fate)
    prove happens(plan, absent, gap, loss)
    spec before = losses
    if not is_known(found, absent, gap, loss) { add_loss(edit losses, gap, loss) }
    proof one_more_loss(plan, absent, found, before, losses, met, gap, loss)
  }
}

fn add_loss(edit losses: Losses, gap: Gap, loss: Loss) {
  claim is_with_loss(losses, old losses, gap, loss)

  losses.get_or_insert(gap, []).push(loss)
}

// Returns true if the same loss was found with everyone present, or with just one of these people
// absent. Larger sets aren't tried, so a circle's trial has to pick out its own gaps.
fn is_known(found: Found, absent: [PersonId], gap: Gap, loss: Loss) -> Bool {
  proved require is_filed(found)
  claim if result { is_covered(found, absent, gap, loss.0, loss.1.value()) }

  has_loss(found, [], gap, loss) or absent.any(person => has_loss(found, [person], gap, loss))
}

fn has_loss(found: Found, absent: [PersonId], gap: Gap, loss: Loss) -> Bool {
  proved require is_filed(found)
  claim if result {
    any finding: Finding {
      holds(found, finding)
        and finding.absent == absent
        and finding.gap == gap
        and finding.losses.has(loss)
    }
  }

  findings = found.get(absent) else return false
  findings.any(finding => finding.gap == gap and finding.losses.has(loss))
}
