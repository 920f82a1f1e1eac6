part of findings

// Why each loss is true, and is either added or known already.

// Each finding is kept under its own absences.
pub spec fn is_filed(found: Found) -> Bool {
  every absent, listed in found {
    every finding in listed { finding.absent == absent }
  }
}

pub spec fn holds(found: Found, finding: Finding) -> Bool {
  found.get(finding.absent) is some(findings) and findings.has(finding)
}

spec fn is_covered(
  found: Found,
  absent: [PersonId],
  gap: Gap,
  id: PropertyId,
  size: Ratio,
) -> Bool {
  any finding: Finding {
    holds(found, finding) and finding.gap == gap and reports(finding, absent, gap, id, size)
  }
}

pub spec fn is_found(
  found: Found,
  absent: [PersonId],
  id: PropertyId,
  fate: Fate,
  size: Ratio,
) -> Bool {
  if fate is :gap(gap) {
    any finding: Finding {
      holds(found, finding) and reports(finding, absent, gap, id, size)
    }
  }
}

pub spec fn all_happen(plan: Plan, absent: [PersonId], losses: Losses) -> Bool {
  every gap, lost in losses {
    lost.size > 0 and every loss in lost { happens(plan, absent, gap, loss) }
  }
}

pub spec fn has(losses: Losses, gap: Gap, loss: Loss) -> Bool {
  losses.get(gap) is some(lost) and lost.has(loss)
}

pub spec fn keeps_losses(losses: Losses, earlier: Losses) -> Bool {
  every gap, lost in earlier {
    every loss in lost { has(losses, gap, loss) }
  }
}

spec fn is_with_loss(losses: Losses, earlier: Losses, gap: Gap, loss: Loss) -> Bool {
  losses.get(gap) == some((earlier.get(gap) else []) + [loss])
    and every other: Gap { other == gap or losses.get(other) == earlier.get(other) }
}

spec fn is_among(losses: Losses, id: PropertyId, found: Gap, size: Ratio) -> Bool {
  any gap, lost in losses {
    is_listed_as(found, gap) and any loss in lost { loss.0 == id and loss.1.value() == size }
  }
}

// If the fate is a gap, it was found before, or it's among these losses.
pub spec fn is_met(
  found: Found,
  losses: Losses,
  absent: [PersonId],
  id: PropertyId,
  fate: Fate,
  size: Ratio,
) -> Bool {
  opaque
  is_found(found, absent, id, fate, size) or fate is :gap(gap) and is_among(losses, id, gap, size)
}

pub proof fn stays_met(found: Found, earlier: Losses, losses: Losses, absent: [PersonId]) {
  require keeps_losses(losses, earlier)
  claim every id: PropertyId {
    every fate: Fate {
      every size: Ratio {
        if is_met(found, earlier, absent, id, fate, size) {
          is_met(found, losses, absent, id, fate, size)
        }
      }
    }
  }
}

proof fn one_more_loss(
  plan: Plan,
  absent: [PersonId],
  found: Found,
  earlier: Losses,
  losses: Losses,
  met: Gap,
  gap: Gap,
  loss: Loss,
) {
  require all_happen(plan, absent, earlier),
    happens(plan, absent, gap, loss),
    is_listed_as(met, gap)
  require is_with_loss(losses, earlier, gap, loss)
    or identical(losses, earlier) and is_covered(found, absent, gap, loss.0, loss.1.value())
  claim all_happen(plan, absent, losses), keeps_losses(losses, earlier)
  claim is_met(found, losses, absent, loss.0, :gap(met), loss.1.value())
  claim every fate: Fate {
    every size: Ratio {
      if is_met(found, earlier, absent, loss.0, fate, size) {
        is_met(found, losses, absent, loss.0, fate, size)
      }
    }
  }

  unfold is_met(found, losses, absent, loss.0, :gap(met), loss.1.value())
  stays_met(found, earlier, losses, absent)
}
