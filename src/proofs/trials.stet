part of trials

// Why a trial makes nothing up, and why a circle is listed by the end of it.

pub spec fn is_fair(plan: Plan, trial: Trial) -> Bool {
  outcome.divide_remainder(plan, trial.circle.absent) returns _
    and identical(trial.remainder, outcome.divide_remainder(plan, trial.circle.absent))
    and outcome.is_remainder(plan, trial.circle.absent, trial.remainder)
    and all_happen(plan, trial.circle.absent, trial.losses)
}

pub spec fn lists_circle(found: Found, absent: [PersonId]) -> Bool {
  any finding: Finding {
    holds(found, finding)
      and finding.gap.cause is :circle
      and every person in finding.absent { absent.has(person) }
  }
}

// A circle has shown up, or will in a property that's still to be divided.
pub spec fn is_on_track(plan: Plan, found: Found, trial: Trial) -> Bool {
  lists_circle(found, trial.circle.absent)
    or (any gap, _ in trial.losses { gap.cause is :circle })
    or any id: PropertyId {
      trial.divided <= Int(id) < plan.properties.size
        and due.reaches_circle(plan, trial.circle.absent, id)
    }
}

proof fn trial_goes_on(
  plan: Plan,
  found: Found,
  earlier: Trial,
  trial: Trial,
  id: PropertyId,
  division: Shares<Fate>,
) {
  spec absent = trial.circle.absent

  require is_on_track(plan, found, earlier), identical(trial.circle, earlier.circle)
  require Int(id) == earlier.divided, trial.divided == earlier.divided + 1
  require every _, lost in earlier.losses { lost.size > 0 }
  require keeps_losses(trial.losses, earlier.losses)
  require if due.reaches_circle(plan, absent, id) { outcome.has_circle(division) }
  require every fate in division.holders() {
    is_met(found, trial.losses, absent, id, fate, division.share(fate))
  }

  claim is_on_track(plan, found, trial)

  prove every gap, lost in earlier.losses { trial.losses.has(gap) } by {
    prove has(trial.losses, gap, lost[0])
  }

  prove every fate in division.holders() {
    if fate is :gap(gap) and gap.cause is :circle { is_on_track(plan, found, trial) }
  } by {
    unfold is_met(found, trial.losses, absent, id, fate, division.share(fate))
  }
}
