// Works out what's lost to a circle that takes more than two absences.
import ./circles { Circle }
import ./due
import ./findings {
  Finding, Found, Loss, Losses, add_new_losses, all_happen, has, holds, is_filed, is_met, is_true,
  keeps_losses,
}
import ./outcome { Fate, Gap }
import ./plan { PersonId, Plan, PropertyId }
import ./routes
import ./shares { Shares }

part proofs/trials

// With many people absent the shares are slow to work out, so it's done a property at a time.
pub type Trial {
  pub readonly circle: Circle,
  remainder: Shares<Fate>,
  divided: Size = 0,
  losses: Losses = Map(),
  estimated: Set<PropertyId> = Set(),
}

pub fn Trial.new(plan: Plan, take circle: Circle) -> Trial {
  claim is_fair(plan, result) and identical(result.circle, circle) and result.divided == 0

  Trial { remainder: outcome.divide_remainder(plan, circle.absent), circle }
}

pub fn Trial.is_done(self, plan: Plan) -> Bool { @divided >= plan.properties.size }

// Divides one more property. `found` is what the survey has found so far.
pub fn Trial.divide_next(edit self, plan: Plan, found: Found) {
  proved require is_filed(found) and is_fair(plan, self) and is_on_track(plan, found, self)
  claim is_fair(plan, self) and is_on_track(plan, found, self) and identical(@circle, old @circle)

  id = PropertyId.at(plan.properties, @divided)
  division = outcome.divide_property(plan, @circle.absent, id, @remainder)
  spec before = self
  add_new_losses(plan, found, edit @losses, @circle.absent, id, division)
  if division.is_estimate { @estimated.add(id) }
  @divided += 1
  proof trial_goes_on(plan, found, before, self, id, division)
}

// Returns the circle's own gaps, once the trial is done.
pub fn Trial.findings(self, plan: Plan) -> List<Finding> {
  proved require is_fair(plan, self)
  claim every finding in result {
    is_true(plan, finding) and finding.absent == @circle.absent and finding.gap.cause is :circle
  }

  claim if (any gap, _ in @losses { gap.cause is :circle }) { result.size > 0 }

  own_gaps(plan, @circle, @losses).map(gap => {
    losses = @losses[gap]
    is_estimate = losses.any(loss => @estimated.has(loss.0))
    Finding { absent: @circle.absent, gap, losses, is_estimate }
  })
}

// A circle's absences may also set off other circles, which don't need them all. Its own gaps are
// picked out by two counts. trials.tests has both of these examples in full.
//
// The first is how many of the circle's sentences a gap has. Say that a share goes round Ann, Bob,
// Cy and Di, and that Di passes hers to Bob as well as to Ann. A gift to Bob then also goes round
// without Ann, but that gap lacks Ann's sentence.
//
// That's a tie if one sentence makes two circles. "If Ann and Bob both die first, their shares go
// to Ann and Bob" makes one for each of them. Say that a gift reaches Bob directly, but Ann only if
// Cy is absent too. In her trial both gaps have that sentence, but only hers supposes Cy's absence.
// So the second count is how many of the absences a gap's sentences suppose.
fn own_gaps(plan: Plan, circle: Circle, losses: Losses) -> List<Gap> {
  claim every gap in result { gap.cause is :circle and losses.has(gap) }
  claim if (any gap, _ in losses { gap.cause is :circle }) { result.size > 0 }

  // There are none only if the circle's losses are all listed already, under fewer absences.
  closest = with_most(losses.keys().filter(gap => gap.cause is :circle), gap => {
    lines = Set.of(gap.lines)
    circle.lines.count(line => lines.has(line))
  })

  with_most(closest, gap => count_supposed(plan, circle.absent, gap, losses[gap]))
}

fn with_most(gaps: [Gap], count: fn(Gap) -> Int) -> List<Gap> {
  claim every gap in result { gaps.has(gap) }
  claim if gaps.size > 0 { result.size > 0 }

  if gaps.size <= 1 { return copy gaps }
  by_count = gaps.group_by(count)
  by_count[by_count.keys().max() else panic("there are some gaps")]
}

// Returns how many of these absences the gap's sentences suppose. One about "anyone" doesn't say
// whose, so the gap is tried without each of those that aren't named.
fn count_supposed(plan: Plan, absent: [PersonId], gap: Gap, lost: [Loss]) -> Int {
  lines = Set.of(gap.lines)
  substitutes = plan.substitutes.filter(substitute => lines.has(substitute.line))
  named = Set.of(substitutes.flat_map(substitute => substitute.absent))
  if not substitutes.any(substitute => substitute.is_for_anyone()) { return named.size }

  absent.count(
    person => named.has(person) or lost.any(((id, size)) => {
      fewer = absent.filter(other => other != person)
      division = outcome.divide_property(plan, fewer, id, outcome.divide_remainder(plan, fewer))
      not division.fractions()
        .any(((fate, share)) => fate is :gap(found) and found == gap and share == size)
    })
  )
}
