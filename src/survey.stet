// Tries everyone present, each single absence and each pair, and then each circle that takes more
// absences, and collects the gaps.
import ./circles { Circle, Search }
import ./due
import ./fraction { Fraction }
import ./outcome { Fate, Gap }
import ./plan { PersonId, Plan, PropertyId }
import ./ratio { Ratio }
import ./routes
import ./shares { Shares }

part proofs/survey

// What goes to nobody, for one reason, when these people are absent.
pub data Finding {
  absent: List<PersonId>,
  gap: Gap,
  losses: List<Loss>,
  // Only a circle's trial has enough absences to pass the limit on routes.
  is_estimate: Bool = false,
}

pub type Loss = (PropertyId, Fraction)

// Marking these people absent shows this gap, and it takes exactly this much of the property.
pub spec fn happens(plan: Plan, absent: [PersonId], gap: Gap, loss: Loss) -> Bool {
  Int(loss.0) < plan.properties.size
    and outcome.division_of(plan, absent, loss.0) is some(division)
    and any fate in division.holders() {
      fate is :gap(found) and is_listed_as(found, gap) and loss.1.value() == division.share(fate)
    }
}

// A gap that no sentence causes is listed with the property's own lines.
pub spec fn is_listed_as(found: Gap, listed: Gap) -> Bool {
  listed.cause == found.cause and (found.lines.size == 0 or listed.lines == found.lines)
}

pub spec fn is_true(plan: Plan, finding: Finding) -> Bool {
  finding.losses.size > 0
    and every loss in finding.losses { happens(plan, finding.absent, finding.gap, loss) }
}

pub spec fn is_complete(plan: Plan, findings: [Finding]) -> Bool {
  every absent: List<PersonId> {
    if is_to_be_tried(plan, absent) { are_reported(plan, absent, findings) }
  }
}

// Each gap that these absences leave is among the findings, in full, under them or some of them.
pub spec fn are_reported(plan: Plan, absent: [PersonId], findings: [Finding]) -> Bool {
  every id: PropertyId {
    if Int(id) < plan.properties.size {
      outcome.division_of(plan, absent, id) is some(division) and every fate in division.holders() {
        if fate is :gap(found) {
          any finding in findings { reports(finding, absent, found, id, division.share(fate)) }
        }
      }
    }
  }
}

pub spec fn reports(
  finding: Finding,
  absent: [PersonId],
  found: Gap,
  id: PropertyId,
  size: Ratio,
) -> Bool {
  (every person in finding.absent { absent.has(person) })
    and is_listed_as(found, finding.gap)
    and any loss in finding.losses { loss.0 == id and loss.1.value() == size }
}

// Nobody is absent, or one or two of the plan's people are, in the order that it has them.
pub spec fn is_to_be_tried(plan: Plan, absent: [PersonId]) -> Bool {
  absent.size <= 2
    and (every person in absent { Int(person) < plan.people.size })
    and if absent.size == 2 { absent[0] < absent[1] }
}

// A survey is done in batches, so that a long one doesn't hold up typing.
pub type Survey {
  pub readonly plan: Frozen<Plan>,
  pub readonly circumstances: Frozen<List<List<PersonId>>>,
  pub readonly tried: Size = 0,
  // This starts once the circumstances have all been tried.
  search: Search? = none,
  trial: Trial? = none,
  // A loss is kept only under the fewest absences that cause it.
  found: Found = Map(),
}
  // The circumstances are everyone present, each single absence and each pair.
  claim has_every_circumstance(@plan.value, @circumstances.value)
  // No circumstance is skipped, and none of its losses is left out.
  claim @tried <= @circumstances.size and (@search is none or @tried == @circumstances.size)
  claim are_covered(@plan.value, @circumstances.value[..@tried], @found)
  // No finding is made up.
  claim are_true(@plan.value, @found)
  claim if @trial is some(trial) {
    is_fair(@plan.value, trial) and is_on_track(@plan.value, @found, trial)
  }
  claim if @search is some(search) { identical(search.routes.plan, @plan.value) }
  claim every method {
    identical(@plan, old @plan) and identical(@circumstances, old @circumstances)
  }

type Found = Map<List<PersonId>, List<Finding>>

type Losses = Map<Gap, List<Loss>>

// What a circle loses. With many people absent that's slow to work out, so it's done a property at
// a time.
data Trial {
  circle: Circle,
  remainder: Shares<Fate>,
  divided: Size = 0,
  losses: Losses = Map(),
  estimated: Set<PropertyId> = Set(),
}

// Roughly how many moves of a share are looked at for circles in one batch.
const moves_per_batch = 5_000

pub fn Survey.new(take plan: Plan) -> Survey {
  claim identical(result.plan.value, plan) and not result.is_done()

  people = plan.person_ids()
  all = circumstances(people)
  proof circumstances_are_all_there(plan, people, all)
  Survey { circumstances: Frozen.of(all), plan: Frozen.of(plan) }
}

// Each circumstance comes after those that have only some of its absences.
fn circumstances(people: [PersonId]) -> List<List<PersonId>> {
  claim result.has([])
  claim every person in people { result.has([person]) }
  claim every second in 0..people.size {
    every first in 0..second { result.has([people[first], people[second]]) }
  }

  var all: List<List<PersonId>> = [[]]
  for person in people { all.push([person]) }
  for second in 0..people.size {
    for first in 0..second { all.push([people[first], people[second]]) }
  }

  all
}

pub fn Survey.is_done(self) -> Bool {
  @search is some(search) and search.is_done() and @trial is none
}

// Returns true if there were too many routes to be sure that every circle was found.
pub fn Survey.is_partial(self) -> Bool { @search is some(search) and search.is_partial }

// Returns the findings so far, with the fewest absences first.
pub fn Survey.findings(self) -> List<Finding> {
  // No gap is listed that doesn't happen under the absences that it names.
  claim every finding in result { is_true(@plan.value, finding) }

  // Whatever one or two absences would leave to nobody, or promise twice, is listed.
  claim if @is_done() { is_complete(@plan.value, result) }

  all = @found.values().flat_map(findings => findings).sorted_by(finding => finding.absent.size)
  proof findings_are_listed(self, all)
  all
}

// Tries up to `count` more circumstances. If none are left, it goes on to look for circles.
pub fn Survey.advance(edit self, count: Size) {
  claim @tried == min(old @tried + count, @circumstances.size)

  for _ in 0..count {
    if @tried == @circumstances.size { break }
    @try_next()
  }

  if @tried == @circumstances.size { @look_for_circles() }
}

fn Survey.try_next(edit self) {
  require @tried < @circumstances.size
  claim @tried == old @tried + 1

  absent = copy @circumstances[@tried]
  var losses: Losses = Map()
  for at, division in outcome.divide(@plan, absent) {
    // Each gap in the properties so far is among these losses, or was found under fewer absences.
    invariant every id: PropertyId {
      if Int(id) < at { are_met(@plan.value, @found, losses, absent, id) }
    }

    spec before = losses
    @add_new_losses(edit losses, absent, PropertyId.at(@plan.properties, at), division)
    proof still_met(@plan.value, @found, before, losses, absent)
  }

  spec earlier = @found
  for gap, lost in losses {
    // Each gap so far is recorded, with all of its losses.
    invariant every done, all in losses {
      _rest.has(done) or holds(@found, Finding { absent, gap: done, losses: all })
    }

    @record(Finding { absent, gap, losses: lost })
  }

  proof one_more_covered(@plan.value, @circumstances.value, @tried, earlier, losses, @found)
  @tried += 1
}

fn Survey.look_for_circles(edit self) {
  require @tried == @circumstances.size
  claim @tried == old @tried

  var search = @search.take() else Search(@plan), moves = 0
  while moves < moves_per_batch {
    if @trial.take() is some(trial) {
      moves += trial.circle.absent.size * @plan.people.size
      @continue_trial(trial)
    } else if search.is_done() {
      break
    } else if search.step(edit moves) is some(circle) and circle.absent.size > 2 {
      moves += circle.absent.size * @plan.people.size
      @trial = Trial { remainder: outcome.divide_remainder(@plan, circle.absent), circle }
    }
  }

  @search = search
}

fn Survey.continue_trial(edit self, take trial: Trial) {
  proved require @trial is none
  proved require is_fair(@plan.value, trial) and is_on_track(@plan.value, @found, trial)

  // The search and the shares agree: by the end of its trial, a circle is listed.
  claim if @trial is none { lists_circle(@found, trial.circle.absent) }

  absent = trial.circle.absent
  id = PropertyId.at(@plan.properties, trial.divided)
  division = outcome.divide_property(@plan, absent, id, trial.remainder)
  spec before = trial
  @add_new_losses(edit trial.losses, absent, id, division)
  if division.is_estimate { trial.estimated.add(id) }
  trial.divided += 1
  proof trial_goes_on(@plan.value, @found, before, trial, id, division)
  if trial.divided < @plan.properties.size {
    @trial = trial
    return
  }

  spec earlier = @found
  gaps = own_gaps(@plan, trial.circle, trial.losses)
  for _at, gap in gaps {
    invariant @trial is none and keeps_all(@found, earlier)
    invariant _at == 0 or lists_circle(@found, absent)

    losses = trial.losses[gap]
    is_estimate = losses.any(loss => trial.estimated.has(loss.0))
    @record(Finding { absent, gap, losses, is_estimate })
  }
}

fn Survey.record(edit self, take finding: Finding) {
  proved require is_true(@plan.value, finding)
  claim holds(@found, finding) and keeps_all(@found, old @found)
  claim identical(self, Survey { ..old self, found: @found })

  spec before = @found
  @found.get_or_insert(finding.absent, []).push_unique(finding)
  proof still_covered(@plan.value, @circumstances.value[..@tried], before, @found)
  proof if @trial is some(trial) { still_on_track(@plan.value, before, @found, trial) }
}

// A circle's absences may also set off other circles, which don't need them all. Its own gaps are
// those with the most of its sentences, and then those whose sentences suppose the most absences.
fn own_gaps(plan: Plan, circle: Circle, losses: Losses) -> List<Gap> {
  claim every gap in result { gap.cause is :circle and losses.has(gap) }
  claim if (any gap, _ in losses { gap.cause is :circle }) { result.size > 0 }

  // There are none only if the circle's losses are all listed already, under fewer absences.
  closest = with_most(losses.keys().filter(gap => gap.cause is :circle), gap => {
    lines = Set.of(gap.lines)
    circle.lines.count(line => lines.has(line))
  })

  with_most(closest, gap => count_supposed(plan, circle.absent, gap, losses[gap]))
}

fn with_most(gaps: [Gap], count: fn(Gap) -> Int) -> List<Gap> {
  claim every gap in result { gaps.has(gap) }
  claim if gaps.size > 0 { result.size > 0 }

  if gaps.size <= 1 { return copy gaps }
  by_count = gaps.group_by(count)
  by_count[by_count.keys().max() else panic("there are some gaps")]
}

// Returns how many of these absences the gap's sentences suppose. One about "anyone" doesn't say
// whose, so the gap is tried without each of those that aren't named.
fn count_supposed(plan: Plan, absent: [PersonId], gap: Gap, lost: [Loss]) -> Int {
  lines = Set.of(gap.lines)
  substitutes = plan.substitutes.filter(substitute => lines.has(substitute.line))
  named = Set.of(substitutes.flat_map(substitute => substitute.absent))
  if not substitutes.any(substitute => substitute.is_for_anyone()) { return named.size }

  absent.count(
    person => named.has(person) or lost.any(((id, size)) => {
      fewer = absent.filter(other => other != person)
      division = outcome.divide_property(plan, fewer, id, outcome.divide_remainder(plan, fewer))
      not division.fractions()
        .any(((fate, share)) => fate is :gap(found) and found == gap and share == size)
    })
  )
}

fn Survey.add_new_losses(
  self,
  edit losses: Losses,
  absent: [PersonId],
  id: PropertyId,
  division: Shares<Fate>,
) {
  proved require Int(id) < @plan.properties.size
  proved require identical(outcome.division_of(@plan.value, absent, id), some(division))
  proved require all_happen(@plan.value, absent, losses)
  claim all_happen(@plan.value, absent, losses) and keeps_losses(losses, old losses)
  claim every fate in division.holders() {
    is_met(@found, losses, absent, id, fate, division.share(fate))
  }

  for fate, units in division.units {
    invariant all_happen(@plan.value, absent, losses) and keeps_losses(losses, old losses)
    invariant every done in division.holders() {
      _rest.has(done) or is_met(@found, losses, absent, id, done, division.share(done))
    }

    :gap(found) = fate else continue
    gap = if found.lines.is_empty() {
      Gap { ..found, lines: @plan.properties[id].lines() }
    } else {
      found
    }

    loss = (id, Fraction(units, division.whole))
    prove division.holders().has(fate) and loss.1.value() == division.share(fate)
    prove happens(@plan.value, absent, gap, loss)
    spec before = losses
    if not @is_known(absent, gap, loss) { add_loss(edit losses, gap, loss) }
    proof one_more_loss(@plan.value, absent, @found, before, losses, found, gap, loss)
  }
}

fn add_loss(edit losses: Losses, gap: Gap, loss: Loss) {
  claim is_with_loss(losses, old losses, gap, loss)

  losses.get_or_insert(gap, []).push(loss)
}

// Returns true if the same loss happens with fewer of these absences.
fn Survey.is_known(self, absent: [PersonId], gap: Gap, loss: Loss) -> Bool {
  claim if result { is_covered(@found, absent, gap, loss.0, loss.1.value()) }

  @has_loss([], gap, loss) or absent.any(person => @has_loss([person], gap, loss))
}

fn Survey.has_loss(self, absent: [PersonId], gap: Gap, loss: Loss) -> Bool {
  claim if result {
    any finding: Finding {
      holds(@found, finding)
        and finding.absent == absent
        and finding.gap == gap
        and finding.losses.has(loss)
    }
  }

  findings = @found.get(absent) else return false
  findings.any(finding => finding.gap == gap and finding.losses.has(loss))
}
