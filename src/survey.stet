// Tries everyone present, each single absence and each pair, and then each circle that takes more
// absences, and collects the gaps.
import ./circles { Search }
import ./findings {
  Finding, Found, Losses, add_new_losses, all_happen, holds, is_found, is_met, is_true,
  keeps_losses, reports, stays_met,
}
import ./outcome { Fate, Gap }
import ./plan { PersonId, Plan, PropertyId }
import ./ratio { Ratio }
import ./trials { Trial, is_fair, is_on_track, lists_circle }

part specs/survey, proofs/survey

// A survey is done in batches, so that a long one doesn't hold up typing.
pub type Survey {
  pub readonly plan: Frozen<Plan>,
  circumstances: Frozen<List<List<PersonId>>>,
  tried: Size = 0,
  // This starts once the circumstances have all been tried.
  search: Search? = none,
  trial: Trial? = none,
  // A loss is kept only under the fewest absences that cause it.
  found: Found = Map(),
}
  // The circumstances are everyone present, each single absence and each pair.
  claim has_every_circumstance(@plan.value, @circumstances.value)
  // No circumstance is skipped, and none of its losses is left out.
  claim @tried <= @circumstances.size and (@search is none or @tried == @circumstances.size)
  claim are_covered(@plan.value, @circumstances.value[..@tried], @found)
  // No finding is made up.
  claim are_true(@plan.value, @found)
  claim if @trial is some(trial) {
    is_fair(@plan.value, trial) and is_on_track(@plan.value, @found, trial)
  }
  claim if @search is some(search) { identical(search.routes.plan, @plan.value) }
  claim every method {
    identical(@plan, old @plan) and identical(@circumstances, old @circumstances)
  }

// Roughly how many links are looked at for circles in one batch, as `Search.step` counts them.
const effort_per_batch = 5_000

pub fn Survey.new(take plan: Plan) -> Survey {
  claim identical(result.plan.value, plan) and not result.is_done()

  people = plan.person_ids()
  all = circumstances(people)
  proof circumstances_are_all_there(plan, people, all)
  Survey { circumstances: Frozen.of(all), plan: Frozen.of(plan) }
}

// Each circumstance comes after those that have only some of its absences.
fn circumstances(people: [PersonId]) -> List<List<PersonId>> {
  claim result.has([])
  claim every person in people { result.has([person]) }
  claim every second in 0..people.size {
    every first in 0..second { result.has([people[first], people[second]]) }
  }

  var all: List<List<PersonId>> = [[]]
  for person in people { all.push([person]) }
  for second in 0..people.size {
    for first in 0..second { all.push([people[first], people[second]]) }
  }

  all
}

pub fn Survey.is_done(self) -> Bool {
  @search is some(search) and search.is_done() and @trial is none
}

pub type Stage = trying_absences(tried: Size, total: Size) | looking_for_circles | done

pub fn Survey.stage(self) -> Stage {
  if @tried < @circumstances.size { return :trying_absences(@tried, @circumstances.size) }
  if @is_done() { :done } else { :looking_for_circles }
}

// Returns true if there were too many routes to be sure that every circle was found.
pub fn Survey.is_partial(self) -> Bool { @search is some(search) and search.is_partial }

// Returns the findings so far, with the fewest absences first.
pub fn Survey.findings(self) -> List<Finding> {
  // No gap is listed that doesn't happen under the absences that it names.
  claim every finding in result { is_true(@plan.value, finding) }

  // Whatever one or two absences would leave to nobody, or promise twice, is listed.
  claim if @is_done() { is_complete(@plan.value, result) }

  all = @found.values().flat_map(listed => listed).sorted_by(finding => finding.absent.size)
  proof findings_are_listed(self, all)
  all
}

// Tries up to `count` more circumstances. If none are left, it goes on to look for circles.
pub fn Survey.advance(edit self, count: Size) {
  claim @tried == min(old @tried + count, @circumstances.size)

  for _ in 0..count {
    if @tried == @circumstances.size { break }
    @try_next()
  }

  if @tried == @circumstances.size { @look_for_circles() }
}

fn Survey.try_next(edit self) {
  require @tried < @circumstances.size
  claim @tried == old @tried + 1

  absent = copy @circumstances[@tried]
  var losses: Losses = Map()
  for at, division in outcome.divide(@plan, absent) {
    // Each gap in the properties so far is among these losses, or was found under fewer absences.
    invariant every id: PropertyId {
      if Int(id) < at { are_met(@plan.value, @found, losses, absent, id) }
    }

    spec before = losses
    add_new_losses(
      @plan,
      @found,
      edit losses,
      absent,
      PropertyId.at(@plan.properties, at),
      division,
    )
    proof still_met(@plan.value, @found, before, losses, absent)
  }

  spec earlier = @found
  for gap, lost in losses {
    // Each gap so far is recorded, with all of its losses.
    invariant every done, all in losses {
      _rest.has(done) or holds(@found, Finding { absent, gap: done, losses: all })
    }

    @record(Finding { absent, gap, losses: lost })
  }

  proof one_more_covered(@plan.value, @circumstances.value, @tried, earlier, losses, @found)
  @tried += 1
}

fn Survey.look_for_circles(edit self) {
  require @tried == @circumstances.size
  claim @tried == old @tried

  var search = @search.take() else Search(@plan), effort = 0
  while effort < effort_per_batch {
    if @trial.take() is some(trial) {
      effort += trial.circle.absent.size * @plan.people.size
      @continue_trial(trial)
    } else if search.is_done() {
      break
    } else if search.step(edit effort) is some(circle) and circle.absent.size > 2 {
      effort += circle.absent.size * @plan.people.size
      @trial = Trial(@plan, circle)
    }
  }

  @search = search
}

fn Survey.continue_trial(edit self, take trial: Trial) {
  proved require @trial is none
  proved require is_fair(@plan.value, trial) and is_on_track(@plan.value, @found, trial)

  // The search and the shares agree: by the end of its trial, a circle is listed.
  claim if @trial is none { lists_circle(@found, trial.circle.absent) }

  trial.divide_next(@plan, @found)
  if not trial.is_done(@plan) {
    @trial = trial
    return
  }

  for _at, finding in trial.findings(@plan) {
    invariant _at == 0 or lists_circle(@found, trial.circle.absent)

    @record(finding)
  }
}

fn Survey.record(edit self, take finding: Finding) {
  proved require is_true(@plan.value, finding)
  claim holds(@found, finding) and keeps_all(@found, old @found)
  claim identical(self, Survey { ..old self, found: @found })

  spec before = @found
  @found.get_or_insert(finding.absent, []).push_unique(finding)
  proof still_covered(@plan.value, @circumstances.value[..@tried], before, @found)
  proof if @trial is some(trial) { still_on_track(@plan.value, before, @found, trial) }
}
