// Tries everyone present, each single absence and each pair, and then each circle that takes more
// absences, and collects the gaps.
import ./circles { Circle, Search }
import ./fraction { Fraction }
import ./outcome { Fate, Gap }
import ./plan { PersonId, Plan, PropertyId }
import ./shares { Shares }

// What goes to nobody, for one reason, when these people are absent.
pub data Finding { absent: List<PersonId>, gap: Gap, losses: List<(PropertyId, Fraction)> }

// A survey is done in batches, so that a long one doesn't hold up typing.
pub type Survey {
  pub readonly plan: Frozen<Plan>,
  pub readonly circumstances: Frozen<List<List<PersonId>>>,
  pub readonly tried: Size = 0,
  // This starts once the circumstances have all been tried.
  search: Search? = none,
  trial: Trial? = none,
  // A loss is kept only under the fewest absences that cause it.
  found: Map<List<PersonId>, List<Finding>> = Map(),
}

type Losses = Map<Gap, List<(PropertyId, Fraction)>>

// What a circle loses. With many people absent that's slow to work out, so it's done a property at
// a time.
data Trial { circle: Circle, remainder: Shares<Fate>, divided: Size = 0, losses: Losses = Map() }

// Roughly how many moves of a share are looked at for circles in one batch.
const moves_per_batch = 5_000

pub fn Survey.new(take plan: Plan) -> Survey {
  Survey { circumstances: Frozen.of(circumstances(plan.person_ids())), plan: Frozen.of(plan) }
}

// Each circumstance comes after those that have only some of its absences.
fn circumstances(people: [PersonId]) -> List<List<PersonId>> {
  claim result.has([])
  claim every person in people { result.has([person]) }
  claim every second in 0..people.size {
    every first in 0..second { result.has([people[first], people[second]]) }
  }

  var all: List<List<PersonId>> = [[]]
  for person in people { all.push([person]) }
  for second in 0..people.size {
    for first in 0..second { all.push([people[first], people[second]]) }
  }

  all
}

pub fn Survey.is_done(self) -> Bool {
  @search is some(search) and search.is_done() and @trial is none
}

// Returns true if there were too many routes to be sure that every circle was found.
pub fn Survey.is_partial(self) -> Bool { @search is some(search) and search.is_partial }

// Returns the findings so far, with the fewest absences first.
pub fn Survey.findings(self) -> List<Finding> {
  @found.values().flat_map(findings => findings).sorted_by(finding => finding.absent.size)
}

// Tries up to `count` more circumstances. If none are left, it goes on to look for circles.
pub fn Survey.advance(edit self, count: Size) {
  for _ in 0..count {
    absent = @circumstances.get(@tried) else break
    var losses: Losses = Map()
    for at, division in outcome.divide(@plan, absent) {
      @add_new_losses(edit losses, absent, PropertyId.at(@plan.properties, at), division)
    }

    if not losses.is_empty() {
      @found[absent] = losses.map((gap, lost) => Finding { absent, gap, losses: lost })
    }

    @tried += 1
  }

  if @tried == @circumstances.size { @look_for_circles() }
}

fn Survey.look_for_circles(edit self) {
  var search = @search.take() else Search(@plan), moves = 0
  while moves < moves_per_batch {
    if @trial.take() is some(trial) {
      moves += trial.circle.absent.size * @plan.people.size
      @continue_trial(trial)
    } else if search.is_done() {
      break
    } else if search.step(edit moves) is some(circle) and circle.absent.size > 2 {
      moves += circle.absent.size * @plan.people.size
      @trial = Trial { remainder: outcome.divide_remainder(@plan, circle.absent), circle }
    }
  }

  @search = search
}

fn Survey.continue_trial(edit self, take trial: Trial) {
  absent = trial.circle.absent
  id = PropertyId.at(@plan.properties, trial.divided)
  division = outcome.divide_property(@plan, absent, id, trial.remainder)
  @add_new_losses(edit trial.losses, absent, id, division)
  trial.divided += 1
  if trial.divided < @plan.properties.size {
    @trial = trial
    return
  }

  for gap in own_gaps(@plan, trial.circle, trial.losses.keys()) {
    @found.get_or_insert(absent, []).push_unique(Finding { absent, gap, losses: trial.losses[gap] })
  }
}

// A circle's absences may also set off other circles, which don't need them all. Its own gaps are
// those with the most of its sentences, and then those whose sentences suppose the most absences.
fn own_gaps(plan: Plan, circle: Circle, gaps: [Gap]) -> List<Gap> {
  by_fit = gaps.filter(gap => gap.cause is :circle).group_by(gap => {
    lines = Set.of(gap.lines)
    supposed = plan.substitutes
      .filter(substitute => lines.has(substitute.line))
      .flat_map(substitute => substitute.absent)
    (circle.lines.count(line => lines.has(line)), Set.of(supposed).size)
  })

  by_fit[by_fit.keys().max() else panic("the search finds only circles that happen")]
}

fn Survey.add_new_losses(
  self,
  edit losses: Losses,
  absent: [PersonId],
  id: PropertyId,
  division: Shares<Fate>,
) {
  for fate, units in division.units {
    :gap(found) = fate else continue
    gap = if found.lines.is_empty() {
      Gap { ..found, lines: @plan.properties[id].lines() }
    } else {
      found
    }

    loss = (id, Fraction(units, division.whole))
    if not @is_known(absent, gap, loss) { losses.get_or_insert(gap, []).push(loss) }
  }
}

// Returns true if the same loss happens with fewer of these absences.
fn Survey.is_known(self, absent: [PersonId], gap: Gap, loss: (PropertyId, Fraction)) -> Bool {
  @has_loss([], gap, loss) or absent.any(person => @has_loss([person], gap, loss))
}

fn Survey.has_loss(self, absent: [PersonId], gap: Gap, loss: (PropertyId, Fraction)) -> Bool {
  findings = @found.get(absent) else return false
  findings.any(finding => finding.gap == gap and finding.losses.has(loss))
}
