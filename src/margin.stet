// The notes that stand beside each sentence: who gets what by it, and what's wrong with it.
import extra/tui { Style }
import ./findings { Finding }
import ./fraction { Fraction }
import ./outcome { Fate }
import ./plan { Line, PersonId, Plan, Pot, Substitute }
import ./wording

// The marks tell notes apart where there's no color.
pub table Tone | mark: Str | style: Style {
  refusal      | "?"       | Style { color: :magenta }
  warning      | "?"       | Style { color: :magenta }
  share        | "→"       | Style { color: :green }
  loss         | "✗"       | Style { color: :red, bold: true }
  reading      | "·"       | Style { dim: true }
  gap          | "!"       | Style { color: :yellow }
}

pub data Note { tone: Tone, text: Text }

pub type Margin {
  notes: Map<Line, List<Note>> = Map(),
  // This is about the shares beside the gifts.
  pub readonly has_estimates: Bool = false,
}

// More than this many gaps would crowd out the text, so the others are only counted here.
const gaps_per_line = 3

pub fn Margin.empty() -> Margin { Margin {} }

pub fn Margin.new(plan: Plan, absent: [PersonId], findings: [Finding], last_line: Line) -> Margin {
  var margin = Margin {}
  for (line, remark) in plan.remarks {
    margin.add(
      line,
      if remark.is_refusal() { :refusal } else { :warning },
      wording.remark(plan, remark),
    )
  }

  margin.add_possessions(plan)
  margin.add_shares(plan, absent)
  for substitute in plan.substitutes {
    margin.add(substitute.line, :reading, reading(plan, substitute))
  }

  if plan.last_resort is some(last) {
    margin.add(last.line, :reading, "{wording.people(plan, last.people)} as a last resort")
  }

  margin.add_findings(plan, findings, last_line)
  margin
}

pub fn Margin.beside(self, line: Line) -> [Note] { @notes.get(line) else [] }

// Returns the lines that have a note of this tone, in order.
pub fn Margin.lines_with(self, tone: Tone) -> List<Line> {
  @notes.keys().filter(line => @beside(line).any(note => note.tone == tone)).sorted()
}

fn Margin.add(edit self, line: Line, tone: Tone, take text: Text) {
  @notes.get_or_insert(line, []).push(Note { tone, text })
}

fn Margin.add_possessions(edit self, plan: Plan) {
  for listed_at, properties in plan.properties.group_by(property => property.listed_at) {
    line = listed_at else continue
    @add(line, :reading, properties.map(property => property.name.text).join("; "))
  }
}

fn Margin.add_shares(edit self, plan: Plan, absent: [PersonId]) {
  var by_line = Map<Line, Map<Fate, Map<Pot, Fraction>>>()
  for divided in outcome.divide_gifts(plan, absent) {
    if divided.shares.is_estimate and not divided.gift.fraction.is_zero() { @has_estimates = true }
    for (fate, fraction) in divided.shares.fractions() {
      edit held = by_line.get_or_insert(divided.gift.line, Map()).get_or_insert(fate, Map())
      held[divided.pot] =
        fraction.mul(divided.gift.fraction).add(held.get(divided.pot) else Fraction.of(0))
    }
  }

  for line, by_fate in by_line { @add_fates(plan, line, by_fate) }
}

// People who get the same are put in one note.
fn Margin.add_fates(edit self, plan: Plan, line: Line, by_fate: Map<Fate, Map<Pot, Fraction>>) {
  var receivers = Map<Text, List<PersonId>>(), losses = List<Text>()
  for fate, held in by_fate {
    portions =
      held.map((pot, fraction) => (pot, fraction)).filter(portion => not portion.1.is_zero())
    if portions.is_empty() { continue }
    what = wording.portions(plan, portions)
    match fate {
      :person(id) => receivers.get_or_insert(what, []).push(id)
      :gap(gap) => losses.push("Nobody: {what}. {wording.reason(plan, gap.cause)}")
    }
  }

  for what, ids in receivers {
    @add(
      line,
      :share,
      "{wording.people(plan, ids)}{if ids.size > 1 { ", each" } else { "" }}: {what}",
    )
  }

  for loss in losses { @add(line, :loss, loss) }
}

fn reading(plan: Plan, substitute: Substitute) -> Text {
  heirs: List<Text> = substitute.heirs.map(heir => match heir {
    :person(id) => plan.people[id].text
    :remainder => "the remainder"
    :others => "the others"
  })

  replaced: Text = if substitute.is_for_anyone() {
    "anyone"
  } else {
    wording.people(plan, substitute.absent)
  }

  "{wording.listed(heirs)} in place of {replaced}"
}

// A gap that no sentence is responsible for goes where the missing sentence would: at the end.
fn Margin.add_findings(edit self, plan: Plan, findings: [Finding], last_line: Line) {
  var counts = Map<Line, Int>()
  for finding in findings {
    for line in if finding.gap.lines.is_empty() { [last_line] } else { finding.gap.lines } {
      counts.increment(line)
      if counts[line] <= gaps_per_line { @add(line, :gap, wording.finding(plan, finding)) }
    }
  }

  for line, count in counts {
    if count > gaps_per_line {
      @add(line, :gap, "And {count - gaps_per_line} more, under Gaps.")
    }
  }
}
