// Puts shares, gaps and remarks into words.
import ./findings { Finding }
import ./fraction { Fraction }
import ./outcome { Cause }
import ./plan { Line, PersonId, Plan, Pot, Remark }
import ./totals { Total }

// Returns "A", "A and B" or "A, B and C".
pub fn listed(items: [Text]) -> Text {
  last = items.last() else return ""
  if items.size == 1 { last } else { "{items[..items.size - 1].join(", ")} and {last}" }
}

// People count lines from 1.
pub fn lines(numbers: [Line]) -> Text {
  if numbers.is_empty() { return "no line" }
  "{if numbers.size == 1 { "line" } else { "lines" }} {listed(numbers.map(line => "{line + 1}"))}"
}

pub fn people(plan: Plan, ids: [PersonId]) -> Text { listed(ids.map(id => plan.people[id].text)) }

// Returns "Ann is absent" or "Ann and Bob are absent".
pub fn absence(plan: Plan, absent: [PersonId]) -> Text {
  "{people(plan, absent)} {if absent.size == 1 { "is" } else { "are" }} absent"
}

pub fn pot_name(plan: Plan, pot: Pot) -> Text {
  match pot {
    :property(id) => plan.properties[id].name.text
    :remainder => "the remainder"
  }
}

// Returns a text such as "car; 1/2 each of savings ($500) and boat".
pub fn portions(plan: Plan, held: [(Pot, Fraction)]) -> Text {
  held
    .group_by(((_, fraction)) => fraction)
    .map((fraction, group) => {
      things = listed(group.map(((pot, _)) => with_worth(plan, pot, fraction)))
      if fraction.is_one() {
        things
      } else {
        "{fraction} {if group.size == 1 { "of" } else { "each of" }} {things}"
      }
    })
    .join("; ")
}

fn with_worth(plan: Plan, pot: Pot, fraction: Fraction) -> Text {
  worth = plan.worth_of(pot, fraction) else return pot_name(plan, pot)
  "{pot_name(plan, pot)} ({worth})"
}

// Returns a text such as "Total $500 + unvalued: car; 1/2 of savings ($500)". There's no total if
// none of the things has a worth.
pub fn portions_with_total(plan: Plan, held: [(Pot, Fraction)]) -> Text {
  total = Total(plan, held)
  if total.sums.is_empty() { return portions(plan, held) }
  figures = total.sums.map(sum => sum.without_cents()).join(" + ")
  "Total {figures}{if total.has_unvalued { " + unvalued" } else { "" }}: {portions(plan, held)}"
}

pub fn finding(plan: Plan, found: Finding) -> Text {
  headline = match found.gap.cause {
    :promised_twice(_) | :passed_on_twice(_) => "Promised twice"
    :not_given | :no_substitute(_) | :no_others | :circle => "Left to nobody"
  }

  condition = if found.absent.is_empty() { "" } else { " if {absence(plan, found.absent)}" }
  lost = portions(plan, found.losses.map(((id, fraction)) => (Pot.property(id), fraction)))
  caveat = if found.is_estimate { " This size is an estimate." } else { "" }
  "{headline}{condition}: {lost}.{caveat} {reason(plan, found.gap.cause)}"
}

pub fn reason(plan: Plan, cause: Cause) -> Text {
  match cause {
    :not_given => "No gift of the remainder covers it."
    :promised_twice(pot) =>
      "The gifts of {pot_name(plan, pot)} come to {plan.total_given(pot)} times the whole."
    :no_substitute(id) => "{plan.people[id].text} has no substitute for it."
    :no_others => "None of the others is there to take it."
    :passed_on_twice(id) => "The substitutes for {plan.people[id].text} overlap."
    :circle => "The substitutes go in a circle."
  }
}

pub fn remark(plan: Plan, said: Remark) -> Text {
  detail: Text = match said {
    :unreadable(problem) => problem.hint
    :unknown_worth(thing, currency) => asking_worth(thing, currency)
    :other_currency(thing, currency) =>
      "Use {currency}, as the worth of {thing} does. Money isn't converted."
    :zero_worth(thing, currency) =>
      "{asking_worth(thing, currency)} Put that in place of the {currency}0."
    :second_worth(thing) => "The worth of {thing} is given more than once."
    :unknown_thing(thing) => "You don't list or give \"{thing}\". Check the spelling."
    :second_last_resort => "There's more than one last resort. Keep just one."
    :not_listed(thing) => "\"{thing}\" isn't among the things you own. Check the spelling."
    :has_no_share(id, none) => "Nothing is left to {plan.people[id].text}. Check the spelling."
    :has_no_share(id, some(pot)) =>
      "No gift of {pot_name(plan, pot)} reaches {plan.people[id].text}."
    :only_last_resort(id) =>
      "No such gift reaches {plan.people[id].text}, and a last resort's substitutes aren't used."
    :has_no_gift(pot) => "No gift of {pot_name(plan, pot)} reaches anyone."
    :nothing_left(none) => "The other gifts leave nothing for this."
    :nothing_left(some(pot)) => "The other gifts leave nothing of {pot_name(plan, pot)}."
  }

  if said.is_refusal() { "Not counted. {detail}" } else { detail }
}

fn asking_worth(thing: Str, currency: Char) -> Text {
  "First say what it's worth, as in \"I have {currency}900 in {thing}\"."
}
