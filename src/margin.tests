import ./helpers { findings_of, marked_by, to_oxfam }
import ./in_model
import ./model
import ./planner
import ./roster { Roster }

// Returns the notes beside the first line, with the people at these positions absent.
fn notes(lines: [Str], absent: [Int] = []) -> List<Text> {
  plan = planner.plan_of(lines.join("\n"))
  margin = Margin(plan, absent.map(at => plan.person_ids()[at]), findings_of(plan), lines.size - 1)
  margin.beside(0).map(note => "{note.tone.mark} {note.text}")
}

test "a gift shows each recipient's share, and what it's worth" {
  expect notes([
    "I leave my car and $100 from my cash to Ann, Bob and Cy.",
    "I have $300 in cash and my car.",
  ])[0] == "→ Ann, Bob and Cy, each: 1/9 of cash (about $33.33); 1/3 of car"
  expect notes(["I leave a tenth of my car and a tenth of my car to Ann."])[0]
    == "→ Ann: 1/5 of car"
  expect notes(["I leave half of everything to Ann.", "I own my car."])[0]
    == "→ Ann: 1/2 each of car and anything else"
}

test "an absent person's gift shows where it goes instead" {
  lines = ["I leave the rest to Ann.", "If Ann dies first, her share goes to Bob and Cy."]
  expect notes(lines, [0, 1]) == [
    "→ Cy: 1/2 of the remainder",
    "✗ Nobody: 1/2 of the remainder. Bob has no substitute for it.",
    "! Left to nobody if Ann and Bob are absent: 1/2 of anything else. Bob has no substitute for it.",
    "! Left to nobody if Ann and Cy are absent: 1/2 of anything else. Cy has no substitute for it.",
  ]
}

test "a double promise gives nobody a share" {
  expect notes(["I leave my car to Ann.", "I leave half of my car to Bob."])
    == ["! Promised twice: car. The gifts of car come to 3/2 times the whole."]
}

test "a substitute's sentence shows the gaps that it's part of" {
  expect notes(["If Ann dies first, her share goes to Ann.", "I leave everything to Ann."]) == [
    "· Ann in place of Ann",
    "! Left to nobody if Ann is absent: anything else. The substitutes go in a circle.",
  ]
}

test "a share that goes to the others says how that was read, and when there are none" {
  expect notes(["If Ann dies first, her share goes to the survivors.", "I leave my car to Ann."])
    == [
      "· the others in place of Ann",
      "! Left to nobody if Ann is absent: car. None of the others is there to take it.",
    ]
}

test "a sentence about anyone says how it was read, and is questioned if its thing has no gift" {
  owned = "I own my car and my boat.\nI leave my car to Ann."
  expect notes([
    each(
      "If anyone dies first, their share goes to Bob and Cy.",
      "If anyone dies first, their share of my car goes to Bob and Cy.",
    ),
    owned,
  ])[0] == "· Bob and Cy in place of anyone"
  expect notes(["If anyone dies first, their share of my boat goes to the others.", owned])
    == ["? No gift of boat reaches anyone.", "· the others in place of anyone"]
}

test "a last resort says how it was read, and a gift shows what reaches it" {
  gift = "I leave everything to Ann."
  expect notes([to_oxfam, gift]) == [
    "· Oxfam as a last resort",
    "! Left to nobody if Oxfam and Ann are absent: anything else. Ann has no substitute for it.",
  ]
  expect notes([gift, to_oxfam], [0])[0] == "→ Oxfam: anything else"
}

test "a second last resort, and a last resort's substitute, say why they do nothing" {
  expect notes([to_oxfam, to_oxfam])
    == ["? Not counted. There's more than one last resort. Keep just one."]
  expect notes(["If Oxfam is absent, its share goes to Al.", to_oxfam])[0]
    == "? No such gift reaches Oxfam, and a last resort's substitutes aren't used."
}

test "a gap that no sentence causes is at the end" {
  expect notes([""]) == ["! Left to nobody: anything else. No gift of the remainder covers it."]
  expect notes(["", ""]).is_empty()
}

test "gaps that don't fit are counted" {
  expect notes(["I leave everything to A, B, C, D and E."]).last() == "! And 2 more, under Gaps."
}

test "a sentence that does nothing says so" {
  expect notes(["I leave my car.", ""]) == [`? Not counted. Go on with "to" and a name.`]
  expect notes(["I leave the rest of my car to Bob.", "I leave my car to Ann."])
    == ["? The other gifts leave nothing for this."]
}

test "a list of property shows how it was read" {
  expect notes(["I own my photo and video archive."])[0] == "· photo; video archive"
}

// Reads how much of a pot there is in a text such as "car ($600); 1/2 each of boat and hat".
fn portion_of(pot: Str, portions: Str) -> Fraction {
  portion =
    portions.split_text("; ").first_where(part => part.contains(pot)) else return Fraction.of(0)
  (above, some(below)) = portion.cut(' ').0.cut('/') else return Fraction.of(1)
  Fraction.of(above.to_u64() else panic("a number"), below.to_u64() else panic("a number"))
}

// Returns a row of the list of people, without any total that it begins with.
fn after_total(row: Str) -> Str { row.cut_text(": ").1 else row }

// Adds up how much of a pot the notes give to a person, or to "Nobody".
fn noted(all: [Note], name: Str, pot: Str) -> Fraction {
  fraction.total(all.filter_map(note => {
    (who, some(what)) = note.text.cut_text(": ") else return none
    if note.tone is :share | :loss and who.contains(name) {
      // A loss goes on to its reason.
      portion_of(pot, what.cut_text(". ").0)
    } else {
      none
    }
  }))
}

// Adds up what's noted for a thing's own gifts, and for its part of the remainder.
fn total_noted(all: [Note], names: [Text], name: Str, thing: Str) -> Fraction {
  given = fraction.total(names.map(anyone => noted(all, anyone, thing)))
  left = given.complement() else panic("the margin gives more than the whole")
  noted(all, name, thing).add(left.mul(noted(all, name, "the remainder")))
}

fn compare_with_roster(wishes: model.Wishes, marks: u8) {
  plan = in_model.plan_of(wishes)
  absent = marked_by(plan, marks)
  margin = Margin(plan, absent, [], 0)
  roster = Roster(plan, absent)
  all = margin.notes.values().flat_map(beside => beside)
  people = in_model.names(plan, plan.person_ids())
  for thing in model.things {
    fates = wishes.fates(thing, in_model.names(plan, absent))
    is_void = fates.any((fate, _) => fate is :gap(why, _) and why == "{thing} promised twice")
    var shown = List<Fraction>()
    for at, name in people {
      gets = portion_of(thing, after_total(roster.entries[at].gets))
      expect in_model.amount(gets) == (fates.get(:person(name)) else 0)
      expect gets
        == if is_void {
          noted(all, name, thing)
        } else {
          total_noted(all, people + ["Nobody"], name, thing)
        }

      shown.push(gets)
    }

    lost = portion_of(thing, after_total(roster.unassigned else ""))
    expect fraction.total(shown + [lost]).is_one()
  }

  // With its losses, the margin accounts for all of each gift, unless the pot is promised twice.
  for pot in plan.pots() {
    given = fraction.total(plan.gifts_from(pot).map(gift => gift.fraction))
    in_margin = (people + ["Nobody"]).map(name => noted(all, name, wording.pot_name(plan, pot)))
    expect fraction.total(in_margin)
      == if given.complement() is none { Fraction.of(0) } else { given }
  }
}

test "the margin's shares add up to the list of people's, as they're worded" (
  seed: u64,
  marks: u8,
) {
  for wishes in model.samples(seed) + model.fallback_samples(seed) {
    compare_with_roster(wishes, marks)
  }
}

test "each gap is beside each of its sentences, or is counted there" (seed: u64) {
  wishes = model.random_wishes(seed).with_money(seed)
  plan = in_model.plan_of(wishes)
  last_line = wishes.text().lines().size
  findings = findings_of(plan, batch: 9)
  margin = Margin(plan, [], findings, last_line)
  for line in 0..=last_line {
    here = findings.filter(finding => {
      finding.gap.lines.has(line) or finding.gap.lines.is_empty() and line == last_line
    })

    var expected = here.first_items(3).map(finding => wording.finding(plan, finding))
    if here.size > 3 { expected.push("And {here.size - 3} more, under Gaps.") }
    expect margin.beside(line).filter(note => note.tone is :gap).map(note => note.text) == expected
  }
}

test "money in another currency is told to use the worth's, and not to give a second worth" {
  gift = "I leave €500 from my savings to Ann."
  expect notes([gift, "I have $60,000 in savings."])
    == ["? Not counted. Use $, as the worth of savings does. Money isn't converted."]
  expect notes([gift, "I own my savings."])
    == [`? Not counted. First say what it's worth, as in "I have €900 in savings".`]
}

table Currency | sign: Str {
  dollar       | "$"
  pound        | "£"
  euro         | "€"
  yen          | "¥"
  rupee        | "₹"
}

type Amount = Int where 0 <= it <= 2

test "doing what the hint beside a sum of money says gets it counted" (
  worth: (Currency, Amount)?,
  currency: Currency,
) {
  thing = each("savings", "Swiss account")
  var gift = "I leave {currency.sign}1 from my {thing} to Ann.", owned = List<Text>()
  if worth is some((own, amount)) { owned.push("I have {own.sign}{amount} in {thing}.") }

  // A sum may have both the wrong currency and nothing to come from.
  for _ in 0..2 {
    plan = planner.plan_of(([gift] + owned).join("\n"))
    (_, remark) = plan.remarks.first() else break
    hint = wording.remark(plan, remark)
    if hint.cut_text("Use ").1 is some(rest) {
      sign = rest.cut(',').0
      expect rest == "{sign}, as the worth of {thing} does. Money isn't converted."
      gift = gift.replace(currency.sign, sign)
    } else {
      if hint.contains("in place of") { owned.clear() }
      owned.push(hint.split('"').get(1) else break)
    }
  }

  plan = planner.plan_of(([gift] + owned).join("\n"))
  expect plan.remarks.is_empty() and plan.properties[plan.property_ids()[0]].gifts.size == 1
}
