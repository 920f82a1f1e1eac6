import random
import ./helpers { to_oxfam }

// Lists each property, and the fractions of it that are given.
fn promised(text: Str) -> Text {
  plan = plan_of(text)
  plan.properties
    .map(
      property => "{property.name.text} {property.gifts.map(gift => "{gift.fraction}").join("+")}"
    )
    .map(entry => copy entry.trim())
    .join(", ")
}

test "an empty text still has something to leave" { expect promised("") == "anything else" }

test "money is a fraction of what the thing is worth, wherever that's said" {
  expect promised("I leave $500 from my savings to Ann.\nI have $2,000 in savings.")
    == "savings 1/4, anything else"
}

test "the rest of a thing is what its other gifts leave" {
  rest = "I leave the rest of my savings to Bob.\n"
  expect promised("{rest}I leave a third of my savings to Ann.") == "savings 2/3+1/3, anything else"
  expect promised("{rest}I leave my savings to Ann.") == "savings 0+1, anything else"
  expect promised("{rest}{rest}") == "savings 1+1, anything else"
}

test "a gift of the rest keeps its place among the thing's gifts, even within a sentence" {
  expect promised("""
    I leave a tenth of my car, the rest of my car and a quarter of my car to Ann.
    I leave the rest of my car to Bob.
    I leave half of my car to Cy.
    """)
    == "car 1/10+3/20+1/4+3/20+1/2, anything else"
}

test "everything includes what's named later, and what isn't named at all" {
  expect promised("I leave half of everything to Ann.\nI leave my car to Bob.")
    == "car 1/2+1, anything else 1/2"
}

test "a person is one person in any spelling" {
  plan = plan_of("I leave my car to the Red Cross.\nI leave my boat to RED CROSS and Ann.")
  expect plan.people.map(person => person.text) == ["the Red Cross", "Ann"]
}

test "a sentence with money from a thing of unknown worth is left out whole" {
  (worth, remark) = each(
    ("I own my savings", Remark.unknown_worth("savings", '$')),
    ("I have €900 in savings", Remark.other_currency("savings", '€')),
    ("I have $0 in savings", Remark.zero_worth("savings", '$')),
  )

  plan = plan_of("{worth} and my car.\nI leave my car and $5 from my savings to Ann.")
  expect plan.remarks == [(1, remark)]
  expect plan.people.is_empty() and plan.properties.all(property => property.gifts.is_empty())
}

test "a thing has one worth" {
  expect plan_of("I have $5 in cash.\nI have $6 in cash.").remarks
    == [(0, :second_worth("cash")), (1, :second_worth("cash"))]
  expect plan_of("I have $5 in cash and $6 in cash.").remarks == [(0, :second_worth("cash"))]
  expect plan_of("I own my cash.\nI have $6 in cash.").remarks.is_empty()
}

test "a line that can't be read is pointed out, and gives nothing" {
  plan = plan_of("# A note\n\nI leave my car to Ann, maybe.")
  expect plan.remarks == [(2, :unreadable(:no_name))] and plan.people.is_empty()
}

test "\"anything else\" in quotes is just a name" {
  passed = `If Ann dies first, her share of "anything else" goes to Bob.`
  expect plan_of("I leave everything to Ann.\n{passed}").remarks
    == [(1, :unknown_thing("anything else"))]
}

test "a thing is promised twice whether or not its initials have periods" {
  expect promised("I leave my U.S. bonds to Ann.\nI leave my US bonds to Bob.")
    == "U.S. bonds 1+1, anything else"
}

test "which of two worths comes first makes no difference" {
  gift = "I leave $50 from my cash to Ann."
  expect promised("I have $100 in cash.\nI have $200 in cash.\n{gift}")
    == promised("I have $200 in cash.\nI have $100 in cash.\n{gift}")
}

type Thing = cash | car
type Dollars = Int where 1 <= it <= 3
type Statement = has(Dollars, Thing) | has_both(Dollars) | owns(Thing) | leaves(Dollars, Thing)
type Statements = List<Statement> where it.size <= 6

fn Statement.text(self) -> Text {
  match self {
    :has(dollars, thing) => "I have ${dollars} in {thing}."
    :has_both(dollars) => "I have ${dollars} in cash and $4 in my car."
    :owns(thing) => "I own my {thing}."
    :leaves(dollars, thing) => "I leave ${dollars} from my {thing} to Ann."
  }
}

// Returns what's made of the sentences, in terms that don't depend on where each one stands.
fn conclusions(lines: [Text]) -> List<Text> {
  plan = plan_of(lines.join("\n"))
  var found = plan.remarks.map(((line, remark)) => "{lines[line]} {remark.is_refusal()}")
  for property in plan.properties {
    if property.worth is some(worth) { found.push("{property.name.text} {worth}") }
    for gift in property.gifts { found.push("{lines[gift.line]} {gift.fraction}") }
  }

  found.sorted()
}

test "the same lists and sums are counted in any order" (said: Statements, seed: u64) {
  lines = said.map(statement => statement.text())
  var shuffled = copy lines, rng = random.new(seed)
  rng.shuffle(edit shuffled)
  expect conclusions(shuffled) == conclusions(lines)
}

test "neither of two last resorts is counted, but one that can't be read isn't one" {
  plan = plan_of("{to_oxfam}\nIf all else fails, everything goes to Unicef.")
  expect plan.remarks == [(0, :second_last_resort), (1, :second_last_resort)]
  expect plan.last_resort is none and plan.people.is_empty()
  expect plan_of("{to_oxfam}\nIf all else fails, everything goes to").last_resort?.line == 0
}
