import random
import ./helpers { absences, to_oxfam }
import ./outcome { Fate }

// Lists each property, and the fractions of it that are given.
fn promised(text: Str) -> Text {
  plan = plan_of(text)
  plan.properties
    .map(
      property => "{property.name.text} {property.gifts.map(gift => "{gift.fraction}").join("+")}"
    )
    .map(entry => copy entry.trim())
    .join(", ")
}

test "an empty text still has something to leave" { expect promised("") == "anything else" }

test "money is a fraction of what the thing is worth, wherever that's said" {
  expect promised("I leave $500 from my savings to Ann.\nI have $2,000 in savings.")
    == "savings 1/4, anything else"
}

test "the rest of a thing is what its other gifts leave" {
  rest = "I leave the rest of my savings to Bob.\n"
  expect promised("{rest}I leave a third of my savings to Ann.") == "savings 2/3+1/3, anything else"
  expect promised("{rest}I leave my savings to Ann.") == "savings 0+1, anything else"
  expect promised("{rest}{rest}") == "savings 1+1, anything else"
}

test "a gift of the rest keeps its place among the thing's gifts, even within a sentence" {
  expect promised("""
    I leave a tenth of my car, the rest of my car and a quarter of my car to Ann.
    I leave the rest of my car to Bob.
    I leave half of my car to Cy.
    """)
    == "car 1/10+3/20+1/4+3/20+1/2, anything else"
}

test "everything includes what's named later, and what isn't named at all" {
  expect promised("I leave half of everything to Ann.\nI leave my car to Bob.")
    == "car 1/2+1, anything else 1/2"
}

test "a person is one person in any spelling" {
  plan = plan_of("I leave my car to the Red Cross.\nI leave my boat to RED CROSS and Ann.")
  expect plan.people.map(person => person.text) == ["the Red Cross", "Ann"]
}

test "a sentence with money from a thing of unknown worth is left out whole" {
  (worth, remark) = each(
    ("I own my savings", Remark.unknown_worth("savings", '$')),
    ("I have €900 in savings", Remark.other_currency("savings", '€')),
    ("I have $0 in savings", Remark.zero_worth("savings", '$')),
  )

  plan = plan_of("{worth} and my car.\nI leave my car and $5 from my savings to Ann.")
  expect plan.remarks == [(1, remark)]
  expect plan.people.is_empty() and plan.properties.all(property => property.gifts.is_empty())
}

test "a thing has one worth" {
  expect plan_of("I have $5 in cash.\nI have $6 in cash.").remarks
    == [(0, :second_worth("cash")), (1, :second_worth("cash"))]
  expect plan_of("I have $5 in cash and $6 in cash.").remarks == [(0, :second_worth("cash"))]
  expect plan_of("I own my cash.\nI have $6 in cash.").remarks.is_empty()
}

test "a thing that's missing from her list is pointed out" {
  expect plan_of("I own my photos.\nI leave my fotos to Ann.").remarks
    == [(1, :not_listed("fotos"))]
  expect plan_of("I leave my fotos to Ann.").remarks.is_empty()
}

test "a line that can't be read is pointed out, and gives nothing" {
  plan = plan_of("# A note\n\nI leave my car to Ann, maybe.")
  expect plan.remarks == [(2, :unreadable(:no_name))] and plan.people.is_empty()
}

test "a substitute for someone who has no such share is pointed out" {
  gifts = "I leave my car to Ann.\nI leave the rest to Bob.\n"
  expect plan_of("{gifts}If Ann dies first, her share of my car goes to Bob.").remarks.is_empty()
  expect plan_of("{gifts}If Anne dies first, her share goes to Bob.").remarks
    is [(2, :has_no_share(_, none))]
  expect plan_of("{gifts}If Bob dies first, his share of my car goes to Ann.").remarks
    is [(2, :has_no_share(_, some(:property(_))))]
  expect plan_of("{gifts}If Ann dies first, her share of my cat goes to Bob.").remarks
    == [(2, :unknown_thing("cat"))]
}

test "\"anything else\" in quotes is just a name" {
  passed = `If Ann dies first, her share of "anything else" goes to Bob.`
  expect plan_of("I leave everything to Ann.\n{passed}").remarks
    == [(1, :unknown_thing("anything else"))]
}

test "a thing is promised twice whether or not its initials have periods" {
  expect promised("I leave my U.S. bonds to Ann.\nI leave my US bonds to Bob.")
    == "U.S. bonds 1+1, anything else"
}

test "which of two worths comes first makes no difference" {
  gift = "I leave $50 from my cash to Ann."
  expect promised("I have $100 in cash.\nI have $200 in cash.\n{gift}")
    == promised("I have $200 in cash.\nI have $100 in cash.\n{gift}")
}

type Thing = cash | car
type Dollars = Int where 1 <= it <= 3
type Statement = has(Dollars, Thing) | has_both(Dollars) | owns(Thing) | leaves(Dollars, Thing)
type Statements = List<Statement> where it.size <= 6

fn Statement.text(self) -> Text {
  match self {
    :has(dollars, thing) => "I have ${dollars} in {thing}."
    :has_both(dollars) => "I have ${dollars} in cash and $4 in my car."
    :owns(thing) => "I own my {thing}."
    :leaves(dollars, thing) => "I leave ${dollars} from my {thing} to Ann."
  }
}

// Returns what's made of the sentences, in terms that don't depend on where each one stands.
fn conclusions(lines: [Text]) -> List<Text> {
  plan = plan_of(lines.join("\n"))
  var found = plan.remarks.map(((line, remark)) => "{lines[line]} {remark.is_refusal()}")
  for property in plan.properties {
    if property.worth is some(worth) { found.push("{property.name.text} {worth}") }
    for gift in property.gifts { found.push("{lines[gift.line]} {gift.fraction}") }
  }

  found.sorted()
}

test "the same lists and sums are counted in any order" (said: Statements, seed: u64) {
  lines = said.map(statement => statement.text())
  var shuffled = copy lines, rng = random.new(seed)
  rng.shuffle(edit shuffled)
  expect conclusions(shuffled) == conclusions(lines)
}

test "a substitute for a share that the first choice never has is pointed out" {
  plan = plan_of("""
    I leave my car to Ann.
    I leave my boat to Ed.
    If Ann dies first, her share goes to Bob.
    If Bob dies first, his share of my boat goes to Cy.
    """)

  expect plan.remarks is [(3, :has_no_share(_, some(:property(_))))]
}

table Person | heir: Str {
  ann        | "Ann"
  bob        | "Bob"
  cy         | "Cy"
  di         | "Di"
}

type Handover = (Person, Thing, Person)
type Handovers = List<Handover> where it.size <= 6

// No two of these overlap, and neither is an exception to the other.
fn handover_text(handover: Handover) -> Text {
  (from, thing, to) = handover
  source = if from is :ann | :cy { "everything" } else { thing.name }
  "If {from.heir} dies first, 1/6 of their share of {source} goes to {to.heir}."
}

test "a substitute is questioned just if no absences bring anything to pass on" (
  first: Person,
  second: Person,
  handovers: Handovers,
) {
  gifts = "I leave my cash to {first.heir}.\nI leave my car to {second.heir}.\n"
  plan = plan_of(gifts + handovers.map(handover_text).join("\n"))
  divided = absences(plan).flat_map(absent => outcome.divide_gifts(plan, absent))
  expect plan.substitutes.size == handovers.size
  for substitute in plan.substitutes {
    person = substitute.absent[0]
    may_get = divided.any(gift => substitute.covers(gift.pot) and gift.shares.has(:person(person)))
    expect plan.remarks.has((substitute.line, :has_no_share(person, substitute.pot))) != may_get
  }
}

test "a gift of the remainder is questioned just if no absences bring it anything" (
  first: Person,
  handovers: Handovers,
  lapses: (Person, Thing)?,
  halves: List<Thing>,
) {
  var lines: List<Text> = ["I leave the remainder to Zoe.", "I own my cash and my car."]
  lines.push("I leave {each("all", "half")} of everything to {first.heir}.")
  lines.append(halves.first_items(2).map(thing => "I leave half of my {thing} to Ed."))
  lines.append(handovers.first_items(5).map(handover_text))
  if lapses is some((from, thing)) {
    lines.push(handover_text((from, thing, :di)).replace("to Di", "to the remainder"))
  }

  plan = plan_of(lines.join("\n"))
  zoe = Fate.person(plan.person_ids()[0])
  may_get = absences(plan).any(absent => {
    outcome.divide(plan, absent).any(division => division.has(zoe))
  })

  expect plan.remarks.any(((line, remark)) => line == 0 and not remark.is_refusal()) != may_get
}

const anyone_to_cy = "I leave my car to Ann.\nIf anyone dies first, their share goes to Cy."

test "someone who stands in for anyone may have a substitute, if anyone is covered" {
  text = "{anyone_to_cy}\nIf Cy dies first, his share goes to Di."
  expect plan_of(text).remarks.is_empty()
  expect plan_of("{text}\nIf Ann dies first, her share goes to the others.").remarks
    is [(2, :has_no_share(_, none))]
}

test "anyone's share can be sent to a remainder that would otherwise be nothing" {
  gifts = "I leave everything to Ann.\nI leave the remainder to Bob.\n"
  passed = "If anyone dies first, their share goes to"
  expect plan_of("{gifts}{passed} the remainder.").remarks.is_empty()
  expect plan_of("{gifts}{passed} the others.").remarks == [(1, :nothing_left(none))]
}

test "neither of two last resorts is counted, but one that can't be read isn't one" {
  plan = plan_of("{to_oxfam}\nIf all else fails, everything goes to Unicef.")
  expect plan.remarks == [(0, :second_last_resort), (1, :second_last_resort)]
  expect plan.last_resort is none and plan.people.is_empty()
  expect plan_of("{to_oxfam}\nIf all else fails, everything goes to").last_resort?.line == 0
}

test "a last resort's substitute isn't questioned if it has some gift to pass on" {
  passed = "If Oxfam is absent, its share goes to Al."
  expect plan_of("{to_oxfam}\n{passed}\nI leave my car to Oxfam.").remarks.is_empty()

  both = "If Oxfam and Ann are both absent, their shares go to Al."
  expect plan_of("{to_oxfam}\n{both}\nI leave my car to Ann.").remarks.is_empty()
  expect plan_of("{to_oxfam}\n{both}").remarks is [(1, :has_no_share(_, none))]
}
