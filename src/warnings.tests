// The remarks themselves. lines_to_check.tests has them as the editor shows them.
import ./helpers { absences, to_oxfam }
import ./outcome { Fate }
import ./planner { plan_of }

// Things that aren't listed

test "a thing that's missing from her list is pointed out" {
  expect plan_of("I own my photos.\nI leave my fotos to Ann.").remarks
    == [(1, :not_listed("fotos"))]
  expect plan_of("I leave my fotos to Ann.").remarks.is_empty()
}

// Idle substitutes

test "a substitute for someone who has no such share is pointed out" {
  gifts = "I leave my car to Ann.\nI leave the rest to Bob.\n"
  expect plan_of("{gifts}If Ann dies first, her share of my car goes to Bob.").remarks.is_empty()
  expect plan_of("{gifts}If Anne dies first, her share goes to Bob.").remarks
    is [(2, :has_no_share(_, none))]
  expect plan_of("{gifts}If Bob dies first, his share of my car goes to Ann.").remarks
    is [(2, :has_no_share(_, some(:property(_))))]
  expect plan_of("{gifts}If Ann dies first, her share of my cat goes to Bob.").remarks
    == [(2, :unknown_thing("cat"))]
}

test "a substitute for a share that the first choice never has is pointed out" {
  plan = plan_of("""
    I leave my car to Ann.
    I leave my boat to Ed.
    If Ann dies first, her share goes to Bob.
    If Bob dies first, his share of my boat goes to Cy.
    """)

  expect plan.remarks is [(3, :has_no_share(_, some(:property(_))))]
}

const anyone_to_cy = "I leave my car to Ann.\nIf anyone dies first, their share goes to Cy."

test "someone who stands in for anyone may have a substitute, if anyone is covered" {
  text = "{anyone_to_cy}\nIf Cy dies first, his share goes to Di."
  expect plan_of(text).remarks.is_empty()
  expect plan_of("{text}\nIf Ann dies first, her share goes to the others.").remarks
    is [(2, :has_no_share(_, none))]
}

test "a last resort's substitute isn't questioned if it has some gift to pass on" {
  passed = "If Oxfam is absent, its share goes to Al."
  expect plan_of("{to_oxfam}\n{passed}\nI leave my car to Oxfam.").remarks.is_empty()

  both = "If Oxfam and Ann are both absent, their shares go to Al."
  expect plan_of("{to_oxfam}\n{both}\nI leave my car to Ann.").remarks.is_empty()
  expect plan_of("{to_oxfam}\n{both}").remarks is [(1, :has_no_share(_, none))]
}

table Person | heir: Str {
  ann        | "Ann"
  bob        | "Bob"
  cy         | "Cy"
  di         | "Di"
}

type Thing = cash | car
type Handover = (Person, Thing, Person)
type Handovers = List<Handover> where it.size <= 6

// No two of these overlap, and neither is an exception to the other.
fn handover_text(handover: Handover) -> Text {
  (from, thing, to) = handover
  source = if from is :ann | :cy { "everything" } else { thing.name }
  "If {from.heir} dies first, 1/6 of their share of {source} goes to {to.heir}."
}

test "a substitute is questioned just if no absences bring anything to pass on" (
  first: Person,
  second: Person,
  handovers: Handovers,
) {
  gifts = "I leave my cash to {first.heir}.\nI leave my car to {second.heir}.\n"
  plan = plan_of(gifts + handovers.map(handover_text).join("\n"))
  divided = absences(plan).flat_map(absent => outcome.divide_gifts(plan, absent))
  expect plan.substitutes.size == handovers.size
  for substitute in plan.substitutes {
    person = substitute.absent[0]
    may_get = divided.any(gift => substitute.covers(gift.pot) and gift.shares.has(:person(person)))
    expect plan.remarks.has((substitute.line, :has_no_share(person, substitute.pot))) != may_get
  }
}

// Empty gifts

test "anyone's share can be sent to a remainder that would otherwise be nothing" {
  gifts = "I leave everything to Ann.\nI leave the remainder to Bob.\n"
  passed = "If anyone dies first, their share goes to"
  expect plan_of("{gifts}{passed} the remainder.").remarks.is_empty()
  expect plan_of("{gifts}{passed} the others.").remarks == [(1, :nothing_left(none))]
}

test "a gift of the remainder is questioned just if no absences bring it anything" (
  first: Person,
  handovers: Handovers,
  lapses: (Person, Thing)?,
  halves: List<Thing>,
) {
  var lines: List<Text> = ["I leave the remainder to Zoe.", "I own my cash and my car."]
  lines.push("I leave {each("all", "half")} of everything to {first.heir}.")
  lines.append(halves.first_items(2).map(thing => "I leave half of my {thing} to Ed."))
  lines.append(handovers.first_items(5).map(handover_text))
  if lapses is some((from, thing)) {
    lines.push(handover_text((from, thing, :di)).replace("to Di", "to the remainder"))
  }

  plan = plan_of(lines.join("\n"))
  zoe = Fate.person(plan.person_ids()[0])
  may_get = absences(plan).any(absent => {
    outcome.divide(plan, absent).any(division => division.has(zoe))
  })

  expect plan.remarks.any(((line, remark)) => line == 0 and not remark.is_refusal()) != may_get
}
