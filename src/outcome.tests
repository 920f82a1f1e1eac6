import ./plan { PropertyId }

fn shown(plan: Plan, fate: Fate) -> Text {
  match fate {
    :person(id) => plan.people[id].text
    :gap(found) => {
      cause = match found.cause {
        :not_given => "not given"
        :promised_twice(_) => "promised twice"
        :no_substitute(id) => "no substitute for {plan.people[id].text}"
      }

      "({cause} at {found.lines.map(line => "{line + 1}").join(" ")})"
    }
  }
}

// Returns who gets the car, which each text here mentions first.
fn car(lines: [Str], absent_names: [Str] = []) -> Text {
  plan = Plan.of(lines.join("\n"))
  absent = absent_names.map(name => {
    PersonId.at(
      plan.people,
      plan.people.find_where(person => person.text == name) else panic("a typo"),
    )
  })

  divide(plan, absent)[0]
    .fractions()
    .map(((fate, fraction)) => "{fraction} {shown(plan, fate)}")
    .join(", ")
}

test "what the gifts of a thing leave goes with the remainder" {
  lines = [
    "I leave a quarter of my car to Ann.",
    "I leave two thirds of the remainder to Bob and Ann.",
    "I leave a third of the remainder to Cy.",
  ]
  expect car(lines) == "1/2 Ann, 1/4 Bob, 1/4 Cy"
}

test "what no sentence gives goes to nobody" {
  expect car(["I own my car."]) == "1 (not given at )"
  expect car(["I own my car.", "I leave 99% of the rest to Ann."])
    == "99/100 Ann, 1/100 (not given at 2)"
}

test "neither of two promises wins, whoever is absent" {
  lines = ["I leave my car to Ann.", "I leave 1% of my car to Bob.", "I leave the rest to Cy."]
  expect car(lines) == "1 (promised twice at 1 2)"
  expect car(lines, ["Bob"]) == "1 (promised twice at 1 2)"
}

test "a remainder that's promised twice doesn't spoil the other gifts" {
  lines = ["I leave half of my car to Ann.", "I leave the rest to Bob.", "I leave the rest to Cy."]
  expect car(lines) == "1/2 Ann, 1/2 (promised twice at 2 3)"
}

test "an absent person's share goes neither to the others nor to the remainder" {
  lines = ["I leave my car to Ann and Bob.", "I leave the rest to Cy."]
  expect car(lines, ["Ann"]) == "1/2 (no substitute for Ann at 1), 1/2 Bob"
}
