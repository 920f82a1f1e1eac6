import ./planner

// Lists the links between people, in any pot, by the line that makes each.
fn links(lines: [Str]) -> List<Text> {
  plan = planner.plan_of(lines.join("\n"))
  routes = Routes(plan)
  routes.places().flat_map(place => routes.links_from(place).map(link => {
    "{holder(plan, link.from)} > {holder(plan, link.to)} at {link.line + 1}"
  }))
}

fn holder(plan: Plan, place: Place) -> Text {
  if place.holder is :person(id) { plan.people[id].text } else { "remainder" }
}

const ann_to_bob = "If Ann dies first, her share goes to Bob."

test "links lead on from the gifts, and through the remainder" {
  expect links([
    "I leave everything to Ann.",
    "If Ann dies first, her share goes to the remainder.",
    "I leave the remainder to Bob.",
    "If Cy dies first, his share goes to Ann.",
  ]) == ["Ann > remainder at 2", "remainder > Bob at 3"]
}

test "a gift that gives nothing leads nowhere" {
  expect links(["I leave my car to Ann.", "I leave my car to Cy.", ann_to_bob]).is_empty()
  expect links(["I leave the rest to Ann.", "I leave the rest to Cy.", ann_to_bob]).is_empty()
  expect links(["I leave the rest of my car to Ann.", "I leave my car to Cy.", ann_to_bob])
    .is_empty()
  expect links(["I leave the rest to Ann.", "I leave everything to Cy.", ann_to_bob]).is_empty()
}

test "things share their links, unless a sentence singles one out" {
  lines = ["I own my car and my boat.", "I leave everything to Ann.", ann_to_bob]
  expect links(lines) == ["Ann > Bob at 3"]
  expect links(lines + ["If Ann dies first, her share of my car goes to Cy."])
    == ["Ann > Cy at 4", "Ann > Bob at 3"]
}

test "a link is left out if a narrower sentence applies whenever its heir is absent" {
  both = "If Ann and Bob both die first, their shares go to Cy."
  expect links(["I leave everything to Ann.", ann_to_bob, both]) == ["Ann > Cy at 3"]
}
