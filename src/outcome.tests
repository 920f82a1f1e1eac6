import random
import ./helpers { absences, handover, people_named }
import ./in_model
import ./model
import ./planner

fn shown(plan: Plan, fate: Fate) -> Text {
  match in_model.fate(plan, fate) {
    :person(name) => name
    :gap(reason, lines) => "({reason} at {lines.map(line => "{line + 1}").join(" ")})"
  }
}

// Returns who gets the car, which each text here mentions first.
fn car(lines: [Str], absent_names: [Str] = []) -> Text {
  plan = planner.plan_of(lines.join("\n"))
  absent = absent_names.map(name => {
    PersonId.at(
      plan.people,
      plan.people.find_where(person => person.text == name) else panic("a typo"),
    )
  })

  divide(plan, absent)[0]
    .fractions()
    .map(((fate, fraction)) => "{fraction} {shown(plan, fate)}")
    .join(", ")
}

test "what the gifts of a thing leave goes with the remainder" {
  lines = [
    "I leave a quarter of my car to Ann.",
    "I leave two thirds of the remainder to Bob and Ann.",
    "I leave a third of the remainder to Cy.",
  ]
  expect car(lines) == "1/2 Ann, 1/4 Bob, 1/4 Cy"
}

test "what no sentence gives goes to nobody" {
  expect car(["I own my car."]) == "1 (not given at )"
  expect car(["I own my car.", "I leave 99% of the rest to Ann."])
    == "99/100 Ann, 1/100 (not given at 2)"
}

test "neither of two promises wins, whoever is absent" {
  lines = ["I leave my car to Ann.", "I leave 1% of my car to Bob.", "I leave the rest to Cy."]
  expect car(lines) == "1 (car promised twice at 1 2)"
  expect car(lines, ["Bob"]) == "1 (car promised twice at 1 2)"
}

test "a remainder that's promised twice doesn't spoil the other gifts" {
  lines = ["I leave half of my car to Ann.", "I leave the rest to Bob.", "I leave the rest to Cy."]
  expect car(lines) == "1/2 Ann, 1/2 (the remainder promised twice at 2 3)"
}

test "an absent person's share goes neither to the others nor to the remainder" {
  lines = ["I leave my car to Ann and Bob.", "I leave the rest to Cy."]
  expect car(lines, ["Ann"]) == "1/2 (no substitute for Ann at 1), 1/2 Bob"
}

const car_to_ann = "I leave my car to Ann."

test "a share follows a chain of substitutes as far as it has to" {
  lines = [car_to_ann, handover("Ann", "Bob and Cy"), handover("Bob", "Di")]
  expect car(lines, ["Bob"]) == "1 Ann"
  expect car(lines, ["Ann"]) == "1/2 Bob, 1/2 Cy"
  expect car(lines, ["Ann", "Bob"]) == "1/2 Di, 1/2 Cy"
  expect car(lines, ["Ann", "Bob", "Di"]) == "1/2 (no substitute for Di at 1 2 3), 1/2 Cy"
}

test "a circle of substitutes is a gap" {
  lines = [car_to_ann, handover("Ann", "Bob"), handover("Bob", "Ann")]
  expect car(lines, ["Ann"]) == "1 Bob"
  expect car(lines, ["Ann", "Bob"]) == "1 (circle at 1 2 3)"
  expect car([car_to_ann, handover("Ann", "Ann")], ["Ann"]) == "1 (circle at 1 2)"
}

test "what leaves a circle still arrives" {
  lines = [car_to_ann, handover("Ann", "Bob"), handover("Bob", "Ann and Cy")]
  expect car(lines, ["Ann", "Bob"]) == "1/2 (circle at 1 2 3), 1/2 Cy"
}

test "two routes to one person aren't a circle" {
  lines = [car_to_ann, handover("Ann", "Bob and Cy"), handover("Bob", "Cy"), handover("Cy", "Di")]
  expect car(lines, ["Ann", "Bob", "Cy"]) == "1 Di"
}

test "a part that has never been to Bob reaches his substitute, though another part has" {
  lines = [
    car_to_ann,
    handover("Ann", "Bob and Cy"),
    handover("Bob", "Di and Ed"),
    handover("Cy", "Di"),
    handover("Di", "Bob"),
  ]
  expect car(lines, ["Ann", "Bob", "Cy", "Di"]).contains("1/2 Ed")
}

test "a share can be sent to the remainder, but not out of it and back" {
  lines = [car_to_ann, handover("Ann", "the remainder"), "I leave the rest to Ann and Bob."]
  expect car(lines, ["Ann"]) == "1/2 (circle at 1 2 3), 1/2 Bob"
}

test "substitutes may be given too little of a share, or too much" {
  half = "If Ann dies first, half of her share goes to Bob."
  expect car([car_to_ann, half], ["Ann"]) == "1/2 Bob, 1/2 (no substitute for Ann at 1 2)"
  expect car([car_to_ann, half, handover("Ann", "Cy")], ["Ann"])
    == "1 (two substitutes for Ann at 1 2 3)"
}

test "a narrower sentence is an exception to a broader one" {
  broad = handover("Ann", "Bob")
  of_car = "If Ann dies first, her share of my car goes to Cy."
  of_both = "If Ann and Bob both die first, their shares go to Di."
  expect car([car_to_ann, broad, of_car], ["Ann"]) == "1 Cy"
  expect car([car_to_ann, broad, of_both], ["Ann"]) == "1 Bob"
  expect car([car_to_ann, broad, of_both], ["Ann", "Bob"]) == "1 Di"
  expect car([car_to_ann, of_car, of_both], ["Ann", "Bob"])
    == "1 (two substitutes for Ann at 1 2 3)"
}

test "a share of a thing isn't a share of the remainder" {
  lines = [
    "I leave half of my car to Ann.",
    "I leave the rest to Ann.",
    "If Ann dies first, her share of my car goes to Bob.",
    "If Ann dies first, her share of the remainder goes to Cy.",
  ]
  expect car(lines, ["Ann"]) == "1/2 Bob, 1/2 Cy"
}

test "the others take in proportion to their gifts, if they're present" {
  lines = [
    "I own my car.",
    "I leave 50% of the remainder to Ann.",
    "I leave 30% of the remainder to Bob.",
    "I leave 20% of the remainder to Cy.",
  ]

  all = "If Ann dies first, her share goes to the survivors."
  expect car(lines + [all], ["Ann"]) == "3/5 Bob, 2/5 Cy"
  expect car(lines + [all], ["Ann", "Bob"]) == "7/10 Cy, 3/10 (no substitute for Bob at 3)"

  half = "If Ann dies first, half of her share goes to the survivors."
  expect car(lines + [half], ["Ann"]) == "9/20 Bob, 3/10 Cy, 1/4 (no substitute for Ann at 2 5)"
}

test "the others are neither those of another thing nor those whose gift is nothing" {
  lines = [
    car_to_ann,
    handover("Ann", "the others"),
    each(
      "I leave my boat to Bob.",
      "I leave the remainder to Bob.",
      "I leave the rest of my car to Bob.",
    ),
  ]

  expect car(lines, ["Ann"]) == "1 (no others at 1 2)"
}

test "a sum of money has others of its own, and is no part of another gift's" {
  lines = [
    "I have $100 in my car.",
    "I leave $20 from my car and a tenth of my car to Ann and Bob.",
    "I leave $55 from my car to Cy.",
    "I leave the rest of my car to Di.",
    handover("Ann", "the others"),
  ]

  // Bob has Ann's $10, and a quarter of her other $5.
  expect car(lines, ["Ann"]) == "21/80 Bob, 3/16 Di, 11/20 Cy"
}

test "a share that's sent to the remainder has the remainder's others" {
  lines = [
    "I leave my car to Ann and Bob.",
    "I leave the remainder to Cy and Di.",
    handover("Ann", "the remainder"),
    handover("Cy", "the others"),
  ]

  expect car(lines, ["Ann", "Cy"]) == "1/2 Di, 1/2 Bob"
}

test "a substitute's others are those listed with her, and not with someone before her" {
  lines = [
    "I leave my car to Ann and Bob.",
    handover("Ann", "Cy, Di and Ed"),
    handover("Cy", "the others"),
    handover("Di", "Flo"),
    handover("Flo", "the others"),
  ]

  expect car(lines, ["Ann", "Cy"]) == "1/4 Di, 1/4 Ed, 1/2 Bob"
  expect car(lines, ["Ann", "Di", "Flo"]) == "1/6 Cy, 2/3 Bob, 1/6 Ed"
}

test "parts that reach one person by different sentences each have their own others" {
  lines = [
    car_to_ann,
    "If Ann dies first, a third of her share goes to Bob and Cy.",
    "If Ann dies first, two thirds of her share goes to Bob and Di.",
    handover("Bob", "the others"),
  ]

  expect car(lines, ["Ann", "Bob"]) == "1/3 Cy, 2/3 Di"
}

test "anyone covers a share only if no sentence about its holder applies to any of it" {
  lines = [
    car_to_ann,
    "If Ann dies first, half of her share goes to Bob.",
    "If anyone dies first, their share of my car goes to Cy.",
  ]

  expect car(lines, ["Ann"]) == "1/2 Bob, 1/2 (no substitute for Ann at 1 2)"
  expect car(lines, ["Ann", "Bob"]) == "1/2 Cy, 1/2 (no substitute for Ann at 1 2)"
  expect car(lines, ["Ann", "Bob", "Cy"])
    == "1/2 (no substitute for Cy at 1 2 3), 1/2 (no substitute for Ann at 1 2)"

  not_applying =
    each(handover("Ann and Di", "Ed"), "If Ann dies first, her share of the rest goes to Ed.")
  expect car([car_to_ann, not_applying, handover("anyone", "Cy")], ["Ann"]) == "1 Cy"
}

test "among sentences about anyone, one about a thing is an exception, and others all count" {
  lines = [car_to_ann, handover("anyone", "Bob")]
  of_car = "If anyone dies first, their share of my car goes to Cy."
  expect car(lines + [of_car], ["Ann"]) == "1 Cy"
  expect car(lines + [of_car], ["Ann", "Cy"]) == "1 Bob"
  expect car(lines + [handover("anyone", "Cy")], ["Ann"]) == "1 (two substitutes for Ann at 1 2 3)"
}

const to_charities = "If all else fails, everything goes to Oxfam and Unicef."

test "a last resort's people who are present share what has no substitute, or no others" {
  lines = [
    car_to_ann,
    "If Ann dies first, half of her share goes to Bob.",
    "If anyone dies first, their share of my car goes to Cy.",
    to_charities,
  ]

  expect car(lines, ["Ann"]) == "1/2 Bob, 1/4 Oxfam, 1/4 Unicef"
  expect car(lines, ["Ann", "Oxfam"]) == "1/2 Bob, 1/2 Unicef"
  expect car([car_to_ann, handover("Ann", "the others"), to_charities], ["Ann"])
    == "1/2 Oxfam, 1/2 Unicef"
}

test "with none of a last resort's people, the gap keeps its reason, and their substitutes wait" {
  lines = [car_to_ann, to_charities, handover("Oxfam", "Bob")]
  absent = ["Ann", "Oxfam", "Unicef"]
  expect car(lines, absent) == "1 (no substitute for Ann at 1 2)"
  expect car(lines + [handover("Ann", "the others")], absent) == "1 (no others at 1 2 4)"
}

test "a last resort doesn't take a share that's promised twice, or that the remainder leaves" {
  lines = [car_to_ann, to_charities, handover("Ann", "the remainder")]
  expect car(lines, ["Ann"]) == "1 (not given at 1 3)"
  expect car(lines + [handover("Ann", "Bob")], ["Ann"]) == "1 (two substitutes for Ann at 1 3 4)"
}

test "a large family with many routes through it is worked out quickly" {
  family = List.filled_by(25, at => "P{at}")
  chain = List.filled_by(24, at => handover(family[at], family[at + 1..].join(" and ")))
  expect car(["I leave my car to P0."] + chain, family[..24].map(name => name[..])) == "1 P24"

  circle = family.map(name => handover(name, family.join(" and ")))
  expect car(["I leave my car to P0."] + circle, family[..24].map(name => name[..]))
    .contains("circle")
}

test "the last of a family who all stand in for each other gets her share, up to the limit" {
  others = each(1..=10)
  family = List.filled_by(others + 1, at => "P{at}")
  handovers =
    family.map(name => handover(name, family.filter(other => other != name).join(" and ")))
  plan = planner.plan_of((["I leave my car to P0."] + handovers).join("\n"))
  last = Fate.person(plan.person_ids()[others])
  division = divide(plan, plan.person_ids()[..others])[0]
  got = division.fractions().first_where(held => held.0 == last)
    else panic("she always gets something")

  // At each step, one part goes to her, and one to each absent person that it hasn't been to.
  var owed = Fraction.of(0)
  for unvisited in 0..others {
    owed =
      owed.mul(Fraction.of(u64(unvisited))).add(Fraction.of(1)).mul(Fraction.of(1, u64(others)))
  }

  expect if others < 8 { got.1 == owed } else { got.1.div(owed)?.complement() is not none }
  expect division.is_estimate == (others >= 8)
}

// Returns each person's amount, and "nobody"'s, as the model counts them.
fn amounts(plan: Plan, division: Shares<Fate>) -> Map<Text, i128> {
  var found = Map<Text, i128>()
  for (fate, fraction) in division.fractions() {
    name: Text = if fate is :person(id) { plan.people[id].text } else { "nobody" }
    found.get_or_insert(name, 0) += in_model.amount(fraction)
  }

  found
}

fn compare_with_model(wishes: model.Wishes, plan: Plan, absent: [PersonId]) {
  names = in_model.names(plan, absent)
  for at, division in divide(plan, absent) {
    // Each share and each gap is the model's, with the same size, reason and lines.
    expect in_model.fates(plan, division) == wishes.fates(model.things[at], names)

    expect amounts(plan, division) == wishes.who_gets(model.things[at], names)
  }
}

fn compare_whoever_is_absent(wishes: model.Wishes) {
  plan = in_model.plan_of(wishes)
  for absent in absences(plan) { compare_with_model(wishes, plan, absent) }
}

test "shares agree with the model, whoever is absent" (seed: u64) {
  compare_whoever_is_absent(model.random_wishes(seed))
}

test "shares agree with the model for sums of money, and gifts of the rest of a thing" (seed: u64) {
  compare_whoever_is_absent(model.random_wishes(seed).with_money(seed))
}

test "shares agree with the model along long chains of substitutes" (seed: u64) {
  compare_whoever_is_absent(model.chained_wishes(seed))
}

test "shares agree with the model for the others, anyone and a last resort" (seed: u64) {
  compare_whoever_is_absent(model.fallback_samples(seed)[seed % 4])
}

// Returns how each thing is divided in the model's terms, with these people absent.
fn fates_under(plan: Plan, absent_names: [Text]) -> List<Map<model.Fate, i128>> {
  absent = plan.person_ids().filter(id => absent_names.has(plan.people[id].text))
  divide(plan, absent).map(division => in_model.fates(plan, division))
}

fn is_lapse(fate: model.Fate) -> Bool {
  fate is :gap(reason, _) and (reason == "no others" or reason.starts_with("no substitute"))
}

test "a last resort lessens no share, and changes no gap but for want of someone to take" (
  seed: u64,
) {
  wishes = model.samples(seed)[seed % 4].with_others(seed).with_anyone(seed)
  without = in_model.plan_of(wishes)
  plan = in_model.plan_of(wishes.with_last_resort(seed))
  expect fates_under(plan, []) == fates_under(without, [])
  for absent in absences(plan) {
    names = in_model.names(plan, absent)
    after = fates_under(plan, names)
    for at, before in fates_under(without, names) {
      for fate, amount in before {
        now = after[at].get(fate) else 0
        expect if fate is :person(_) { now >= amount } else { is_lapse(fate) or now == amount }
      }
    }
  }
}

// Returns what each person gets of each thing, by their names, since ids follow the text's order.
fn by_name(lines: [Str], absent_names: [Str]) -> Map<Text, Map<Text, i128>> {
  plan = planner.plan_of(lines.join("\n"))
  divisions = divide(plan, people_named(plan, absent_names))
  Map.of(plan.property_ids(), id => {
    (copy plan.properties[id].name.text, amounts(plan, divisions[Int(id)]))
  })
}

test "the order of the sentences makes no difference to anyone's share" (seed: u64) {
  var rng = random.new(seed)
  for wishes in model.samples(seed) + model.fallback_samples(seed) {
    text = wishes.text()
    var shuffled = text.lines()
    rng.shuffle(edit shuffled)
    absent = model.larger_family.filter(_ => rng.below(3) > 0)
    expect by_name(shuffled, absent) == by_name(text.lines(), absent)
  }
}

// Nine people who all stand in for each other, as to this source.
fn tangle(source: Str) -> List<Text> {
  model.clan.map(name => {
    "If {name} dies first, her share of {source} goes to {model.clan.join(", ")} and Zed."
  })
}

// Returns the things whose shares are estimates when all but Zed are absent.
fn estimated(lines: [Text]) -> List<Text> {
  plan = planner.plan_of(lines.join("\n"))
  divisions = divide(plan, plan.person_ids().filter(id => plan.people[id].text != "Zed"))
  plan.property_ids()
    .filter(id => divisions[Int(id)].is_estimate)
    .map(id => { plan.properties[id].name.text })
}

test "an estimate of the remainder makes one of just the things that go with it" {
  expect estimated(
    tangle("the remainder") + [
      "I leave the remainder to Ann.",
      "I leave my car to Zed.",
      "I leave half of my boat to Zed.",
      "I leave my hat to Bob.",
      "If Bob dies first, his share of my hat goes to the remainder.",
    ]
  ) == ["boat", "hat", "anything else"]
}

test "a share that all reaches people is no estimate, however many routes it takes" {
  family = List.filled_by(12, at => "P{at}") + ["Zed"]
  chain = List.filled_by(12, at => handover(family[at], family[at + 1..].join(" and ")))
  expect estimated(chain + ["I leave my car to P0."]).is_empty()
}
