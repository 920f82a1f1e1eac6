import ./helpers { absences, findings_of }
import ./in_model
import ./model
import ./planner

// Lists who is absent, what's lost, and the responsible lines.
fn listed(lines: [Str]) -> List<Text> {
  plan = planner.plan_of(lines.join("\n"))
  findings_of(plan).map(finding => {
    who = finding.absent.map(id => plan.people[id].text).join("+")
    what = finding.losses.map(((id, fraction)) => "{fraction} {plan.properties[id].name.text}")
    "{who}: {what.join(", ")} at {finding.gap.lines.map(line => "{line + 1}").join(" ")}"
  })
}

test "with no gift of the remainder, a thing's own sentences are responsible" {
  expect listed(["I own my car and my boat.", "I own my hat.", "I leave half of my hat to Ann."])
    == [": 1 car, 1 boat at 1", ": 1/2 hat at 2 3", ": 1 anything else at ", "Ann: 1/2 hat at 3"]
}

test "a pair is listed only for what neither absence loses by itself" {
  expect listed([
    "I leave my car to Ann.",
    "I leave the rest to Bob.",
    "If Ann dies first, her share goes to Cy.",
  ]) == ["Bob: 1 anything else at 2", "Ann+Cy: 1 car at 1 3"]
}

test "a sentence that sends a share to the remainder is responsible for it too" {
  expect listed([
    "I leave my car to Ann.",
    "I leave the rest to Bob.",
    "If Ann dies first, her share goes to the remainder.",
  ]) == ["Bob: 1 anything else at 2", "Ann+Bob: 1 car at 1 2 3"]
}

test "a survey says how many circumstances it has tried, until it's done" {
  var survey = Survey(planner.plan_of("I leave everything to Ann and Bob."))
  survey.advance(3)
  expect survey.stage() == :trying_absences(3, 4)
  survey.advance(1)
  expect survey.stage() == :done
}

test "a sentence about both people closes their circle" {
  circle: List<Str> = [
    "I leave everything to Ann and Bob.",
    "If Ann dies first, her share goes to Bob.",
    "If Bob dies first, his share goes to Ann.",
  ]
  expect listed(circle) == ["Ann+Bob: 1 anything else at 1 2 3"]
  expect listed(circle + ["If Ann and Bob both die first, their shares go to Cy."]).is_empty()
}

// The exact comparison below doesn't cover this. It reads only the model's `fates`, and this reads
// its other account, `who_gets`.
test "the findings are the losses that following each route by itself gives" (seed: u64) {
  wishes = model.random_wishes(seed)
  plan = planner.plan_of(wishes.text())
  findings = findings_of(plan)
  names = findings.map(finding => finding.absent.map(id => plan.people[id].text))

  // None is made up.
  for at, finding in findings {
    for (id, fraction) in finding.losses {
      lost = wishes.who_gets(model.things[Int(id)], names[at]).get("nobody") else 0
      expect lost > 0 and in_model.amount(fraction) <= lost
    }
  }

  // And none is missed.
  for pair in model.people.flat_map(one => model.people.map(other => [copy one, copy other])) {
    for thing_at, thing in model.things {
      if not wishes.who_gets(thing, pair).has("nobody") { continue }
      expect any at in 0..findings.size {
        names[at].all(name => pair.has(name))
          and findings[at].losses.any(loss => Int(loss.0) == thing_at)
      }
    }
  }
}

fn losses_of(plan: Plan, finding: Finding) -> List<model.Loss> {
  finding.losses.map(((id, fraction)) => model.Loss {
    thing: plan.properties[id].name.text,
    gap: in_model.fate(plan, :gap(finding.gap)),
    amount: in_model.amount(fraction),
  })
}

// Returns the model's losses for these absences, apart from those that one or none of them causes.
fn new_losses(wishes: model.Wishes, absent: [Text]) -> List<model.Loss> {
  var known = List<model.Loss>()
  if absent.size > 0 { known.append(wishes.losses([])) }
  if absent.size > 1 { known.append(absent.flat_map(name => wishes.losses([name]))) }
  wishes.losses(absent).filter(loss => not known.has(loss))
}

fn compare_findings_with_model(wishes: model.Wishes) {
  plan = in_model.plan_of(wishes)
  findings = findings_of(plan)
  for absent in absences(plan) {
    here = findings.filter(finding => finding.absent == absent)
    if absent.size > 2 and here.is_empty() { continue }

    // With more than two absences, only some gaps are listed, but each with all that it loses.
    gaps = here.map(finding => in_model.fate(plan, :gap(finding.gap)))
    expected = new_losses(wishes, in_model.names(plan, absent))
      .filter(loss => absent.size <= 2 or gaps.has(loss.gap))
    found = here.flat_map(finding => losses_of(plan, finding))
    expect Set.of(found) == Set.of(expected) and found.size == expected.size
    expect Set.of(gaps).size == gaps.size and here.all(finding => not finding.losses.is_empty())
  }

  expect findings.all(finding => absences(plan).has(finding.absent))
  expect findings.map(finding => finding.absent.size).is_sorted()
}

test "the findings have all of each loss, once, with its size, reason and lines" (seed: u64) {
  for wishes in model.samples(seed) { compare_findings_with_model(wishes) }
}

test "the findings have all of each loss, with the others, anyone and a last resort" (seed: u64) {
  for wishes in model.fallback_samples(seed) { compare_findings_with_model(wishes) }
}

fn compare_circles_with_model(wishes: model.Wishes) {
  plan = planner.plan_of(wishes.text())
  var listed_people = Set<Text>()

  // Each listed circle happens, and needs all of its absences. No other gap needs more than two.
  for finding in findings_of(plan) {
    if finding.gap.cause is not :circle {
      expect finding.absent.size <= 2
      continue
    }

    absent = finding.absent.map(id => plan.people[id].text)
    replaced = plan.substitutes
      .filter(substitute => finding.gap.lines.has(substitute.line))
      .flat_map(substitute => {
        in_model.names(
          plan,
          if substitute.is_for_anyone() { finding.absent } else { substitute.absent },
        )
      })

    for (id, _) in finding.losses {
      circles = wishes.circles(model.things[Int(id)], absent)
        .filter(circle => circle.all(name => replaced.has(name)))
      expect not circles.is_empty()
      for circle in circles { listed_people.extend(circle) }
    }

    expect happens(plan, finding, finding.absent)
    expect finding.absent.size <= 2
      or finding.absent.all(
        one => not happens(plan, finding, finding.absent.filter(id => id != one))
      )
  }

  // And whoever is absent, each circle shares a person with one that's listed.
  for absent in absences(plan) {
    for thing in model.things {
      for circle in wishes.circles(thing, in_model.names(plan, absent)) {
        expect circle.any(name => listed_people.has(name))
      }
    }
  }
}

// Returns true if marking these people absent shows just the finding's losses for its gap.
fn happens(plan: Plan, finding: Finding, absent: [PersonId]) -> Bool {
  divisions = outcome.divide(plan, absent)
  finding.losses.all(((id, lost)) => divisions[Int(id)].fractions().has((:gap(finding.gap), lost)))
}

test "the circles are the model's, however many are absent" (seed: u64) {
  compare_circles_with_model(model.random_wishes(seed))
  compare_circles_with_model(model.chained_wishes(seed))
}

test "sums of money and the rest of a thing reach just the model's circles" (seed: u64) {
  compare_circles_with_model(model.random_wishes(seed).with_money(seed))
  compare_circles_with_model(model.chained_wishes(seed).with_money(seed))
}

test "wishes with fallbacks have just the model's circles" (seed: u64) {
  compare_circles_with_model(model.fallback_samples(seed)[seed % 4])
}

test "a circle isn't listed again under absences that only another one needs" {
  // In these wishes, one sentence makes a circle for the car, and a longer one for the remainder.
  compare_circles_with_model(model.random_wishes(9632094973950454627))
}

test "a circle of four whose routes meet is listed with the loss that marking them shows" {
  compare_circles_with_model(model.random_wishes(207731400022875066))
  compare_findings_with_model(model.random_wishes(207731400022875066))
}

test "a circle is listed for what anyone's sentence sends it, as well as for what a person's does" {
  expect listed([
    "I leave everything to Ann.",
    "If Ann dies first, her share of my car goes to Bob.",
    "If anyone dies first, their share goes to Bob.",
    "If Bob dies first, his share goes to Cy.",
    "If Cy dies first, his share goes to Bob.",
    "I own my car.",
  ]) == ["Ann+Bob+Cy: 1 car at 1 2 4 5", "Ann+Bob+Cy: 1 anything else at 1 3 4 5"]
}

test "a circle through a sentence about anyone isn't listed under absences that it doesn't need" {
  // In these wishes, one such sentence is part of a circle of two, and of a longer one.
  for wishes in model.fallback_samples(each(13464, 146457)) { compare_circles_with_model(wishes) }
}
