// What the editor says when a share has passed the limit on routes.
import /test/keys { down, enter, escape, f1, page_down, space, tab }
import ./desk { Choices, Desk, in_dialog, says }
import ./helpers { people_named }
import ./in_model
import ./model
import ./outcome
import ./view

const eight: [Str] = ["Ann", "Bob", "Cy", "Di", "Ed", "Flo", "Gus", "Hal"]
const shares_warning = "Too many routes: shares may be too small."
const size_warning = "This size is an estimate."

// Each of the family's shares goes to all of the others and Zed.
fn standing_in(family: [Str]) -> Text {
  family
    .map(name => {
      others = family.filter(other => other != name).join(", ")
      "If {name} dies first, her share goes to {others} and Zed."
    })
    .join("\n")
}

// Marks the first people in the list, and leaves the last of them selected.
fn marking(count: Int) -> Text { "{tab}{space}" + "{down}{space}".repeat(count - 1) }

test "shares that the limit on routes has changed have a warning, while they're shown" {
  var desk = Desk("I leave everything to Ann.\n{standing_in(eight)}", (each(40, 100), 30))
  expect says(desk.press(marking(8)), shares_warning)
  expect not says(desk.press(space), "Too many")
  expect says(desk.press(space), shares_warning)

  // The gift becomes a note.
  _ = desk.press(escape)
  expect not says(desk.press("#"), "Too many")
}

test "seven who all stand in for each other have exact shares, and no warning" {
  var desk = Desk("I leave everything to Ann.\n{standing_in(eight[..7])}")
  expect not says(desk.press(marking(7)), "Too many")
  expect desk.shares()[7..]
    == ["Zed: 355081/823543 of anything else", "Nobody: 468462/823543 of anything else"]
}

test "a plain chain of ten absent people has no warning" {
  chain = eight + ["Ida", "Jo", "Zed"]
  links = List.filled_by(10, at => "If {chain[at]} dies first, her share goes to {chain[at + 1]}.")
  var desk = Desk("I leave everything to Ann.\n{links.join("\n")}")
  expect not says(desk.press(marking(10)), "Too many")
  expect desk.shares().last() == "Zed: anything else"
}

const all_eight_absent = "If Ann, Bob, Cy, Di, Ed, Flo, Gus and Hal all die first, their shares "
  + "go to Ann, Bob, Cy, Di, Ed, Flo, Gus, Hal and Zed."

test "a gap that the limit on routes has changed says so, wherever its size is shown" {
  var desk = Desk("I leave everything to Ann.\n{all_eight_absent}", (140, 30))
  desk.finish_survey()
  estimate = "1559/2187 of anything else. {size_warning}"
  expect desk.gaps().map(gap => gap.contains(size_warning)) == [false, true]
  expect desk.lines_noting(estimate) == [1, 2]
  expect says(desk.press("{tab}{tab}").cut_text("Gaps").1 else "", estimate)

  first = in_dialog(desk.press("m"))
  expect says(first, "if Ann is absent") and not first.contains("estimate")
  _ = desk.press("m{down}")
  expect says(in_dialog(desk.press("m")), estimate)
  _ = desk.press("m")
  expect says(desk.press(enter), shares_warning)
}

test "the shares are the model's or have a warning, which needs over 100 routes" (
  seed: u64,
  extra_columns: u8,
  extra_rows: u8,
) {
  wishes = model.tangled_wishes(seed)
  var desk = Desk(wishes.text(), (20 + Int(extra_columns % 100), 12 + Int(extra_rows % 20)))
  plan = copy desk.app.plan()
  absent = people_named(plan, model.clan)
  desk.app.set_absent(absent)
  is_warned = says(desk.press(""), shares_warning)

  // The margin shows how the remainder is divided, even if nothing is left for it.
  divisions = outcome.divide(plan, absent) + [outcome.divide_remainder(plan, absent)]
  sources = model.things + ["the remainder"]
  names = in_model.names(plan, absent)
  if is_warned {
    expect sources.any(source => wishes.most_routes(source, names) > 100)
  } else {
    for at, source in sources {
      expect in_model.fates(plan, divisions[at]) == wishes.fates(source, names)
    }
  }
}

test "a listed gap's size is the model's or is called an estimate, which needs over 100 routes" (
  seed: u64,
) {
  wishes = model.tangled_wishes(seed)
  var desk = Desk(wishes.text())
  desk.finish_survey()
  plan = desk.app.plan()
  for finding in desk.app.findings.value {
    names = in_model.names(plan, finding.absent)
    if view.gap_text(desk.app, finding).contains(size_warning) {
      expect finding.losses.any(loss => wishes.most_routes(model.things[Int(loss.0)], names) > 100)
    } else {
      for (id, lost) in finding.losses {
        expect wishes.losses(names).has(model.Loss {
          thing: plan.properties[id].name.text,
          gap: in_model.fate(plan, :gap(finding.gap)),
          amount: in_model.amount(lost),
        })
      }
    }
  }
}

test "no estimate is on the screen without a warning, however it's cut off, scrolled or covered" (
  choices: Choices,
  extra_columns: u8,
  extra_rows: u8,
) {
  things = List.filled_by(3, at => "${at + 1} in my collection{at}").join(" and ")
  text = "I leave everything to Ann.\n{all_eight_absent}\nI have {things}."
  var desk = Desk(text, (40 + Int(extra_columns % 100), 12 + Int(extra_rows % 20)))
  desk.finish_survey()
  is_marked = each(false, true)
  if is_marked { desk.app.set_absent(desk.app.findings[1].absent) }

  keys = [tab, tab, down, down, page_down, "m", escape, f1]
  for key in choices.map(choice => keys[choice % keys.size]) {
    if key == "m" and desk.session.focused_name() == "text" { continue }
    screen = desk.press(key)
    expect if screen.contains("/2187") { screen.contains("estimate") }
    expect says(screen, shares_warning) == is_marked
  }
}

test "the margin's estimate has a warning even if nobody gets any of it, unless it isn't shown" {
  family = standing_in(eight)
  var desk = Desk("I leave the remainder to Ann.\n{family}\nI leave everything to Zed.")
  expect says(desk.press(marking(8)), shares_warning)
  expect desk.lines_noting("→ Zed: 753/2048 of the remainder") == [1]

  var idle = Desk("I leave the rest of my car to Ann.\n{family}\nI leave my car to Zed.")
  expect not says(idle.press(marking(8)), "Too many")
}
