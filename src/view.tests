import /test/keys {
  backspace, ctrl_e, ctrl_end, ctrl_k, ctrl_q, ctrl_r, ctrl_u, ctrl_w, ctrl_z, delete, down, enter,
  escape, f1, page_down, page_up, space, tab, up,
}
import ./desk { Choices, Desk, row_with }
import ./helpers { two_behind_sam }

const car_wishes = """
  I leave everything to Ann and Bob.
  If Ann dies first, her share goes to Cy.
  """

const first_example = embed "../examples/first.txt"

test "README.md's first run shows a gap, tries it and mends it" {
  var desk = Desk(first_example.utf8() else panic("it's text"), (80, 24))
  expect desk.gaps()
    == ["Left to nobody if Ann is absent: car. None of the others is there to take it."]
  expect desk.press("").contains("1 gap found")
  expect desk.press("{tab}{space}").contains("✗  Nobody  car")

  _ = desk.press(escape)
  mended = desk.press("If Ann dies first, her share of my car goes to the remainder.{enter}")
  expect row_with(mended, "I leave my car").contains("→ Bob and Cy, each: 1/2 of car")
  expect mended.contains("No gaps, whichever one or two people are absent.")
}

// Typing and keys

test "what's typed is on the screen" {
  var desk = Desk("")
  screen = desk.press("# quiz{enter}# next")
  expect screen.contains(" 1 # quiz") and screen.contains(" 2 # next")
  expect not desk.session.has_quit()
}

test "the margin follows the text as it's typed" {
  var desk = Desk("")
  expect row_with(desk.press("I leave my car"), "I leave").contains("? Not counted.")
  expect row_with(desk.press(" to Ann"), "I leave").contains("→ Ann: car")
  expect row_with(desk.press(" and Bob."), "I leave").contains("→ Ann and Bob, each: 1/2 of car")
  expect row_with(desk.press("{enter}I leave my car to Cy."), "Ann and Bob.")
    .contains("! Promised twice: car.")
}

test "Up and Down skip the rows that have only notes" {
  var desk = Desk("I leave my car to Ann and Bob.\n# two")
  _ = desk.press(down)
  expect desk.app.page.cursor_line() == 1
  _ = desk.press(up)
  expect desk.app.page.cursor_line() == 0
}

test "Down reaches the end of notes that are taller than the screen, and Up comes back" {
  wishes = """
    I have $60,000 in savings, my photo archive and my domain names.
    I leave everything to Ann, Bob, Cy and Di.
    """

  var desk = Desk(wishes, (80, 24))
  before = desk.press(ctrl_end)
  expect not before.contains("And 1 more")
  expect desk.press(down.repeat(9)).contains("And 1 more, under Gaps.")
  expect desk.press(page_up) == before
}

test "an edit can be undone and redone, wherever the focus is" {
  var desk = Desk("I leave my car to Ann.")
  expect desk.press("{ctrl_e}{backspace}{enter}x").contains("→ Ann: car")
  expect desk.app.page.text() == "I leave my car to Ann\nx"

  _ = desk.press(each("", tab))
  _ = desk.press("{ctrl_z}{ctrl_z}")
  expect desk.app.page.text() == "I leave my car to Ann"
  expect not desk.press("{ctrl_r}{ctrl_r}").contains("No gaps")
    and desk.app.page.text().ends_with("Ann\nx")
}

test "Tab goes round, even when the lists are empty" {
  var desk = Desk("")
  expect desk.press("{tab}{tab}").contains("Gaps")
  expect desk.press("{tab}# back").contains("# back")
}

test "a blank page shows how to begin, and F1 shows every pattern" {
  var desk = Desk("", (80, 24))
  expect desk.press("").contains("I leave my photo archive to Ann.")
  patterns = desk.press(f1)
  expect patterns.contains("What you own") and patterns.contains("# Ask the lawyer")
  for fallback in ["goes to the others.", "If anyone dies first", "If all else fails", "close"] {
    expect patterns.contains(fallback)
  }

  expect not desk.press(escape).contains("What you own")
}

test "Ctrl-Q quits" {
  var desk = Desk("")
  _ = desk.press(ctrl_q)
  expect desk.session.has_quit()
}

const sample = embed "../examples/wishes.txt"

const some_keys: [Str] = [
  tab,
  tab,
  space,
  space,
  "c",
  "m",
  enter,
  escape,
  up,
  down,
  down,
  page_down,
  ctrl_end,
  ctrl_e,
  ctrl_k,
  ctrl_u,
  ctrl_w,
  backspace,
  delete,
  ctrl_z,
  ctrl_r,
  f1,
  "I leave half of my hat to Zoë.{enter}",
]

test "whatever is pressed, what's shown is for the text as it stands" (
  choices: Choices,
  columns: u8,
  rows: u8,
) {
  var desk = Desk(sample.utf8() else panic("it's text"), (Int(columns % 100), Int(rows % 40)))
  for choice in choices { _ = desk.press(some_keys[choice % some_keys.size]) }

  var fresh = App(desk.app.page.text())
  fresh.set_absent(desk.app.absent())
  expect desk.app.plan() == fresh.plan() and desk.app.findings == fresh.findings
  expect desk.app.roster == fresh.roster and desk.app.margin == fresh.margin
}

test "after any key in any part of the screen, Ctrl-Q quits, and leaves the text as it is" {
  var desk = Desk(car_wishes, (60, 16))
  _ = desk.press(each("", tab, "{tab}{tab}"))
  _ = desk.press(each(some_keys))
  _ = desk.press(each("", f1, "m"))
  text = desk.app.page.text()
  expect not desk.session.has_quit()
  _ = desk.press(ctrl_q)
  expect desk.session.has_quit() and desk.app.page.text() == text
}

// The people and the gaps

test "marking people absent changes the shares, and not the text" {
  var desk = Desk(car_wishes)
  expect row_with(desk.press(""), "[ ] Cy").contains("nothing")

  without_ann = desk.press("{tab}{space}")
  expect without_ann.contains("Who gets what if Ann is absent") and without_ann.contains("[x] Ann")
  expect row_with(without_ann, "[ ] Cy").contains("1/2 of anything else")
  expect row_with(without_ann, "I leave").contains("→ Cy and Bob, each: 1/2 of anything else")

  expect desk.press("{down}{space}").contains("✗  Nobody  1/2 of anything else")
  expect not desk.press(space).contains("Nobody")
  expect not desk.press("c").contains("[x]")
  expect desk.app.page.text() == car_wishes
}

test "a mark stays with its person as the text changes" {
  var desk = Desk(car_wishes)
  _ = desk.press("{tab}{space}{escape}")
  screen = desk.press("{enter}I leave my hat to Di.{enter}")
  expect screen.contains("[ ] Di") and screen.contains("[x] Ann")
}

test "a gap can be tried from the list" {
  var desk = Desk(car_wishes, (120, 30))
  expect desk.press("").contains("2 gaps found")
  expect row_with(desk.press("{tab}{tab}"), "(lines 1 and 2)").contains("if Ann and Cy are absent")

  screen = desk.press("{down}{enter}")
  expect screen.contains("Who gets what if Ann and Cy are absent") and screen.contains("Nobody")
  expect desk.app.page.cursor_line() == 1 and desk.session.focused_name() == "text"
}

// A quarter of each thing goes to Ann, and the rest to nobody.
fn partly_given(things: Int) -> Text {
  owned = List.filled_by(things, at => "${4 * (at + 1)} in my collection{at}")
  "I have {owned.join(" and ")}.\nI leave a quarter of the remainder to Ann."
}

test "a share that's too long for its panel can be read in full" {
  var desk = Desk(partly_given(12), (80, 24))
  expect not desk.press(tab).contains("collection11 ($12)")
  expect desk.press("m").contains("collection11 ($12)")
  _ = desk.press(escape)
  expect desk.press(space).contains("[x] Ann")
}

type ThingCount = Int where 1 <= it <= 40

test "all of a share, of what nobody gets and of a gap can be seen" (
  things: ThingCount,
  extra_columns: u8,
  extra_rows: u8,
) {
  var desk = Desk(partly_given(things), (40 + Int(extra_columns % 60), 12 + Int(extra_rows % 20)))
  roster = copy desk.app.roster
  (keys, wanted) = each(
    (tab, "Ann {roster.entries[0].gets} Nobody {roster.unassigned else ""}"),
    ("{tab}{tab}", "{desk.gaps()[0]} (line 2)"),
  )

  // Its words come into view in order, at least by scrolling down.
  _ = desk.press(keys)
  var unseen = wanted.words().map(word => copy word).reversed(), screen = desk.press("m")
  for _ in 0..unseen.size {
    var below = screen[..]
    while unseen.last() is some(word) and below.cut_text(word).1 is some(after) {
      below = after
      _ = unseen.pop()
    }

    if unseen.is_empty() { break }
    screen = desk.press(down)
  }

  expect unseen.is_empty()
}

// The status line

test "there's no all-clear while a sentence isn't counted" {
  var desk = Desk("{car_wishes.replace(" and Bob", "")}\nIf Cy dies first, his share goes to Di.")
  expect desk.press("").contains("No gaps, whichever")
  screen = desk.press("Perhaps ")
  expect screen.contains("Not counted: line 1.") and not screen.contains("No gaps, whichever")
  expect desk.press(enter).contains("Not counted: line 1. No gaps in the other sentences.")
}

test "the status line names the lines with each kind of warning, apart from the uncounted ones" {
  var desk = Desk.with_savings([
    "If Anne dies first, her share goes to Bob.",
    "I leave my savings to Ann.",
    "I leave the rest of my savings to Bob.",
    "I leave my hat to Cy.",
    "I leave my hat.",
  ])

  expect desk.press("").contains("Not counted: line 6. Check lines 2, 4 and 5. 3 gaps found")
}

type Few = Int where 0 <= it <= 3

test "each part of the status is whole, if the screen is as wide as that part" (
  unread: Few,
  warned: Few,
  extra_columns: u8,
) {
  text = "Oops.\n".repeat(unread) + "If Zed dies first, his share goes to Di.\n".repeat(warned)
  var desk = Desk("{text}I leave everything to Ann.", (50 + Int(extra_columns % 60), 24))
  screen = desk.press("")
  expect screen.contains("1 gap found, trying each absence and each pair.")
  expect if unread > 0 {
    screen.contains("Not counted: {wording.lines(List.filled_by(unread, at => at))}.")
  }

  expect if warned > 0 {
    screen.contains("Check {wording.lines(List.filled_by(warned, at => unread + at))}.")
  }
}

test "a long survey goes on between keys" {
  var desk = Desk("I leave everything to {List.filled_by(40, at => "P{at}").join(" and ")}.")
  expect desk.press("").contains("Trying absences")
  desk.finish_survey()
  expect desk.press("").contains("And 37 more")
}

// Sam's share comes back to him by 512 routes, each closed off by its first and last people.
fn tangled_wishes() -> Text {
  var text = "I leave everything to Sam.\nIf Sam dies first, his share goes to L0 and R0.\n"
  for side in ["L", "R"] {
    text.add("If {side}0 and End both die first, their shares go to Di.\n")
    for at in 0..9 {
      next = if at == 8 { "End" } else { "L{at + 1} and R{at + 1}" }
      text.add("If {side}{at} dies first, her share goes to {next}.\n")
    }
  }

  "{text}If End dies first, his share goes to Sam."
}

test "the search for circles goes on between keys, and says if it left routes untried" {
  var desk = Desk(tangled_wishes(), (80, 24))
  expect desk.press("").contains("Looking for circles…") and not desk.press("").contains("No gaps")
  desk.finish_survey()
  expect desk.press("")
    .contains("Not every circle was tried. No gaps, whichever one or two people are absent.")
  var small = Desk(two_behind_sam)
  expect not small.press("").contains("Not every circle")
}

test "a crowded status line still says that not every circle was tried" {
  var desk = Desk("{tangled_wishes()}\nOops.\nIf Zed dies first, his share goes to Di.", (80, 24))
  desk.finish_survey()
  screen = desk.press("")
  expect screen.contains("Not counted: line 24.") and screen.contains("Check line 25.")
  expect screen.contains("Not every circle was tried.")
}
