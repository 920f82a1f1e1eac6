import /test/keys {
  backspace, ctrl_e, ctrl_end, ctrl_k, ctrl_q, ctrl_r, ctrl_u, ctrl_w, ctrl_z, delete, down, enter,
  escape, f1, page_down, page_up, space, tab, up,
}
import ./desk { Choices, Desk, in_dialog, row_with, says }

test "what's typed is on the screen" {
  var desk = Desk("")
  screen = desk.press("# quiz{enter}# next")
  expect screen.contains(" 1 # quiz") and screen.contains(" 2 # next")
  expect not desk.session.has_quit()
}

test "Ctrl-Q quits" {
  var desk = Desk("")
  _ = desk.press(ctrl_q)
  expect desk.session.has_quit()
}

test "the margin follows the text as it's typed" {
  var desk = Desk("")
  expect row_with(desk.press("I leave my car"), "I leave").contains("? Not counted.")
  expect row_with(desk.press(" to Ann"), "I leave").contains("→ Ann: car")
  expect row_with(desk.press(" and Bob."), "I leave").contains("→ Ann and Bob, each: 1/2 of car")
  expect row_with(desk.press("{enter}I leave my car to Cy."), "Ann and Bob.")
    .contains("! Promised twice: car.")
}

test "Up and Down skip the rows that have only notes" {
  var desk = Desk("I leave my car to Ann and Bob.\n# two")
  _ = desk.press(down)
  expect desk.app.page.cursor_line() == 1
  _ = desk.press(up)
  expect desk.app.page.cursor_line() == 0
}

test "a long survey goes on between keys" {
  var desk = Desk("I leave everything to {List.filled_by(40, at => "P{at}").join(" and ")}.")
  expect desk.press("").contains("Trying absences")
  desk.finish_survey()
  expect desk.press("").contains("And 37 more")
}

const car_wishes = """
  I leave everything to Ann and Bob.
  If Ann dies first, her share goes to Cy.
  """

test "marking people absent changes the shares, and not the text" {
  var desk = Desk(car_wishes)
  expect row_with(desk.press(""), "[ ] Cy").contains("nothing")

  without_ann = desk.press("{tab}{space}")
  expect without_ann.contains("Who gets what if Ann is absent") and without_ann.contains("[x] Ann")
  expect row_with(without_ann, "[ ] Cy").contains("1/2 of anything else")
  expect row_with(without_ann, "I leave").contains("→ Cy and Bob, each: 1/2 of anything else")

  expect desk.press("{down}{space}").contains("✗  Nobody  1/2 of anything else")
  expect not desk.press(space).contains("Nobody")
  expect not desk.press("c").contains("[x]")
  expect desk.app.page.text() == car_wishes
}

test "a mark stays with its person as the text changes" {
  var desk = Desk(car_wishes)
  _ = desk.press("{tab}{space}{escape}")
  screen = desk.press("{enter}I leave my hat to Di.{enter}")
  expect screen.contains("[ ] Di") and screen.contains("[x] Ann")
}

test "a gap can be tried from the list" {
  var desk = Desk(car_wishes, (120, 30))
  expect desk.press("").contains("2 gaps found")
  expect row_with(desk.press("{tab}{tab}"), "(lines 1 and 2)").contains("if Ann and Cy are absent")

  screen = desk.press("{down}{enter}")
  expect screen.contains("Who gets what if Ann and Cy are absent") and screen.contains("Nobody")
  expect desk.app.page.cursor_line() == 1 and desk.session.focused_name() == "text"
}

test "Tab goes round, even when the lists are empty" {
  var desk = Desk("")
  expect desk.press("{tab}{tab}").contains("Gaps")
  expect desk.press("{tab}# back").contains("# back")
}

test "there's no all-clear while a sentence isn't counted" {
  var desk = Desk("{car_wishes.replace(" and Bob", "")}\nIf Cy dies first, his share goes to Di.")
  expect desk.press("").contains("No gaps, whichever")
  screen = desk.press("Perhaps ")
  expect screen.contains("Not counted: line 1.") and not screen.contains("No gaps, whichever")
  expect desk.press(enter).contains("Not counted: line 1. No gaps in the other sentences.")
}

test "a blank page shows how to begin, and F1 shows every pattern" {
  var desk = Desk("", (80, 24))
  expect desk.press("").contains("I leave my photo archive to Ann.")
  patterns = desk.press(f1)
  expect patterns.contains("What you own") and patterns.contains("# Ask the lawyer")
  for fallback in ["goes to the others.", "If anyone dies first", "If all else fails", "close"] {
    expect patterns.contains(fallback)
  }

  expect not desk.press(escape).contains("What you own")
}

test "an edit can be undone and redone, wherever the focus is" {
  var desk = Desk("I leave my car to Ann.")
  expect desk.press("{ctrl_e}{backspace}{enter}x").contains("→ Ann: car")
  expect desk.app.page.text() == "I leave my car to Ann\nx"

  _ = desk.press(each("", tab))
  _ = desk.press("{ctrl_z}{ctrl_z}")
  expect desk.app.page.text() == "I leave my car to Ann"
  expect not desk.press("{ctrl_r}{ctrl_r}").contains("No gaps")
    and desk.app.page.text().ends_with("Ann\nx")
}

const sample = embed "../examples/wishes.txt"

const some_keys: [Str] = [
  tab,
  tab,
  space,
  space,
  "c",
  "m",
  enter,
  escape,
  up,
  down,
  down,
  page_down,
  ctrl_end,
  ctrl_e,
  ctrl_k,
  ctrl_u,
  ctrl_w,
  backspace,
  delete,
  ctrl_z,
  ctrl_r,
  f1,
  "I leave half of my hat to Zoë.{enter}",
]

test "whatever is pressed, what's shown is for the text as it stands" (
  choices: Choices,
  columns: u8,
  rows: u8,
) {
  var desk = Desk(sample.utf8() else panic("it's text"), (Int(columns % 100), Int(rows % 40)))
  for choice in choices { _ = desk.press(some_keys[choice % some_keys.size]) }

  var fresh = App(desk.app.page.text())
  fresh.set_absent(desk.app.absent())
  expect desk.app.plan() == fresh.plan() and desk.app.findings == fresh.findings
  expect desk.app.roster == fresh.roster and desk.app.margin == fresh.margin
}

test "after any key in any part of the screen, Ctrl-Q quits, and leaves the text as it is" {
  var desk = Desk(car_wishes, (60, 16))
  _ = desk.press(each("", tab, "{tab}{tab}"))
  _ = desk.press(each(some_keys))
  _ = desk.press(each("", f1, "m"))
  text = desk.app.page.text()
  expect not desk.session.has_quit()
  _ = desk.press(ctrl_q)
  expect desk.session.has_quit() and desk.app.page.text() == text
}

test "savings that are left equally to two people reach them" {
  desk = Desk.with_savings([
    "I leave my savings {each("equally", "in equal shares")} to Ann and Bob.",
    "I leave the remainder to Cy.",
  ])

  half = "Total $30,000: 1/2 of savings ($30,000)"
  expect desk.shares() == ["Ann: {half}", "Bob: {half}", "Cy: anything else"]
  expect desk.lines_noting("?").is_empty()
}

test "a gift of my entire estate promises the savings too" {
  desk = Desk.with_savings(["I leave my entire estate to Ann.", "I leave my savings to Bob."])
  expect desk.lines_noting("Promised twice: savings") == [2, 3]
  expect desk.shares()
    == ["Ann: anything else", "Bob: ", "Nobody: Total $60,000: savings ($60,000)"]
}

test "a gift in trust isn't counted, so its savings go with the balance" {
  desk = Desk.with_savings([
    "I leave my savings in trust to Ann.",
    "I leave the balance equally to Bob and Cy.",
  ])

  expect desk.lines_noting("Not counted. This is a matter for the lawyer.") == [2]
  half = "Total $30,000 + unvalued: 1/2 each of savings ($30,000) and anything else"
  expect desk.shares() == ["Bob: {half}", "Cy: {half}"]
}

test "a name in quotes, or one that only begins like a phrase, is a thing" {
  desk = Desk("""
    I own "the balance" and my property in Spain.
    I leave "the balance" to Ann.
    I leave my property in Spain to Bob.
    """)

  expect desk.shares() == ["Ann: the balance", "Bob: property in Spain", "Nobody: anything else"]
  expect desk.lines_noting("?").is_empty()
}

test "the status line names the lines with each kind of warning, apart from the uncounted ones" {
  var desk = Desk.with_savings([
    "If Anne dies first, her share goes to Bob.",
    "I leave my savings to Ann.",
    "I leave the rest of my savings to Bob.",
    "I leave my hat to Cy.",
    "I leave my hat.",
  ])

  expect desk.press("").contains("Not counted: line 6. Check lines 2, 4 and 5. 3 gaps found")
}

test "a circle that takes three absences is listed, and can be tried" {
  wishes = """
    I leave everything to Ann, Bob and Cy.
    If Ann dies first, her share goes to Bob.
    If Bob dies first, his share goes to Cy.
    If Cy dies first, his share goes to Ann.
    """

  var desk = Desk(wishes, (140, 30))
  gap =
    "Left to nobody if Ann, Bob and Cy are absent: anything else. The substitutes go in a circle."
  expect desk.gaps() == [gap] and desk.lines_noting(gap) == [1, 2, 3, 4]
  expect desk.press("").contains("1 gap found")
  expect desk.press("{tab}{tab}").contains("{gap} (lines 1, 2, 3 and 4)")
  expect desk.press(enter).contains("Who gets what if Ann, Bob and Cy are absent")

  var closed = Desk("{wishes}\nIf Ann, Bob and Cy all die first, their shares go to Di.")
  expect closed.press("").contains("No gaps")
}

const two_behind_sam = """
  I leave everything to Sam.
  If Sam dies first, his share goes to Ann and Bob.
  If Ann dies first, her share goes to Bob.
  If Bob dies first, his share goes to Ann.
  """

test "a circle of two behind a first choice is listed" {
  desk = Desk(two_behind_sam)
  gap =
    "Left to nobody if Sam, Ann and Bob are absent: anything else. The substitutes go in a circle."
  expect desk.gaps() == [gap] and desk.lines_noting(gap) == [1, 2, 3, 4]

  var closed = Desk("{two_behind_sam}\nIf Ann and Bob both die first, their shares go to Di.")
  expect closed.press("").contains("No gaps")
}

test "a circle that no gift reaches isn't listed" {
  expect Desk(two_behind_sam.replace("to Ann and Bob", "to Di")).gaps()
    == ["Left to nobody if Sam and Di are absent: anything else. Di has no substitute for it."]
}

// Sam's share comes back to him by 512 routes, each closed off by its first and last people.
fn tangled_wishes() -> Text {
  var text = "I leave everything to Sam.\nIf Sam dies first, his share goes to L0 and R0.\n"
  for side in ["L", "R"] {
    text.add("If {side}0 and End both die first, their shares go to Di.\n")
    for at in 0..9 {
      next = if at == 8 { "End" } else { "L{at + 1} and R{at + 1}" }
      text.add("If {side}{at} dies first, her share goes to {next}.\n")
    }
  }

  "{text}If End dies first, his share goes to Sam."
}

test "the search for circles goes on between keys, and says if it left routes untried" {
  var desk = Desk(tangled_wishes(), (80, 24))
  expect desk.press("").contains("Looking for circles…") and not desk.press("").contains("No gaps")
  desk.finish_survey()
  expect desk.press("")
    .contains("Not every circle was tried. No gaps, whichever one or two people are absent.")
  var small = Desk(two_behind_sam)
  expect not small.press("").contains("Not every circle")
}

test "Down reaches the end of notes that are taller than the screen, and Up comes back" {
  wishes = """
    I have $60,000 in savings, my photo archive and my domain names.
    I leave everything to Ann, Bob, Cy and Di.
    """

  var desk = Desk(wishes, (80, 24))
  before = desk.press(ctrl_end)
  expect not before.contains("And 1 more")
  expect desk.press(down.repeat(9)).contains("And 1 more, under Gaps.")
  expect desk.press(page_up) == before
}

test "a crowded status line still says that not every circle was tried" {
  var desk = Desk("{tangled_wishes()}\nOops.\nIf Zed dies first, his share goes to Di.", (80, 24))
  desk.finish_survey()
  screen = desk.press("")
  expect screen.contains("Not counted: line 24.") and screen.contains("Check line 25.")
  expect screen.contains("Not every circle was tried.")
}

type Few = Int where 0 <= it <= 3

test "each part of the status is whole, if the screen is as wide as that part" (
  unread: Few,
  warned: Few,
  extra_columns: u8,
) {
  text = "Oops.\n".repeat(unread) + "If Zed dies first, his share goes to Di.\n".repeat(warned)
  var desk = Desk("{text}I leave everything to Ann.", (50 + Int(extra_columns % 60), 24))
  screen = desk.press("")
  expect screen.contains("1 gap found, trying each absence and each pair.")
  expect if unread > 0 {
    screen.contains("Not counted: {wording.lines(List.filled_by(unread, at => at))}.")
  }

  expect if warned > 0 {
    screen.contains("Check {wording.lines(List.filled_by(warned, at => unread + at))}.")
  }
}

// A quarter of each thing goes to Ann, and the rest to nobody.
fn partly_given(things: Int) -> Text {
  owned = List.filled_by(things, at => "${4 * (at + 1)} in my collection{at}")
  "I have {owned.join(" and ")}.\nI leave a quarter of the remainder to Ann."
}

test "a share that's too long for its panel can be read in full" {
  var desk = Desk(partly_given(12), (80, 24))
  expect not desk.press(tab).contains("collection11 ($12)")
  expect desk.press("m").contains("collection11 ($12)")
  _ = desk.press(escape)
  expect desk.press(space).contains("[x] Ann")
}

type ThingCount = Int where 1 <= it <= 40

test "all of a share, of what nobody gets and of a gap can be seen" (
  things: ThingCount,
  extra_columns: u8,
  extra_rows: u8,
) {
  var desk = Desk(partly_given(things), (40 + Int(extra_columns % 60), 12 + Int(extra_rows % 20)))
  roster = copy desk.app.roster
  (keys, wanted) = each(
    (tab, "Ann {roster.entries[0].gets} Nobody {roster.unassigned else ""}"),
    ("{tab}{tab}", "{desk.gaps()[0]} (line 2)"),
  )

  // Its words come into view in order, at least by scrolling down.
  _ = desk.press(keys)
  var unseen = wanted.words().map(word => copy word).reversed(), screen = desk.press("m")
  for _ in 0..unseen.size {
    var below = screen[..]
    while unseen.last() is some(word) and below.cut_text(word).1 is some(after) {
      below = after
      _ = unseen.pop()
    }

    if unseen.is_empty() { break }
    screen = desk.press(down)
  }

  expect unseen.is_empty()
}

test "a worth that may be of two things isn't counted" {
  owned = each("I have $60,000 in stocks and bonds.", "I have $5 in cash, gold and silver.")
  var desk = Desk("{owned}\nI leave my stocks to Ann.")
  hint = `Give each thing its own worth, or put "my" before one that has none.`
  expect desk.lines_noting("? Not counted. {hint}") == [1]
  expect desk.shares() == ["Ann: stocks", "Nobody: anything else"]
  expect desk.press("").contains("Not counted: line 1.")
}

test "things whose names begin with \"estate\" can be given and passed on" {
  var desk = Desk("""
    I own my estate in Scotland, my estate car and my property in Spain.
    I leave half of my estate in Scotland to Ann.
    I leave the rest of my estate in Scotland to Di.
    I leave my estate car to Ann.
    I leave the rest of my estate to Bob.
    If Ann dies first, her share of my estate car goes to Cy.
    """)

  expect desk.lines_noting("?").is_empty()
  expect desk.without(["Ann"]) == [
    "Di: 1/2 of estate in Scotland",
    "Bob: property in Spain and anything else",
    "Cy: estate car",
    "Nobody: 1/2 of estate in Scotland",
  ]
}
