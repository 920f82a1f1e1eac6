// What whole texts come to: each person's row, and the gaps.
import /test/keys { enter, tab }
import ./desk { Desk }
import ./helpers { two_behind_sam }

// Ways to word a gift

test "savings that are left equally to two people reach them" {
  desk = Desk.with_savings([
    "I leave my savings {each("equally", "in equal shares")} to Ann and Bob.",
    "I leave the remainder to Cy.",
  ])

  half = "Total $30,000: 1/2 of savings ($30,000)"
  expect desk.shares() == ["Ann: {half}", "Bob: {half}", "Cy: anything else"]
  expect desk.lines_noting("?").is_empty()
}

test "a gift in trust isn't counted, so its savings go with the balance" {
  desk = Desk.with_savings([
    "I leave my savings in trust to Ann.",
    "I leave the balance equally to Bob and Cy.",
  ])

  expect desk.lines_noting("Not counted. This is a matter for the lawyer.") == [2]
  half = "Total $30,000 + unvalued: 1/2 each of savings ($30,000) and anything else"
  expect desk.shares() == ["Bob: {half}", "Cy: {half}"]
}

test "a gift of my entire estate promises the savings too" {
  desk = Desk.with_savings(["I leave my entire estate to Ann.", "I leave my savings to Bob."])
  expect desk.lines_noting("Promised twice: savings") == [2, 3]
  expect desk.shares()
    == ["Ann: anything else", "Bob: ", "Nobody: Total $60,000: savings ($60,000)"]
}

test "things whose names begin with \"estate\" can be given and passed on" {
  var desk = Desk("""
    I own my estate in Scotland, my estate car and my property in Spain.
    I leave half of my estate in Scotland to Ann.
    I leave the rest of my estate in Scotland to Di.
    I leave my estate car to Ann.
    I leave the rest of my estate to Bob.
    If Ann dies first, her share of my estate car goes to Cy.
    """)

  expect desk.lines_noting("?").is_empty()
  expect desk.without(["Ann"]) == [
    "Di: 1/2 of estate in Scotland",
    "Bob: property in Spain and anything else",
    "Cy: estate car",
    "Nobody: 1/2 of estate in Scotland",
  ]
}

test "a name in quotes, or one that only begins like a phrase, is a thing" {
  desk = Desk("""
    I own "the balance" and my property in Spain.
    I leave "the balance" to Ann.
    I leave my property in Spain to Bob.
    """)

  expect desk.shares() == ["Ann: the balance", "Bob: property in Spain", "Nobody: anything else"]
  expect desk.lines_noting("?").is_empty()
}

test "a worth that may be of two things isn't counted" {
  owned = each("I have $60,000 in stocks and bonds.", "I have $5 in cash, gold and silver.")
  var desk = Desk("{owned}\nI leave my stocks to Ann.")
  hint = `Give each thing its own worth, or put "my" before one that has none.`
  expect desk.lines_noting("? Not counted. {hint}") == [1]
  expect desk.shares() == ["Ann: stocks", "Nobody: anything else"]
  expect desk.press("").contains("Not counted: line 1.")
}

test "the residue is the remainder, in a gift and in a substitute's sentence" {
  var desk = Desk("""
    I leave my car to Ann.
    If Ann dies first, her share goes to the residue.
    I leave the residue of my estate to Bob.
    """)

  expect desk.lines_noting("?").is_empty()
  expect desk.lines_noting("the remainder in place of Ann") == [2]
  expect desk.without(["Ann"]) == ["Bob: car and anything else"]
}

test "everything I own is everything, in a gift and in a last resort" {
  var desk = Desk("""
    I leave everything I own to Bob.
    If all else fails, everything I own goes to Oxfam.
    """)

  expect desk.gaps()
    == ["Left to nobody if Bob and Oxfam are absent: anything else. Bob has no substitute for it."]
  expect desk.without(["Bob"]) == ["Oxfam: anything else"]
}

test "the remainder of a thing is the rest of it, but the residue of a thing isn't counted" {
  desk = Desk("""
    I have $900 in savings.
    I leave $300 from my savings to Ann.
    I leave the remainder of my savings to Bob.
    I leave the residue of my savings to Cy.
    """)

  expect desk.shares() == [
    "Ann: Total $300: 1/3 of savings ($300)",
    "Bob: Total $600: 2/3 of savings ($600)",
    "Nobody: anything else",
  ]
  expect desk.lines_noting(`Not counted. Go on with "to" and a name.`) == [4]
}

test "a debt is taken as property, as README.md's limits say" {
  desk = Desk("I own my car.\nI have $20,000 in credit card debt.\nI leave everything to Ann.")
  expect desk.shares()
    == ["Ann: Total $20,000 + unvalued: car, credit card debt ($20,000) and anything else"]
}

// Circles

test "a circle that takes three absences is listed, and can be tried" {
  wishes = """
    I leave everything to Ann, Bob and Cy.
    If Ann dies first, her share goes to Bob.
    If Bob dies first, his share goes to Cy.
    If Cy dies first, his share goes to Ann.
    """

  var desk = Desk(wishes, (140, 30))
  gap =
    "Left to nobody if Ann, Bob and Cy are absent: anything else. The substitutes go in a circle."
  expect desk.gaps() == [gap] and desk.lines_noting(gap) == [1, 2, 3, 4]
  expect desk.press("").contains("1 gap found")
  expect desk.press("{tab}{tab}").contains("{gap} (lines 1, 2, 3 and 4)")
  expect desk.press(enter).contains("Who gets what if Ann, Bob and Cy are absent")

  var closed = Desk("{wishes}\nIf Ann, Bob and Cy all die first, their shares go to Di.")
  expect closed.press("").contains("No gaps")
}

test "a circle of two behind a first choice is listed" {
  desk = Desk(two_behind_sam)
  gap =
    "Left to nobody if Sam, Ann and Bob are absent: anything else. The substitutes go in a circle."
  expect desk.gaps() == [gap] and desk.lines_noting(gap) == [1, 2, 3, 4]

  var closed = Desk("{two_behind_sam}\nIf Ann and Bob both die first, their shares go to Di.")
  expect closed.press("").contains("No gaps")
}

test "a circle that no gift reaches isn't listed" {
  expect Desk(two_behind_sam.replace("to Ann and Bob", "to Di")).gaps()
    == ["Left to nobody if Sam and Di are absent: anything else. Di has no substitute for it."]
}
