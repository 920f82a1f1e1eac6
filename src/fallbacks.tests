// Who gets what by way of "the others", "anyone" and a last resort, in the whole editor.
import ./desk { Desk, row_with, says }
import ./helpers { to_oxfam }

const three_children = """
  I have $90,000 in savings.
  I leave everything to Ann, Bob and Cy.
  If anyone dies first, their share goes to the others.
  """

test "three children, or whichever of them outlive her, and then a last resort" {
  var desk = Desk(three_children)
  expect desk.press("").contains("No gaps, whichever") and desk.lines_noting("?").is_empty()

  half = "1/2 each of savings ($45,000) and anything else"
  all = "savings ($90,000) and anything else"
  (half_row, all_row) = ("Total $45,000 + unvalued: {half}", "Total $90,000 + unvalued: {all}")
  expect desk.without(["Ann"]) == ["Bob: {half_row}", "Cy: {half_row}"]
  expect desk.lines_noting("→ Bob and Cy, each: {half}") == [2]
  expect desk.without(["Ann", "Bob"]) == ["Cy: {all_row}"]
  expect desk.without(["Ann", "Bob", "Cy"]) == ["Nobody: {all_row}"]
  expect desk.lines_noting("Nobody: {all}. None of the others is there to take it.") == [2]

  var safe = Desk("{three_children}\n{to_oxfam}")
  expect row_with(safe.press(""), "[ ] Oxfam").contains("nothing")
  expect safe.without(["Ann", "Bob", "Cy"]) == ["Oxfam: {all_row}"]
  expect safe.lines_noting("→ Oxfam: {all}") == [2]
  for names in [["Ann", "Bob"], ["Ann", "Cy"], ["Bob", "Cy"]] {
    expect safe.without(names) == desk.without(names)
    expect safe.without(names[..1]) == desk.without(names[..1])
  }
}

test "each sum of money has its own others" {
  var desk = Desk.with_savings([
    "I leave $6,000 from my savings to Di and Ed.",
    "I leave $3,000 from my savings to the Library.",
    "I leave the rest of my savings to Ann and Bob.",
    "If anyone dies first, their share goes to the others.",
  ])

  expect desk.without(["Ann"]).has("Bob: Total $51,000: 17/20 of savings ($51,000)")
  expect desk.without(["Di"]).has("Ed: Total $6,000: 1/10 of savings ($6,000)")
  reason = "None of the others is there to take it."
  expect desk.gaps()[1..] == [
    "Left to nobody if the Library is absent: 1/20 of savings ($3,000). {reason}",
    "Left to nobody if Di and Ed are absent: 1/10 of savings ($6,000). {reason}",
    "Left to nobody if Ann and Bob are absent: 17/20 of savings ($51,000). {reason}",
  ]
}

test "a child's substitutes take each other's parts, and no part of another child's" {
  var desk = Desk("{three_children}\nIf Ann dies first, her share goes to Di and Ed.")
  third = "Total $30,000 + unvalued: 1/3 each of savings ($30,000) and anything else"
  half = "Total $45,000 + unvalued: 1/2 each of savings ($45,000) and anything else"
  sixth = "Total $15,000 + unvalued: 1/6 each of savings ($15,000) and anything else"
  two_thirds = "Total $60,000 + unvalued: 2/3 each of savings ($60,000) and anything else"
  expect desk.without(["Ann", "Di"]) == ["Bob: {third}", "Cy: {third}", "Ed: {third}"]
  expect desk.without(["Ann", "Di", "Ed"]) == ["Bob: {half}", "Cy: {half}"]
  expect desk.without(["Ann", "Bob"]) == ["Cy: {two_thirds}", "Di: {sixth}", "Ed: {sixth}"]
}

test "anyone's share goes to the remainder, but not the remainder's own" {
  wishes = """
    I leave my car to Di.
    I leave the remainder to Ann and Bob.
    If anyone dies first, their share goes to the remainder.
    """

  var desk = Desk(wishes)
  half = "1/2 each of car and anything else"
  expect desk.without(["Di"]) == ["Ann: {half}", "Bob: {half}"]
  expect desk.gaps()[0]
    == "Left to nobody if Ann is absent: 1/2 of anything else. Ann has no substitute for it."
  expect desk.lines_noting("circle").is_empty()

  var closed =
    Desk("{wishes}\nIf anyone dies first, their share of the remainder goes to the others.")
  expect closed.without(["Di", "Ann"]) == ["Bob: car and anything else"]
}

test "a last resort leaves a circle, a double promise and what isn't given as gaps" {
  var desk = Desk("""
    I leave my car to Ann.
    If Ann dies first, her share goes to Bob.
    If Bob dies first, his share goes to Ann.
    I leave my boat to Cy.
    I leave my boat to Di.
    I leave half of the remainder to Ed.
    {to_oxfam}
    """)

  both =
    "Left to nobody if Ed and Oxfam are absent: 1/2 of anything else. Ed has no substitute for it."
  expect desk.gaps() == [
    "Promised twice: boat. The gifts of boat come to 2 times the whole.",
    "Left to nobody: 1/2 of anything else. No gift of the remainder covers it.",
    "Left to nobody if Ann and Bob are absent: car. The substitutes go in a circle.",
    both,
  ]

  expect desk.lines_noting(both) == [6, 7]
  expect desk.without(["Ed"]).has("Oxfam: 1/2 of anything else")
}

test "a sum with no others goes to the last resort, and not to those with an empty gift" {
  var desk = Desk("""
    I have $900 in savings.
    I leave $900 from my savings to Ann.
    I leave the rest of my savings to Bob and Cy.
    If anyone dies first, their share goes to the others.
    {to_oxfam}
    """)

  expect desk.without(["Ann"]) == ["Oxfam: Total $900: savings ($900)", "Nobody: anything else"]
  expect says(desk.press(""), "[ ] Bob nothing [ ] Cy nothing")
  expect desk.lines_noting("? The other gifts leave nothing for this.") == [3]
}

test "a share that goes equally to the others isn't counted, though the gifts are equal" {
  gift = "I leave everything to Ann, Bob and Cy."
  refused = each(
    "If Ann dies first, her share goes equally to the others.",
    "If Ann dies first, her share goes to the survivors in equal shares.",
    "If anyone dies first, their share goes to the others equally.",
  )

  var desk = Desk("{gift}\n{refused}")
  hint = "The others share in proportion to their gifts. "
    + "Leave out the equal sharing, or name the people."
  expect desk.lines_noting("? Not counted. {hint}") == [2]
  expect desk.without(["Ann"]).last() == "Nobody: 1/3 of anything else"
}

test "named substitutes and a last resort still share equally" {
  var desk = Desk("""
    I leave everything to Ann.
    If Ann dies first, her share goes equally to Bob and Cy.
    If all else fails, everything goes equally to Oxfam and Unicef.
    """)

  half = "1/2 of anything else"
  expect desk.lines_noting("?").is_empty()
  expect desk.without(["Ann"]) == ["Bob: {half}", "Cy: {half}"]
  expect desk.without(["Ann", "Bob", "Cy"]) == ["Oxfam: {half}", "Unicef: {half}"]
}
