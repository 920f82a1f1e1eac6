import /test/keys { ctrl_end, enter, escape, space, tab }
import ./desk { Desk, in_dialog, row_with, says }

const house_wishes = """
  I have $240,000 in savings and $410,000 in my house.
  I leave my house to Tom.
  I leave $30,000 from my savings to Tom.
  I leave the remainder to Ann and Bob.
  """

test "each row begins with its total, in the list and in full, but the margin has none" {
  var desk = Desk(house_wishes)
  toms = "Total $440,000: 1/8 of savings ($30,000); house ($410,000)"
  half = "Total $105,000 + unvalued: 7/16 of savings ($105,000); 1/2 of anything else"
  expect desk.shares() == ["Tom: {toms}", "Ann: {half}", "Bob: {half}"]
  expect row_with(desk.press(tab), "[ ] Tom").contains(toms)
  expect says(in_dialog(desk.press("m")), "Tom: {toms}")
  expect desk.lines_noting("Total").is_empty() and not desk.gaps().any(gap => gap.contains("Total"))
}

test "totals follow the marks of absence" {
  var desk = Desk(house_wishes)
  screen = desk.press("{tab}{space}")
  expect says(screen, "[x] Tom absent [ ] Ann") and says(screen, "Nobody Total $440,000: 1/8")
  expect says(in_dialog(desk.press("m")), "Tom: absent Nobody: Total $440,000: 1/8")

  _ = desk.press("m{escape}")
  passed_on = desk.press("{ctrl_end}{enter}If Tom dies first, his share goes to the remainder.")
  for name in ["Ann", "Bob"] {
    expect says(passed_on, "[ ] {name} Total $325,000 + unvalued: ")
  }

  expect desk.app.roster.unassigned is none
}

test "dollars come before pounds, and aren't added to them" {
  desk = Desk("""
    I have £9,000 in bonds, $60,000 in savings and £1,000 in cash.
    I leave everything to Ann and Bob.
    """)

  half = "Total $30,000 + £5,000 + unvalued: "
    + "1/2 each of bonds (£4,500), savings ($30,000), cash (£500) and anything else"
  expect desk.shares() == ["Ann: {half}", "Bob: {half}"]
}

test "three thirds make an exact total" {
  gifts = ["savings", "bonds", "cash"].map(thing => "I leave my {thing} to Ann, Bob and Cy.")
  desk = Desk("I have $100 in savings, $100 in bonds and $100 in cash.\n{gifts.join("\n")}")
  third =
    "Total $100: 1/3 each of savings (about $33.33), bonds (about $33.33) and cash (about $33.33)"
  expect desk.shares() == ["Ann: {third}", "Bob: {third}", "Cy: {third}", "Nobody: anything else"]
}

test "a worth of 0 has a total, and a row with no worth has none" {
  var desk = Desk("""
    I have $0 in savings, $800 in bonds and my car.
    I leave my car to Ann.
    I leave my savings to Bob.
    I leave my bonds to Cy.
    I leave my bonds to Di.
    """)

  rows = "[ ] Ann car [ ] Bob Total $0: savings ($0) [ ] Cy nothing [ ] Di nothing "
    + "✗ Nobody Total $800 + unvalued: bonds ($800) and anything else"
  expect says(desk.press(""), rows)
}
