import ./desk { Desk }

const circle_reason = "The substitutes go in a circle."

test "a smaller circle inside a listed one isn't put down to all of its absences" {
  desk = Desk("""
    I leave everything to Ann and Bob.
    If Ann dies first, her share goes to Bob.
    If Bob dies first, his share goes to Cy.
    If Cy dies first, his share goes to Di.
    If Di dies first, her share goes to Ann and Bob.
    """)

  gap = "Left to nobody if Ann, Bob, Cy and Di are absent: 3/4 of anything else. {circle_reason}"
  expect desk.gaps() == [gap] and desk.lines_noting(gap) == [1, 2, 3, 4, 5]
}

test "of two circles by one sentence, each is put down to just the absences that it needs" {
  // The last line overlaps the one before it, so no share of the remainder goes round Ann's circle.
  desk = Desk("""
    I leave my car to Cy.
    I leave the remainder to Bob.
    If Cy dies first, his share of my car goes to Ann and Bob.
    If Ann and Bob both die first, their shares go to Ann and Bob.
    If Ann dies first, her share of the remainder goes to Di.
    """)

  expect desk.gaps().filter(gap => gap.ends_with(circle_reason)) == [
    "Left to nobody if Bob and Ann are absent: 1/2 of anything else. {circle_reason}",
    "Left to nobody if Cy, Bob and Ann are absent: car. {circle_reason}",
  ]
}
