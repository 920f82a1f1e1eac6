import ./survey { Survey }

// Returns the notes beside the first line, with the people at these positions absent.
fn notes(lines: [Str], absent: [Int] = []) -> List<Text> {
  plan = Plan.of(lines.join("\n"))
  var survey = Survey(plan)
  survey.advance(plan, survey.circumstances.size)
  margin = Margin(plan, absent.map(at => plan.person_ids()[at]), survey.findings(), lines.size - 1)
  margin.beside(0).map(note => "{note.tone.mark} {note.text}")
}

test "a gift shows each recipient's share, and what it's worth" {
  expect notes([
    "I leave my car and $100 from my cash to Ann, Bob and Cy.",
    "I have $300 in cash and my car.",
  ])[0] == "→ Ann, Bob and Cy, each: 1/9 of cash (about $33.33); 1/3 of car"
  expect notes(["I leave a tenth of my car and a tenth of my car to Ann."])[0]
    == "→ Ann: 1/5 of car"
  expect notes(["I leave half of everything to Ann.", "I own my car."])[0]
    == "→ Ann: 1/2 each of car and anything else"
}

test "an absent person's gift shows where it goes instead" {
  lines = ["I leave the rest to Ann.", "If Ann dies first, her share goes to Bob and Cy."]
  expect notes(lines, [0, 1]) == [
    "→ Cy: 1/2 of the remainder",
    "✗ Nobody: 1/2 of the remainder. Bob has no substitute for it.",
    "! Left to nobody if Ann and Bob are absent: 1/2 of anything else. Bob has no substitute for it.",
    "! Left to nobody if Ann and Cy are absent: 1/2 of anything else. Cy has no substitute for it.",
  ]
}

test "a double promise gives nobody a share" {
  expect notes(["I leave my car to Ann.", "I leave half of my car to Bob."])
    == ["! Promised twice: car. The gifts of car come to 3/2 times the whole."]
}

test "a substitute's sentence shows the gaps that it's part of" {
  expect notes(["If Ann dies first, her share goes to Ann.", "I leave everything to Ann."]) == [
    "· Ann in place of Ann",
    "! Left to nobody if Ann is absent: anything else. The substitutes go in a circle.",
  ]
}

test "a gap that no sentence causes is at the end" {
  expect notes([""]) == ["! Left to nobody: anything else. No gift of the remainder covers it."]
  expect notes(["", ""]).is_empty()
}

test "gaps that don't fit are counted" {
  expect notes(["I leave everything to A, B, C, D and E."]).last() == "! And 2 more, under Gaps."
}

test "a sentence that does nothing says so" {
  expect notes(["I leave my car.", ""]) == [`? Not counted. Go on with "to" and a name.`]
  expect notes(["I leave the rest of my car to Bob.", "I leave my car to Ann."])
    == ["? The other gifts leave nothing for this."]
}

test "a list of property shows how it was read" {
  expect notes(["I own my photo and video archive."])[0] == "· photo; video archive"
}
