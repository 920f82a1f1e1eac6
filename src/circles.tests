fn passed(from: Str, to: Str) -> Text { "If {from} dies first, their share goes to {to}." }

fn ring(names: [Text]) -> List<Text> {
  List.filled_by(names.size, at => passed(names[at], names[(at + 1) % names.size]))
}

fn family(size: Int) -> List<Text> { List.filled_by(size, at => "P{at}") }

// Lists who is absent for each circle, and then "partial" if the limit may have hidden one.
fn found(lines: [Text]) -> List<Text> {
  plan = Plan.of(lines.join("\n"))
  expect not plan.remarks.any(((_, remark)) => remark.is_refusal())
  var search = Search(plan), circles = List<Text>(), effort = 0
  while not search.is_done() {
    circle = search.step(edit effort) else continue
    circles.push(circle.absent.map(id => plan.people[id].text).join("+"))
  }

  if search.is_partial { circles + ["partial"] } else { circles }
}

const to_sam: List<Text> = ["I leave everything to Sam."]

test "separate circles behind one first choice are each found" {
  expect found(to_sam + [passed("Sam", "A and C")] + ring(["A", "B"]) + ring(["C", "D", "E"]))
    == ["Sam+A+B", "Sam+C+D+E"]
}

test "circles that are joined by another are each found" {
  lines = [passed("Sam", "A"), passed("A", "B"), passed("B", "A and C"), passed("C", "B and D")]
  expect found(to_sam + lines + [passed("D", "C")]) == ["Sam+A+B", "Sam+A+B+C+D"]
}

test "a circle is found by the gift that takes the fewest absences" {
  lines = ["I leave my car to Sam.", "If Sam dies first, his share of my car goes to A."]
  expect found(lines.map(line => copy line) + ["I leave the rest to B."] + ring(["A", "B", "C"]))
    == ["A+B+C"]
}

test "a circle may go through the remainder, or be reached through it" {
  lines = to_sam + [passed("Sam", "the remainder"), "I leave the rest to A.", passed("A", "B")]
  expect found(lines + [passed("B", "the remainder")]) == ["Sam+A+B"]
  expect found(lines + ring(["B", "C"])) == ["Sam+A+B+C"]
}

test "a circle may need the absence of someone who gets nothing" {
  expect found(to_sam + [passed("Sam", "A"), passed("A and Z", "Sam")]) == ["Sam+A+Z"]
}

test "a circle that's closed off on one way in is found by another" {
  lines = to_sam + ring(["A", "B"]) + [passed("X", "A"), passed("X and B", "Di"), passed("Y", "Z")]
  expect found(lines + [passed("Sam", "X")]).is_empty()
  expect found(lines + [passed("Sam", "X and Y"), passed("Z", "A")]) == ["Sam+A+B+Y+Z"]
}

test "an overlap stops a circle, unless a further absence ends the overlap" {
  lines = to_sam + [
    passed("Sam", "A"),
    "If A and X both die first, half of their shares go to B.",
    passed("B and Y", "A"),
    passed("A and Y", "Di"),
  ]

  expect found(lines).is_empty()
  narrower = "If A, Y and Z all die first, half of their shares go to Di."
  expect found(lines + [narrower]) == ["Sam+A+X+B+Y+Z"]
}

test "a circle may be reached by a sentence about anyone, or go through one" {
  expect found(to_sam + [passed("anyone", "A")] + ring(["A", "B"])) == ["Sam+A+B"]
  expect found(to_sam + [passed("anyone", "A"), passed("A", "B")]) == ["Sam+A+B"]
  expect found(to_sam + [passed("anyone", each("Sam and A", "the others"))]).is_empty()
}

test "a long ring is found, however many of its people have gifts" {
  names = family(routes_per_place + 10)
  gift = "I leave everything to {names.first_items(each(1, names.size)).join(" and ")}."
  expect found([gift] + ring(names)) == [names.join("+")]
}

// There are 2 to the power of `depth` routes from Sam to End.
fn lattice(depth: Int) -> List<Text> {
  var lines = to_sam + [passed("Sam", "L1 and R1")]
  for at in 1..=depth {
    next = if at == depth { "End" } else { "L{at + 1} and R{at + 1}" }
    lines.extend([passed("L{at}", next), passed("R{at}", next)])
  }

  lines
}

test "many routes don't hide a circle behind them, or leave doubt that there's none" {
  expect found(lattice(12)).is_empty()
  expect found(lattice(12) + ring(["End", "A"])) is [circle] and circle.ends_with("End+A")
  expect found(lattice(12) + ring(["End", "A"]) + [passed("End and A", "Di")]).is_empty()
}

test "if routes are left untried it says so, and other circles are still found" {
  // Each way round is closed off, but only by its first and last people together.
  tangle = [passed("End", "Sam"), passed("L1 and End", "Di"), passed("R1 and End", "Di")]
  others = [passed("Di", "X")] + ring(["X", "Y"])
  expect found(lattice(8) + tangle).is_empty()
  expect found(lattice(9) + tangle) == ["partial"]
  expect found(lattice(9) + tangle + others) == ["Sam+L1+End+Di+X+Y", "partial"]
}
