import ./helpers { handover }
import ./planner

fn ring(names: [Text]) -> List<Text> {
  List.filled_by(names.size, at => handover(names[at], names[(at + 1) % names.size]))
}

fn family(size: Int) -> List<Text> { List.filled_by(size, at => "P{at}") }

// Lists who is absent for each circle, and then "partial" if the limit may have hidden one.
fn found(lines: [Text]) -> List<Text> {
  plan = planner.plan_of(lines.join("\n"))
  expect not plan.remarks.any(((_, remark)) => remark.is_refusal())
  var search = Search(plan), circles = List<Text>(), effort = 0
  while not search.is_done() {
    circle = search.step(edit effort) else continue
    circles.push(circle.absent.map(id => plan.people[id].text).join("+"))
  }

  if search.is_partial { circles + ["partial"] } else { circles }
}

const to_sam: List<Text> = ["I leave everything to Sam."]

test "separate circles behind one first choice are each found" {
  expect found(to_sam + [handover("Sam", "A and C")] + ring(["A", "B"]) + ring(["C", "D", "E"]))
    == ["Sam+A+B", "Sam+C+D+E"]
}

test "circles that are joined by another are each found" {
  lines = [
    handover("Sam", "A"),
    handover("A", "B"),
    handover("B", "A and C"),
    handover("C", "B and D"),
  ]
  expect found(to_sam + lines + [handover("D", "C")]) == ["Sam+A+B", "Sam+A+B+C+D"]
}

test "a circle is found by the gift that takes the fewest absences" {
  lines = ["I leave my car to Sam.", "If Sam dies first, his share of my car goes to A."]
  expect found(lines.map(line => copy line) + ["I leave the rest to B."] + ring(["A", "B", "C"]))
    == ["A+B+C"]
}

test "a circle may go through the remainder, or be reached through it" {
  lines = to_sam + [handover("Sam", "the remainder"), "I leave the rest to A.", handover("A", "B")]
  expect found(lines + [handover("B", "the remainder")]) == ["Sam+A+B"]
  expect found(lines + ring(["B", "C"])) == ["Sam+A+B+C"]
}

test "a circle may need the absence of someone who gets nothing" {
  expect found(to_sam + [handover("Sam", "A"), handover("A and Z", "Sam")]) == ["Sam+A+Z"]
}

test "a circle that's closed off on one way in is found by another" {
  lines =
    to_sam + ring(["A", "B"]) + [handover("X", "A"), handover("X and B", "Di"), handover("Y", "Z")]
  expect found(lines + [handover("Sam", "X")]).is_empty()
  expect found(lines + [handover("Sam", "X and Y"), handover("Z", "A")]) == ["Sam+A+B+Y+Z"]
}

test "an overlap stops a circle, unless a further absence ends the overlap" {
  lines = to_sam + [
    handover("Sam", "A"),
    "If A and X both die first, half of their shares go to B.",
    handover("B and Y", "A"),
    handover("A and Y", "Di"),
  ]

  expect found(lines).is_empty()
  narrower = "If A, Y and Z all die first, half of their shares go to Di."
  expect found(lines + [narrower]) == ["Sam+A+X+B+Y+Z"]
}

test "a circle may be reached by a sentence about anyone, or go through one" {
  expect found(to_sam + [handover("anyone", "A")] + ring(["A", "B"])) == ["Sam+A+B"]
  expect found(to_sam + [handover("anyone", "A"), handover("A", "B")]) == ["Sam+A+B"]
  expect found(to_sam + [handover("anyone", each("Sam and A", "the others"))]).is_empty()
}

test "a long ring is found, however many of its people have gifts" {
  names = family(routes_per_place + 10)
  gift = "I leave everything to {names.first_items(each(1, names.size)).join(" and ")}."
  expect found([gift] + ring(names)) == [names.join("+")]
}

// There are 2 to the power of `depth` routes from Sam to End.
fn lattice(depth: Int) -> List<Text> {
  var lines = to_sam + [handover("Sam", "L1 and R1")]
  for at in 1..=depth {
    next = if at == depth { "End" } else { "L{at + 1} and R{at + 1}" }
    lines.extend([handover("L{at}", next), handover("R{at}", next)])
  }

  lines
}

test "many routes don't hide a circle behind them, or leave doubt that there's none" {
  expect found(lattice(12)).is_empty()
  expect found(lattice(12) + ring(["End", "A"])) is [circle] and circle.ends_with("End+A")
  expect found(lattice(12) + ring(["End", "A"]) + [handover("End and A", "Di")]).is_empty()
}

test "if routes are left untried it says so, and other circles are still found" {
  // Each way round is closed off, but only by its first and last people together.
  tangle = [handover("End", "Sam"), handover("L1 and End", "Di"), handover("R1 and End", "Di")]
  others = [handover("Di", "X")] + ring(["X", "Y"])
  expect found(lattice(8) + tangle).is_empty()
  expect found(lattice(9) + tangle) == ["partial"]
  expect found(lattice(9) + tangle + others) == ["Sam+L1+End+Di+X+Y", "partial"]
}
