// The warnings about gifts and substitutes, as the margin and the status line give them.
import ./desk { Desk }
import ./plan { Line }
import ./wording

// Things that aren't listed

test "a gift that's missing from a list of money alone is pointed out, and still counts" {
  var desk =
    Desk.with_savings(["I leave my savings account to Ann.", "I leave my residuary estate to Bob."])

  expect desk.shares() == [
    "Ann: savings account",
    "Bob: Total $60,000 + unvalued: savings ($60,000) and anything else",
  ]
  expect desk.lines_noting("isn't among the things you own. Check the spelling.") == [2]
  expect desk.press("").contains("Check line 2.")
}

type Thing = savings | cash | car

type Statement =
  | owns(Thing)
  | has_money_in(Thing)
  | leaves(Thing, Thing)
  | leaves_half(Thing)
  | unreadable_list(Thing)

type Statements = List<Statement> where it.size <= 6

fn Statement.text(self) -> Text {
  match self {
    :owns(thing) => "I own my {thing}."
    :has_money_in(thing) => "I have $10 in {thing}."
    :leaves(one, other) => "I leave my {one} and my {other} to Ann."
    :leaves_half(thing) => "I leave half of my {thing} equally to Ann and Bob."
    :unreadable_list(thing) => "I own some of my {thing}."
  }
}

test "once anything is listed, just the gifts that aren't are pointed out" (said: Statements) {
  var desk = Desk(said.map(statement => statement.text()).join("\n"), (200, 30))
  listed = said.filter_map(statement => match statement {
    :owns(thing) => some(thing)
    :has_money_in(thing) if said.count(other => other == statement) == 1 => some(thing)
    else => none
  })

  var warned = List<Line>()
  for line, statement in said {
    given: List<Thing> = match statement {
      :leaves(one, other) => [one, other]
      :leaves_half(thing) => [thing]
      else => []
    }

    for thing in Thing.all {
      is_missing = not listed.is_empty() and given.has(thing) and not listed.has(thing)
      expect desk.lines_noting("\"{thing}\" isn't among the things").has(line + 1) == is_missing
      if is_missing { warned.push_unique(line) }
    }
  }

  screen = desk.press("")
  if warned.is_empty() {
    expect not screen.contains("Check line")
  } else {
    expect screen.contains("Check {wording.lines(warned)}.")
  }
}

// Empty gifts

fn after_sum_for_ann(sum: Str, gift: Str) -> Desk {
  Desk("I have $60,000 in savings and my car.\nI leave {sum} from my savings to Ann.\n{gift}")
}

test "an empty gift beside another is named, and the sentence still counts" {
  gift = each(
    "I leave my car and the rest of my savings to Bob.",
    "I leave the rest of my savings and all of my car to Bob.",
  )

  var desk = after_sum_for_ann("$60,000", gift)
  expect desk.lines_noting("? The other gifts leave nothing of savings.") == [3]
  expect desk.lines_noting("→ Bob: car") == [3] and desk.press("").contains("Check line 3.")

  enough = after_sum_for_ann("$50,000", gift)
  expect enough.lines_noting("?").is_empty()
  expect enough.shares()[1] == "Bob: Total $10,000 + unvalued: 1/6 of savings ($10,000); car"
}

test "an empty gift by itself has a warning, even if the others come to too much" {
  sum = each("$60,000", "$70,000")
  var desk = after_sum_for_ann(sum, "I leave the rest of my savings to Bob.")
  expect desk.lines_noting("? The other gifts leave nothing for this.") == [3]
  expect desk.press("").contains("Check line 3.")
}

test "a gift of the remainder is questioned if everything is already given" {
  var desk = Desk("I leave everything to Ann.\nI leave the remainder to Bob.")
  expect desk.shares() == ["Ann: anything else", "Bob: "]
  expect desk.lines_noting("? The other gifts leave nothing for this.") == [2]
  expect desk.press("").contains("Check line 2.")

  twice = Desk("{desk.app.page.text()}\nI leave the remainder to Cy.")
  expect twice.lines_noting("? The other gifts leave nothing for this.") == [2, 3]
}

test "an empty gift of the remainder beside another is named too" {
  desk =
    Desk("I leave half of everything to Ann.\nI leave the remainder and half of everything to Bob.")
  expect desk.lines_noting("? The other gifts leave nothing of the remainder.") == [2]
}

type Part = all_of(Thing) | half_of(Thing) | sum_from(Thing) | rest_of(Thing) | half_of_everything
type Parts = List<Part> where 1 <= it.size <= 3
type Sentences = List<Parts> where it.size <= 4

fn Part.text(self) -> Text {
  match self {
    :all_of(thing) => "all of my {thing}"
    :half_of(thing) => "half of my {thing}"
    :sum_from(thing) => "$1 from my {thing}"
    :rest_of(thing) => "the rest of my {thing}"
    :half_of_everything => "half of everything"
  }
}

// Each thing is worth $4.
fn Part.dollars_of(self, thing: Thing) -> Int {
  match self {
    :all_of(given) if given == thing => 4
    :half_of(given) if given == thing => 2
    :sum_from(given) if given == thing => 1
    :half_of_everything => 2
    else => 0
  }
}

test "a gift of the rest has a warning just if there's none, whatever it's written with" (
  sentences: Sentences,
) {
  gifts = sentences.map(parts => "I leave {parts.map(part => part.text()).join(" and ")} to Ann.\n")
  var desk = Desk("{gifts.join("")}I have $4 in savings, $4 in cash and $4 in my car.", (200, 30))
  _ = desk.without(each([], ["Ann"]))

  var warned = List<Line>()
  for line, parts in sentences {
    expected = parts.filter_map(part => {
      :rest_of(thing) = part else return none
      if sentences.sum(all => all.sum(other => other.dollars_of(thing))) < 4 { return none }
      "The other gifts leave nothing {if parts.size == 1 { "for this" } else { "of {thing}" }}."
    })

    warnings = desk.app.margin.beside(line).filter(note => note.tone is :warning | :refusal)
    expect warnings.map(note => note.text).sorted() == expected.sorted()
    if not expected.is_empty() { warned.push(line) }
  }

  status: Text = if warned.is_empty() { "Check line" } else { "Check {wording.lines(warned)}." }
  expect desk.press("").contains(status) != warned.is_empty()
}

// Substitutes

test "a substitute whom an exception cuts off has no warning, as README.md's limits say" {
  var desk = Desk("""
    I leave my car to Ann.
    If Ann dies first, her share goes to Ed.
    If Ann dies first, her share of my car goes to Di.
    If Ed dies first, his share of my car goes to Cy.
    """)

  expect desk.lines_noting("Cy in place of Ed") == [4] and desk.lines_noting("?").is_empty()
  expect not desk.press("").contains("Check line")
}
