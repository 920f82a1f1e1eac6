import ./words { Words }

fn words_of(text: Str) -> List<Word> {
  copy (Words.of(text) else panic("its quotes are closed")).remaining()
}

fn person_named(text: Str) -> Text { person(words_of(text))?.text else "refused" }

test person_named {
  "Ann"                        => "Ann"
  "Dr. Zoë d'Arcy-Lee"         => "Dr. Zoë d'Arcy-Lee"
  "the Friends of the Library" => "the Friends of the Library"
  "王芳"                       => "王芳"
  "अनीता"                      => "अनीता"
  `"my church"`                => "my church"
  ""                           => "refused"
  "my children"                => "refused"
  "Ann unless she remarries"   => "refused"
  "Ann for life"               => "refused"
  "ANN OR BOB"                 => "refused"
  "Ann & Bob"                  => "refused"
  "Ann/Bob"                    => "refused"
  "Ann 50"                     => "refused"
  "Jr."                        => "refused"
}

fn thing_named(text: Str) -> Text { thing(words_of(text))?.text else "refused" }

test thing_named {
  "my 1967 guitar"              => "1967 guitar"
  "500 dollars"                 => "refused"
  "no children"                 => "refused"
  "it"                          => "refused"
  "my photo archive"            => "photo archive"
  "example.com"                 => "example.com"
  `my "letters to and from Al"` => "letters to and from Al"
  "my"                          => "refused"
  "my savings except the bonds" => "refused"
  "most of my savings"          => "refused"
  "my remaining savings"        => "refused"
  "my savings ($500)"           => "refused"
}

test "spellings of one name have one key" {
  expect Name("The St. Mary’s Hospice").key == Name("St Mary's hospice").key
  expect Name("Zoë").key == Name("ZOE\u{308}").key
  expect Name("Ann").key != Name("Anne").key
  expect Name("a.bc").key != Name("ab.c").key
}

type Letter = a | j | s
type Initials = List<Letter> where 1 <= it.size <= 4
type Spelling = closed_up | periods | spaces | periods_and_spaces

fn spell(initials: Initials, spelling: Spelling) -> Text {
  letters = initials.map(letter => letter.name.upper_ascii())
  match spelling {
    :closed_up => letters.join("")
    :periods => "{letters.join(".")}."
    :spaces => letters.join(" ")
    :periods_and_spaces => "{letters.join(". ")}."
  }
}

test "initials match if their letters do, however they're set" (one: Initials, other: Initials) {
  first = spell(one, each(Spelling.all))
  spelling = each(Spelling.all)
  for (before, after) in [("", ""), ("the ", ""), ("", " Smith"), ("Dr. Ann ", " Lee")] {
    key = Name("{before}{first}{after}").key
    expect key == Name("{before}{spell(one, spelling)}{after}").key
    expect (key == Name("{before}{spell(other, spelling)}{after}").key) == (one == other)
  }
}
