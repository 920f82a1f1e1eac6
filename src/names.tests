import ./words { Words }

fn words_of(text: Str) -> List<Word> {
  copy (Words.of(text) else panic("its quotes are closed")).remaining()
}

fn person_named(text: Str) -> Text { person(words_of(text))?.text else "refused" }

test person_named {
  "Ann"                        => "Ann"
  "Dr. Zoë d'Arcy-Lee"         => "Dr. Zoë d'Arcy-Lee"
  "the Friends of the Library" => "the Friends of the Library"
  "王芳"                       => "王芳"
  "अनीता"                      => "अनीता"
  `"my church"`                => "my church"
  ""                           => "refused"
  "my children"                => "refused"
  "Ann unless she remarries"   => "refused"
  "Ann for life"               => "refused"
  "ANN OR BOB"                 => "refused"
  "Ann & Bob"                  => "refused"
  "Ann/Bob"                    => "refused"
  "Ann 50"                     => "refused"
  "Jr."                        => "refused"
}

fn thing_named(text: Str) -> Text { thing(words_of(text))?.text else "refused" }

test thing_named {
  "my 1967 guitar"              => "1967 guitar"
  "500 dollars"                 => "refused"
  "no children"                 => "refused"
  "it"                          => "refused"
  "my photo archive"            => "photo archive"
  "example.com"                 => "example.com"
  `my "letters to and from Al"` => "letters to and from Al"
  "my"                          => "refused"
  "my savings except the bonds" => "refused"
  "most of my savings"          => "refused"
  "my remaining savings"        => "refused"
  "my savings ($500)"           => "refused"
}

test "spellings of one name have one key" {
  expect Name("The St. Mary’s Hospice").key == Name("St Mary's hospice").key
  expect Name("Zoë").key == Name("ZOE\u{308}").key
  expect Name("Ann").key != Name("Anne").key
  expect Name("a.bc").key != Name("ab.c").key
}
