fn listed(people: [Name]) -> Text { people.map(person => person.text).join("+") }

fn shown_subject(subject: Subject) -> Text {
  match subject {
    :thing(name) => name.text
    :everything => "EVERYTHING"
    :remainder => "REMAINDER"
  }
}

fn shown_item(item: Item) -> Text {
  portion = match item.portion {
    :fraction(fraction) => "{fraction}"
    :money(money) => "{money}"
    :rest => "REST"
  }

  "{portion} {shown_subject(item.subject)}"
}

fn shown_possession(owned: Possession) -> Text {
  if owned.worth is some(worth) { "{owned.name.text}={worth}" } else { owned.name.text }
}

// Returns how the line was read, or why it wasn't.
fn reading(line: Str) -> Text {
  sentence = parse(line) catch problem { return problem.name }
  match sentence {
    :note => "note"
    :owns(possessions) => "owns {possessions.map(shown_possession).join("; ")}"
    :gives(items, recipients) => "{items.map(shown_item).join("; ")} > {listed(recipients)}"
    :last_resort(people) => "LAST > {listed(people)}"
    :substitutes(said) => {
      heirs: Text = match said.heirs {
        :people(people) => listed(people)
        :remainder => "REMAINDER"
        :others => "OTHERS"
      }

      absent: Text = if said.absent.is_empty() { "ANYONE" } else { listed(said.absent) }
      "{absent}: {said.fraction} {shown_subject(said.subject)} > {heirs}"
    }
  }
}

// Each pattern, and each hint

test "a note or a blank line says nothing" {
  expect reading(each("", " \t", `# Ask about "tax`, "  # I leave my car to Ann.")) == "note"
}

test "a gift is read as its portions, things and recipients" {
  expect reading("I leave my photo archive to Ann.") == "1 photo archive > Ann"
  expect reading("i give my car and boat to Ann") == "1 car; 1 boat > Ann"
  expect reading("I leave $500 from my savings to Ann.") == "$500 savings > Ann"
  expect reading("I leave the rest of my savings to Ann.") == "REST savings > Ann"
  expect reading("I leave half my car and all of my boat to Ann.") == "1/2 car; 1 boat > Ann"
  expect reading("I leave 10% of everything to the Red Cross.") == "1/10 EVERYTHING > the Red Cross"
  expect reading(`I leave my car to Ann, Bob and "Save the Children" in equal shares.`)
    == "1 car > Ann+Bob+Save the Children"
}

test "a substitute's sentence is read as who is absent, which share and its heirs" {
  expect reading("If Ann dies first, her share goes to Bob.") == "Ann: 1 EVERYTHING > Bob"
  expect reading(
    "If Al dies before me then half of his share of my car goes to Bob and Cy instead."
  ) == "Al: 1/2 car > Bob+Cy"
  expect reading("If Ann and Bob both die first, their shares of the rest go to Cy.")
    == "Ann+Bob: 1 REMAINDER > Cy"
  expect reading("If the Zoo is absent, its gift goes to the remainder.")
    == "the Zoo: 1 EVERYTHING > REMAINDER"
}

test reading {
  "If Ann or Bob dies first, her share goes to Cy." => "no_name"
  "If Ann dies first, her share goes to the rest."  => "no_name"
  "If Ann dies, her share goes to Bob."             => "no_condition"
  "If Ann dies first, my car goes to Bob."          => "no_share"
  "If Ann and Bob die first, her share goes to Cy." => "not_their_share"
  "If Ann dies first, her share lapses."            => "no_heir"
  "Ann gets my car."                                => "unknown_start"
  `I leave my car to "Ann.`                         => "open_quote"
  "I leave my car to Ann. I leave my boat to Bob."  => "two_sentences"
  "I leave"                                         => "no_thing"
  "I leave nothing to Ann."                         => "no_thing"
  "I leave some of my savings to Ann."              => "no_thing"
  "I leave $5 from the remainder to Ann."           => "no_thing"
  "I leave $500 to Ann."                            => "no_source"
  "I have $500."                                    => "no_place"
  "I leave 0% of my car to Ann."                    => "zero_portion"
  "I leave half of my car and my boat to Ann."      => "unclear_portion"
  "I leave my car"                                  => "no_recipient"
  "I leave everything but my car to Ann."           => "no_recipient"
  "I leave half of the rest of my savings to Ann."  => "no_recipient"
  "I leave my car to Ann if she marries."           => "no_name"
  "I leave my car to Ann and my boat to Bob."       => "no_name"
  "I leave my car to Ann or Bob."                   => "no_name"
  "I leave my car to Smith, Ann."                   => "no_and"
  "I leave my car to Ann and ANN."                  => "repeated_name"
  "I leave my car to Ann in trust."                 => "needs_lawyer"
  "I leave my car to Ann in June."                  => "extra_words"
}

test "any text is read or refused" (line: Text) {
  start = each(
    "",
    "I own ",
    "I leave ",
    "I leave my car to ",
    "If ",
    "If Ann dies first, ",
    "If all else fails, ",
  )
  expect not reading("{start}{line}").is_empty()
}

// Lists of what I own

test "a list gives each thing that I own, and any worth" {
  expect reading("I have $60,000 in savings, my photo archive, and a.com.")
    == "owns savings=$60,000; photo archive; a.com"
}

fn list_reading(list: Str) -> Text { reading("I have {list}.").trim_prefix("owns ") }

test list_reading {
  "$60,000 in savings and my car"       => "savings=$60,000; car"
  "$900 in savings, my car and boat"    => "savings=$900; car; boat"
  "$800 in stocks and $200 in bonds"    => "stocks=$800; bonds=$200"
  "my car and boat"                     => "car; boat"
  `$60,000 in "stocks and bonds"`       => "stocks and bonds=$60,000"
  "$5 in cash and"                      => "no_thing"
  "$5 in cash and $1.5 million in gold" => "no_thing"
}

// Ways to write a thing in a list, and whether a worth before it could be taken to cover it too.
table Listing | written: Str    | shown: Str      | may_share_worth: Bool {
  valued      | "$5 in cash"    | "cash=$5"       | false
  valued_mine | "£0 in my gold" | "gold=£0"       | false
  mine        | "my car"        | "car"           | false
  ours        | "Our house"     | "house"         | false
  definite    | "THE boat"      | "boat"          | false
  mine_quoted | `my "R and D"`  | "R and D"       | false
  bare        | "bonds"         | "bonds"         | true
  like_the    | "theatre seats" | "theatre seats" | true
  quoted      | `"my way"`      | "my way"        | true
  quoted_the  | `"the"`         | "the"           | true
}

type Listings = List<Listing> where 1 <= it.size <= 5

test "a list is counted just if each worth in it can only be of one thing" (listings: Listings) {
  (start, comma) = (each("I own", "I have"), each(", ", " and ", ", and "))
  written = listings.map(listing => listing.written)
  last = written.size - 1
  list: Text = if last == 0 {
    written[0]
  } else {
    "{written[..last].join(comma)} and {written[last]}"
  }

  is_unclear = any at in 0..last {
    listings[at].shown.has('=') and listings[at + 1].may_share_worth
  }

  expect reading("{start} {list}.")
    == if is_unclear {
      "unclear_worth"
    } else {
      "owns {listings.map(listing => listing.shown).join("; ")}"
    }
}

// Names

test "the letters after a name aren't another person" {
  expect reading("I leave my car to John Smith, III and Bob.") == "no_name"
  expect reading("I leave my car to Ann Lee, M.D. and Bob.") == "no_name"
}

test "however the letters after a name are written, and wherever, they aren't a person" {
  letters = each(
    "Jr",
    "Sr",
    "II",
    "III",
    "IV",
    "Esq",
    "M.D",
    "Ph.D",
    "D.D.S",
    "R.N",
    "C.P.A",
    "O.B.E",
    "Inc",
    "Ltd",
    "Co",
    "Corp",
    "L.L.C",
    "L.L.P",
    "P.L.C",
  )

  bare = letters.replace(".", "")
  for written in [bare, bare.upper_ascii(), "{letters}."] {
    name = "Lee, {written}"
    expect reading("I leave my car to {name} and Bob.") == "no_name"
    expect reading("I leave my car to Bob, {name}, and Cy.") == "no_name"
    expect reading("If {name} and Bob die first, their shares go to Cy.") == "no_name"
    expect reading("If Cy dies first, his share goes to {name} and Bob.") == "no_name"

    // Without the comma, or in quotes, it's one person.
    expect reading("I leave my car to Lee {written} and Bob.") == "1 car > Lee {written}+Bob"
    expect reading("I leave my car to \"{name}\" and Bob.") == "1 car > {name.trim_suffix(".")}+Bob"
  }
}

test "a name may begin like the letters after one, or be initials" {
  expect reading("I leave my car to Ann, Md. Rahman, JJ and MIT.")
    == "1 car > Ann+Md. Rahman+JJ+MIT"
}

test "No One isn't a person" {
  expect reading("I leave my car to No One.") == "no_name"
  expect reading("If Ann dies first, her share goes to NONE.") == "no_name"
  expect reading(`I leave my car to "No One".`) == "1 car > No One"
  expect reading("I leave my car to Peter Noone.") == "1 car > Peter Noone"
}

// Each place where a name can stand is marked with @.
const name_places: [Str] = [
  "I own @.",
  "I have $5 in my car and $5 in @.",
  "I leave @ to Ann.",
  "I leave half of @ equally to Ann.",
  "I leave my car to @.",
  "I leave my car to the @ in equal shares.",
  "I leave my car to @ and Bob.",
  "I leave my car to Ann, @, and Bob.",
  "If @ dies first, her share goes to Bob.",
  "If Ann and @ both die first, their shares go to Bob.",
  "If Ann dies first, her share of @ goes to Bob.",
  "If Ann dies first, her share goes to @ instead.",
]

// Returns the text with a capital wherever these bits are set.
fn in_mixed_case(text: Str, capitals: u16) -> Text {
  List
    .filled_by(text.size, at => {
      if (capitals >> (at % 16)) % 2 == 1 {
        text[at..at + 1].upper_ascii()
      } else {
        text[at..at + 1].lower_ascii()
      }
    })
    .join("")
}

test "each word for nobody is refused as Nobody is, wherever it stands and in any case" (
  capitals: u16,
) {
  word = in_mixed_case(each("no one", "no-one", "none"), capitals)
  for place in name_places {
    refusal = reading(place.replace("@", "Nobody"))
    expect refusal == "no_name" or refusal == "no_thing"
    expect reading(place.replace("@", word)) == refusal

    // In quotes, or in a longer name, it's read as any other name is.
    usual = place.replace("the @", "@")
    for (written, name) in [
      ("\"{word}\"", word),
      ("Al {word.upper_ascii()}", "Al {word.upper_ascii()}"),
    ] {
      expect reading(usual.replace("@", written))
        == reading(usual.replace("@", "Zed")).replace("Zed", name)
    }
  }
}

// The others

test "a share can go to the others wherever it can go to the remainder" {
  others = each("the others", "the survivors", "The Others", "THE SURVIVORS")
  for line in [
    "If Ann dies first, her share goes to @.",
    "If Ann is absent then half of her share of my car goes to @ instead.",
    "If Ann and Bob both die first, their shares of the rest go to @.",
  ] {
    expect reading(line.replace("@", others))
      == reading(line.replace("@", "the remainder")).replace("> REMAINDER", "> OTHERS")
  }
}

// Each way to say that those at @ share equally.
const equal_sharings: [Str] = [
  "equally to @",
  "in equal shares to @",
  "to @ equally",
  "to @ in equal shares",
  "to @, equally",
  "to @, in equal shares",
  "equally to @ instead",
  "to @ equally instead",
  "to @ instead in equal shares",
  "equally to @ in equal shares",
]

test "the others can't share equally, and leaving that out mends the sentence" (capitals: u16) {
  others = each("the others", "the survivors")
  for start in [
    "If Ann dies first, her share goes",
    "If anyone is absent then half of their share of my car goes",
    "If Ann and Bob both die first, their shares of the rest go",
  ] {
    for sharing in equal_sharings {
      ending = in_mixed_case(sharing.replace("@", others), capitals)
      expect reading("{start} {ending}.") == "equal_others"
    }

    expect reading("{start} to {others}.").ends_with("> OTHERS")
  }
}

test "where the others can't stand at all, equal sharing doesn't change the hint" {
  sharing = each(equal_sharings)
  for (start, heirs) in [
    ("I leave my car", "the others"),
    ("If all else fails, everything goes", "the survivors"),
    ("If Ann dies first, her share goes", "the others and Bob"),
    ("If Ann dies first, her share goes", "Bob and the others"),
  ] {
    expect reading("{start} {sharing.replace("@", heirs)}.") == "no_name"
  }
}

test "the remainder, and a name that's like the others, can still share equally" {
  passed = "If Ann dies first, her share goes"
  expect reading("{passed} equally to the remainder.") == "Ann: 1 EVERYTHING > REMAINDER"
  for sharing in equal_sharings[..4] {
    expect reading("{passed} {sharing.replace("@", "the Survivors Trust and \"The Others\"")}.")
      == "Ann: 1 EVERYTHING > the Survivors Trust+The Others"
  }
}

test "the others aren't a person, in a gift or in a list of names" (capitals: u16) {
  word = in_mixed_case(each("others", "survivors"), capitals)
  for line in [
    "I leave my car to @.",
    "I leave my car to Ann, @, and Bob.",
    "If @ die first, their shares go to Bob.",
    "If Ann and @ both die first, their shares go to Bob.",
    "If Ann dies first, her share goes to Bob and @.",
    "If Ann dies first, her share goes to @ and Bob.",
  ] {
    expect reading(line.replace("@", word)) == "no_name"
    expect reading(line.replace("@", "the {word}")) == "no_name"
  }

  expect reading("If Ann dies first, her share goes to {word}.") == "no_name"
}

test "\"Others\" and \"Survivors\" can be in quotes, in a longer name, or a thing's name" {
  expect reading("I leave my car to the Survivors Trust.") == "1 car > the Survivors Trust"
  expect reading(`I leave my car to "The Others".`) == "1 car > The Others"
  expect reading("I leave my Survivors to Ann.") == "1 Survivors > Ann"

  passed = "If Ann dies first, her share goes to"
  expect reading("{passed} the Survivors Trust.") == "Ann: 1 EVERYTHING > the Survivors Trust"
  expect reading("{passed} \"The Others\".") == "Ann: 1 EVERYTHING > The Others"
}

// Anyone, and a last resort

test "a sentence about anyone is read as one about a person is" {
  condition = each("dies first,", "dies before me then", "is absent,", "dies,")
  share = each("their share", "half of her share of my car", "their gifts of the rest", "my car")
  heirs =
    each("Bob and Cy equally", "the remainder", "the others instead", "Bob for life", "anyone")
  rest = "{condition} {share} goes to {heirs}."
  for anyone in ["anyone", "Anyone"] {
    expect reading("If {anyone} {rest}") == reading("If Ann {rest}").replace("Ann:", "ANYONE:")
  }
}

test "anyone can't be listed with names" {
  absent = each("anyone and Ann", "Ann and anyone", "anyone, Ann and Bob", "anyone else")
  expect reading("If {absent} both die first, their shares go to Di.") == "no_name"
  expect reading(`If "Anyone" dies first, her share goes to Di.`) == "Anyone: 1 EVERYTHING > Di"
}

test "a last resort is read as its people" {
  expect reading("If all else fails, everything goes to Oxfam.") == "LAST > Oxfam"
  expect reading("if all else fails then my estate goes equally to Oxfam, Al and the Zoo instead")
    == "LAST > Oxfam+Al+the Zoo"
}

fn last_resort_reading(ending: Str) -> Text { reading("If all else fails, {ending}") }

test last_resort_reading {
  "everything goes to the others."        => "no_name"
  "everything goes to Al and the Others." => "no_name"
  "everything goes to the remainder."     => "no_name"
  "everything goes to The Balance."       => "no_name"
  "everything goes to anyone."            => "no_name"
  "everything goes to Al and AL."         => "repeated_name"
  "everything goes to Al in trust."       => "needs_lawyer"
  "everything goes to Al in June."        => "extra_words"
  "everything else goes to Al."           => "no_last_resort"
  "half of everything goes to Al."        => "no_last_resort"
  "my car goes to Al."                    => "no_last_resort"
  "everything goes"                       => "no_last_resort"
}

// Phrases for everything and for the remainder

fn all_phrases() -> List<Str> { phrases.Phrase.all.map(phrase => phrase.text) }

test "all or part of the remainder can be given, by any of its names" {
  remainder = each("the remainder", "the rest", "everything else", "the rest of my estate")
  expect reading("I leave {remainder} to Ann.") == "1 REMAINDER > Ann"
  expect reading("I leave two thirds of {remainder} to Ann.") == "2/3 REMAINDER > Ann"
}

// Each way to write what's given, and what it means.
const subjects: [(Str, Str)] = [
  ("my savings", "savings"),
  ("everything", "EVERYTHING"),
  ("my estate", "EVERYTHING"),
  ("my entire estate", "EVERYTHING"),
  ("My Whole Estate", "EVERYTHING"),
  ("all my property", "EVERYTHING"),
  ("all of my property", "EVERYTHING"),
  ("all my assets", "EVERYTHING"),
  ("all of my assets", "EVERYTHING"),
  ("the remainder", "REMAINDER"),
  ("the rest of my estate", "REMAINDER"),
  ("my residuary estate", "REMAINDER"),
  ("the balance", "REMAINDER"),
  // These only look like other wording.
  ("my property", "property"),
  ("my property in Spain", "property in Spain"),
  ("my whole estate in Spain", "whole estate in Spain"),
  ("the balance bike", "balance bike"),
  ("my jointly owned boat", "jointly owned boat"),
  ("my equally old car", "equally old car"),
  ("my shares in Trust Bank", "shares in Trust Bank"),
  ("my policy for life insurance", "policy for life insurance"),
  (`"the balance"`, "the balance"),
  (`"all my assets"`, "all my assets"),
  (`my "savings equally"`, "savings equally"),
  (`"Art for Life"`, "Art for Life"),
]

test "what's given means the same wherever it's written, and however it's shared" {
  (said, meant) = each(subjects)
  all_of_it = if said == "my property" { "EVERYTHING" } else { meant }
  for to in ["to", "equally to", "in equal shares to"] {
    expect reading("I leave {said} {to} Ann and Bob.") == "1 {meant} > Ann+Bob"
    expect reading("I leave half of {said} {to} Ann and Bob.") == "1/2 {meant} > Ann+Bob"
    expect reading("I leave all of {said} {to} Ann and Bob.") == "1 {all_of_it} > Ann+Bob"
    expect reading("I leave my car and {said} {to} Ann and Bob.") == "1 car; 1 {meant} > Ann+Bob"
    expect reading("I leave {said}, my car and my hat {to} Ann.") == "1 {meant}; 1 car; 1 hat > Ann"
    expect reading("If Cy dies first, his share of {said} goes {to} Ann and Bob.")
      == "Cy: 1 {meant} > Ann+Bob"
  }
}

test "a share can go to the remainder in other words, but a name stays a name" {
  passed = "If Ann dies first, her share goes to"
  for heir in ["the balance", "my residuary estate", "the balance instead"] {
    expect reading("{passed} {heir}.") == "Ann: 1 EVERYTHING > REMAINDER"
  }

  expect reading("{passed} the Balance Fund.") == "Ann: 1 EVERYTHING > the Balance Fund"
  expect reading("{passed} \"the balance\".") == "Ann: 1 EVERYTHING > the balance"
}

test "other words for everything or the remainder are never a thing that's owned or drawn on" {
  said = each("everything", "my entire estate", "all my assets", "the remainder", "the balance")
  expect reading("I own {said}.") == "no_thing"
  expect reading("I have $5 in {said} and my car.") == "no_thing"
  expect reading("I leave $5 from {said} to Ann.") == "no_thing"
  expect reading("I leave the rest of {said} to Ann.") == "no_thing"
}

test "my estate isn't a thing that can be listed" {
  expect reading("I own my estate and my car.") == "no_thing"
}

test "all of a property that's named is only that property" {
  expect reading("I leave {each("all", "all of")} my property in Spain equally to Ann and Bob.")
    == "1 property in Spain > Ann+Bob"
}

test "my estate is still everything before equal shares, and a trust is still for the lawyer" {
  expect reading("I leave my estate in equal shares to Ann and Bob.") == "1 EVERYTHING > Ann+Bob"
  expect reading("I leave my estate in trust to Ann.") == "needs_lawyer"
}

test "whatever can be listed as a thing is that thing when it's given" {
  for said in subjects.map(subject => subject.0) + all_phrases() {
    given = reading("I leave {said} to Ann.")
    if reading("I own {said}.").strip_prefix("owns ") is some(thing) {
      expect given == "1 {thing} > Ann"
    } else {
      expect given == "1 EVERYTHING > Ann" or given == "1 REMAINDER > Ann"
    }
  }
}

// Each place where a thing can stand is marked with @.
const thing_places: [Str] = [
  "I have $5 in @ and my hat.",
  "I leave @ to Ann.",
  "I leave my hat and @ in equal shares to Ann and Bob.",
  "I leave all of @ to Ann.",
  "I leave half of @ to Ann.",
  "I leave 10% @ to Ann.",
  "I leave $5 from @ to Ann.",
  "I leave the rest of @ to Ann.",
  "I leave the remainder of @, my hat and my boat to Ann.",
  "I leave the residue of @ to Ann.",
  "I leave half of the rest of @ to Ann.",
  "If Ann dies first, her share of @ goes to Bob.",
  "If Ann dies first, her share of the rest of @ goes to Bob.",
  "If all else fails, @ goes to Bob.",
]

test "a listed thing whose name begins like a phrase is read as any other thing, wherever it is" {
  ending = each("car", "in Scotland", "in equal parts", "for sale", "2")
  for phrase in all_phrases() {
    said = "{phrase.trim_prefix("all ").trim_prefix("of ")} {ending}"
    thing = copy (reading("I own {said}.").strip_prefix("owns ") else continue)
    for place in thing_places {
      expect reading(place.replace("@", said))
        == reading(place.replace("@", "my zither")).replace("zither", thing)
    }
  }
}

// Legal terms

test "no gift is counted on terms that need a lawyer, whatever is given" {
  (said, _) = each(subjects)
  for terms in ["jointly", "in trust", "For Life", "equally in trust", "for life in equal shares"] {
    for ending in ["to Ann and Bob", "and my car to Ann", "for Ann", "with Bob to Ann", ""] {
      expect reading("I leave {said} {terms} {ending}.") == "needs_lawyer"
      expect reading("I leave half of {said}, {terms}, {ending}.") == "needs_lawyer"
    }
  }
}

test "no share is counted on terms that need a lawyer, after whichever name they stand" {
  terms = each(
    "jointly",
    "Jointly",
    "in trust",
    "In Trust",
    "for life",
    "For Life",
    "per stirpes",
    "Per Stirpes",
    "per capita",
    "Per Capita",
  )
  start = each("I leave my car to", "If Cy dies first, his share goes to")
  for heirs in ["Ann {terms}", "Ann {terms} and Bob", "Ann, {terms}, and Bob", `"Al" ` + terms] {
    for ending in [".", " equally.", " instead."] {
      line = "{start} {heirs}{ending}"
      expect reading(line) == "needs_lawyer" and reading(line.upper_ascii()) == "needs_lawyer"
    }
  }
}

test "a legal term in capitals isn't part of the recipient's name" {
  expect reading("I LEAVE MY HOUSE TO ANN FOR LIFE.") == "needs_lawyer"
  expect reading("I leave my boat to Ann and Bob Jointly.") == "needs_lawyer"
}

test "a recipient's name may have a legal term in it, if it goes on or is in quotes" {
  expect reading("I leave my car to the Fit For Life Club.") == "1 car > the Fit For Life Club"
  expect reading(`I leave my car to "Water For Life".`) == "1 car > Water For Life"
}

test "per stirpes and per capita are matters for the lawyer, and not part of a person" {
  expect reading("I leave my boat to Ann per stirpes.") == "needs_lawyer"
  expect reading("I leave my boat to Ann Per Stirpes.") == "needs_lawyer"
  expect reading("If Ann dies first, her share goes to Bob and Cy per capita.") == "needs_lawyer"
  expect reading("I leave my Per Capita Fund shares to Ann.") == "1 Per Capita Fund shares > Ann"
}

test "each legal term is read as \"for life\" is, wherever it stands" {
  term = each("PER STIRPES", "PER CAPITA")
  for place in name_places {
    for name in ["@", "Al @", "Al, @,", "@ Fund", "Al @ With Cy", "Al @ For Cy", `"Al @"`] {
      line = place.replace("@", name)
      expect reading(line.replace("@", term))
        == reading(line.replace("@", "FOR LIFE")).replace("FOR LIFE", term)
    }
  }
}
