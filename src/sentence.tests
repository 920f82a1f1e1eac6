fn listed(people: [Name]) -> Text { people.map(person => person.text).join("+") }

fn shown_subject(subject: Subject) -> Text {
  match subject {
    :thing(name) => name.text
    :everything => "EVERYTHING"
    :remainder => "REMAINDER"
  }
}

fn shown_item(item: Item) -> Text {
  portion = match item.portion {
    :fraction(fraction) => "{fraction}"
    :money(money) => "{money}"
    :rest => "REST"
  }

  "{portion} {shown_subject(item.subject)}"
}

fn shown_possession(owned: Possession) -> Text {
  if owned.worth is some(worth) { "{owned.name.text}={worth}" } else { owned.name.text }
}

// Returns how the line was read, or why it wasn't.
fn reading(line: Str) -> Text {
  sentence = parse(line) catch problem { return problem.name }
  match sentence {
    :note => "note"
    :owns(possessions) => "owns {possessions.map(shown_possession).join("; ")}"
    :gives(items, recipients) => "{items.map(shown_item).join("; ")} > {listed(recipients)}"
    :substitutes(said) => {
      heirs = if said.heirs is :people(people) { listed(people) } else { "REMAINDER" }
      "{listed(said.absent)}: {said.fraction} {shown_subject(said.subject)} > {heirs}"
    }
  }
}

test "notes and blank lines" {
  expect reading(each("", " \t", `# Ask about "tax`, "  # I leave my car to Ann.")) == "note"
}

test "what she owns" {
  expect reading("I have $60,000 in savings, a.com, and my photo archive.")
    == "owns savings=$60,000; a.com; photo archive"
}

test "gifts" {
  expect reading("I leave my photo archive to Ann.") == "1 photo archive > Ann"
  expect reading("i give my car and boat to Ann") == "1 car; 1 boat > Ann"
  expect reading("I leave $500 from my savings to Ann.") == "$500 savings > Ann"
  expect reading("I leave the rest of my savings to Ann.") == "REST savings > Ann"
  expect reading("I leave half my car and all of my boat to Ann.") == "1/2 car; 1 boat > Ann"
  expect reading("I leave 10% of everything to the Red Cross.") == "1/10 EVERYTHING > the Red Cross"
  expect reading(`I leave my car to Ann, Bob and "Save the Children" in equal shares.`)
    == "1 car > Ann+Bob+Save the Children"
}

test "gifts of the remainder" {
  remainder = each("the remainder", "the rest", "everything else", "the rest of my estate")
  expect reading("I leave {remainder} to Ann.") == "1 REMAINDER > Ann"
  expect reading("I leave two thirds of {remainder} to Ann.") == "2/3 REMAINDER > Ann"
}

test "substitutes" {
  expect reading("If Ann dies first, her share goes to Bob.") == "Ann: 1 EVERYTHING > Bob"
  expect reading(
    "If Al dies before me then half of his share of my car goes to Bob and Cy instead."
  ) == "Al: 1/2 car > Bob+Cy"
  expect reading("If Ann and Bob both die first, their shares of the rest go to Cy.")
    == "Ann+Bob: 1 REMAINDER > Cy"
  expect reading("If the Zoo is absent, its gift goes to the remainder.")
    == "the Zoo: 1 EVERYTHING > REMAINDER"
}

test reading {
  "If Ann or Bob dies first, her share goes to Cy." => "no_name"
  "If Ann dies first, her share goes to the rest."  => "no_name"
  "If Ann dies, her share goes to Bob."             => "no_condition"
  "If Ann dies first, my car goes to Bob."          => "no_share"
  "If Ann and Bob die first, her share goes to Cy." => "not_their_share"
  "If Ann dies first, her share lapses."            => "no_heir"
  "Ann gets my car."                                => "unknown_start"
  `I leave my car to "Ann.`                         => "open_quote"
  "I leave my car to Ann. I leave my boat to Bob."  => "two_sentences"
  "I leave"                                         => "no_thing"
  "I leave nothing to Ann."                         => "no_thing"
  "I leave some of my savings to Ann."              => "no_thing"
  "I leave $5 from the remainder to Ann."           => "no_thing"
  "I leave $500 to Ann."                            => "no_source"
  "I have $500."                                    => "no_place"
  "I leave 0% of my car to Ann."                    => "zero_portion"
  "I leave half of my car and my boat to Ann."      => "unclear_portion"
  "I leave my car"                                  => "no_recipient"
  "I leave everything but my car to Ann."           => "no_recipient"
  "I leave half of the rest of my savings to Ann."  => "no_recipient"
  "I leave my car to Ann if she marries."           => "no_name"
  "I leave my car to Ann and my boat to Bob."       => "no_name"
  "I leave my car to Ann or Bob."                   => "no_name"
  "I leave my car to Smith, Ann."                   => "no_and"
  "I leave my car to Ann and ANN."                  => "repeated_name"
  "I leave my car to Ann in trust."                 => "extra_words"
}

test "any text is read or refused" (line: Text) {
  start = each("", "I own ", "I leave ", "I leave my car to ", "If ", "If Ann dies first, ")
  expect not reading("{start}{line}").is_empty()
}
