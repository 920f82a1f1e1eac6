// Reads one line as one sentence. A line that doesn't fit a pattern exactly is refused with a hint.
import ./fraction { Fraction }
import ./names { Name }
import ./phrases
import ./quantity { Money, read_fraction, read_money }
import ./words { Words }

pub type Sentence =
  | note
  | owns(List<Possession>)
  | gives(items: List<Item>, recipients: List<Name>)
  | substitutes(Substitution)
  | last_resort(List<Name>)

pub data Possession { name: Name, worth: Money? = none }

pub data Item { portion: Portion, subject: Subject }

// `rest` is what the other gifts of the same thing leave.
pub type Portion = fraction(Fraction) | money(Money) | rest

pub type Subject = thing(Name) | everything | remainder

// If all of the `absent` die first, this fraction of their shares of `subject` goes to `heirs`.
// A sentence about "anyone" has no `absent`.
pub data Substitution { absent: List<Name>, fraction: Fraction, subject: Subject, heirs: Heirs }

pub type Heirs = people(List<Name>) | remainder | others

pub table Unreadable | hint: Str {
  unknown_start      | `Begin with "I own", "I leave" or "If", or with # for a note.`
  open_quote         | "Put a name between a pair of quotes."
  two_sentences      | "Put each sentence on a line of its own."
  no_thing           | `Name a thing, as in "my savings". Put an unusual name in quotes.`
  no_source          | `Say where the money is, as in "$500 from my savings".`
  no_place           | `Say where the money is, as in "$500 in savings".`
  unclear_worth      | `Give each thing its own worth, or put "my" before one that has none.`
  needs_lawyer       | "This is a matter for the lawyer. Only outright gifts are worked out here."
  zero_portion       | "A gift has to be more than nothing."
  unclear_portion    | `Say how much of each thing, as in "half of my car and all of my boat".`
  no_recipient       | `Go on with "to" and a name.`
  no_name            | "Give a name with capitals, or in quotes, and no conditions."
  no_and             | `Put "and" before the last item of a list.`
  repeated_name      | "This names the same person twice."
  no_condition       | `Go on with "dies first", or for two people "both die first".`
  no_share           | `Go on with "her share", or "his share of my car".`
  not_their_share    | `Write "their shares", since this is about more than one person.`
  no_heir            | `Go on with "goes to" and a name, or "goes to the remainder".`
  equal_others       | "The others share in proportion to their gifts. Leave out the equal sharing, or name the people."
  no_last_resort     | `Go on with "everything goes to" and a name.`
  extra_words        | "The sentence should end after its last name."
}

// How a sentence may begin. The first row that fits is taken.
table Opening | text: Str {
  own         | "i own"
  have        | "i have"
  leave       | "i leave"
  give        | "i give"
  last_resort | "if all else fails"
  condition   | "if"
}

// People who are listed together share equally, and any of these may say so.
const equal_sharing: [Str] = ["equally", "in equal shares"]

const equally_to: List<Text> = equal_sharing.map(sharing => "{sharing} to")
const comma_equally: List<Text> = equal_sharing.map(sharing => ", {sharing}")

const to_phrases: List<Str> = ["to"] + equally_to.map(phrase => phrase[..])
const equal_endings: List<Str> = equal_sharing + comma_equally.map(phrase => phrase[..])

// "In" ends a name whatever follows it, so that "to Ann in June" is told where to stop.
const recipient_ends: List<Str> = ["in", "instead"] + equal_sharing

const goes: [Str] = ["goes", "go"]

const thing_ends: List<Str> = [",", "and"] + goes + to_phrases

const absent_ends: [Str] = ["dies", "die", "is", "are", "both", "all"]

const conditions: [Str] = [
  "dies first", "die first", "dies before me", "die before me", "is absent", "are absent",
  "are both absent", "are all absent",
]

const condition_ends: [Str] = [", then", ",", "then"]

const legal_terms: [Str] = ["jointly", "in trust", "for life", "per stirpes", "per capita"]

// Before any other word, a term is part of a name, as in "my shares in Trust Bank".
const legal_term_ends: [Str] = [
  ",", "and", "to", "equally", "for", "in", "instead", "until", "with",
]

pub fn parse(line: Str) -> Sentence {
  if line.trim().starts_with("#") { return :note }
  var words = Words.of(line) else fail Unreadable.open_quote
  if words.is_done() { return :note }
  if has_second_sentence(words) { fail Unreadable.two_sentences }

  opening = Opening.all.first_where(opening => words.starts_with(opening.text))
    else fail Unreadable.unknown_start
  _ = words.accept([opening.text])

  // A list of what I own gives nothing on any terms, so there they're only part of a name.
  if opening is not :own | :have and has_legal_term(words) { fail Unreadable.needs_lawyer }

  sentence: Sentence = match opening {
    :own | :have => :owns(read_possessions(edit words))
    :leave | :give => read_gift(edit words)
    :last_resort => :last_resort(read_last_resort(edit words))
    :condition => :substitutes(read_substitution(edit words))
  }

  if not words.is_done() { fail Unreadable.extra_words }
  sentence
}

fn has_second_sentence(words: Words) -> Bool {
  all = words.remaining()
  any at in 1..all.size {
    all[at - 1].text.ends_with(".") and all[at].is_one_of(["i", "if"])
  }
}

// Reads "A", "A and B" or "A, B and C".
fn read_list<T: Owned>(
  edit words: Words,
  read_item: fn(edit Words) -> T fails Unreadable,
) -> List<T> {
  var items: List<T> = [read_item(edit words)], is_complete = true
  while words.starts_with(",") or words.starts_with("and") {
    is_complete = words.accept([", and", "and"])
    if not is_complete { words.skip(1) }
    items.push(read_item(edit words))
  }

  if not is_complete { fail Unreadable.no_and }
  items
}

fn read_possessions(edit words: Words) -> List<Possession> {
  var follows_worth = false
  read_list(edit words, (edit rest) => {
    worth = read_money(edit rest)
    if worth is not none and not rest.accept(["in"]) { fail Unreadable.no_place }
    is_bare = worth is none and not names.determiners.any(word => rest.starts_with(word))
    :thing(name) = read_subject(edit rest) else fail Unreadable.no_thing

    // In "$5 in stocks and bonds", the worth may or may not be of the bonds too.
    if is_bare and follows_worth { fail Unreadable.unclear_worth }
    follows_worth = worth is not none
    Possession { name, worth }
  })
}

fn has_legal_term(take words: Words) -> Bool {
  while not words.is_done() {
    if words.starts_with_whole(legal_terms, legal_term_ends) { return true }
    words.skip(1)
  }

  false
}

fn read_gift(edit words: Words) -> Sentence {
  var follows_portion = false
  items = read_list(edit words, (edit rest) => {
    portion = read_portion(edit rest)

    // In "half of my car and my boat", the half may or may not be of the boat too.
    if portion is none and follows_portion { fail Unreadable.unclear_portion }
    follows_portion = portion is some(given) and given != :fraction(Fraction.of(1))
    subject = read_subject(edit rest)
    if portion is some(:money(_) | :rest) and subject is not :thing(_) { fail Unreadable.no_thing }
    Item { portion: portion else :fraction(Fraction.of(1)), subject }
  })

  if not words.accept(to_phrases) { fail Unreadable.no_recipient }
  :gives(items, read_recipients(edit words))
}

// Returns none if the words don't say how much.
fn read_portion(edit words: Words) -> Portion? {
  // "All my property" and "the rest of my estate" begin as portions do, but the subject needs all
  // of their words.
  if phrases.next(words, thing_ends) is some(phrase) and phrase.whole_only {
    return if words.starts_with("all") { :fraction(Fraction.of(1)) } else { none }
  }

  if words.accept(["all of", "all"]) { return :fraction(Fraction.of(1)) }
  if read_money(edit words) is some(money) {
    if money.amount.is_zero() { fail Unreadable.zero_portion }
    if not words.accept(["from", "of"]) { fail Unreadable.no_source }
    return :money(money)
  }

  if read_fraction_of(edit words) is some(fraction) { return :fraction(fraction) }
  if words.accept(["the rest of", "the remainder of"]) { :rest } else { none }
}

fn read_fraction_of(edit words: Words) -> Fraction? {
  fraction = try read_fraction(edit words)
  if fraction.is_zero() { fail Unreadable.zero_portion }
  _ = words.accept(["of"])
  fraction
}

fn read_subject(edit words: Words) -> Subject {
  match phrases.accept(edit words, thing_ends) {
    some(:remainder) => :remainder
    some(:everything) => :everything
    none => :thing(names.thing(words.take_until(thing_ends)) else fail Unreadable.no_thing)
  }
}

fn read_substitution(edit words: Words) -> Substitution {
  is_for_anyone = words.accept_whole(["anyone"], absent_ends)
  absent: List<Name> = if is_for_anyone { [] } else { read_people(edit words, absent_ends) }
  _ = words.accept(["both", "all"])
  if not words.accept(conditions) { fail Unreadable.no_condition }
  _ = words.accept(condition_ends)

  fraction = read_fraction_of(edit words) else Fraction.of(1)
  is_singular = words.accept(["her", "his", "its"])
  if is_singular and absent.size > 1 { fail Unreadable.not_their_share }
  has_owner = is_singular or words.accept(["their"])
  if not (has_owner and words.accept(["share", "shares", "gift", "gifts"])) {
    fail Unreadable.no_share
  }

  subject: Subject = if words.accept(["of"]) { read_subject(edit words) } else { :everything }
  Substitution { absent, fraction, subject, heirs: read_heirs(edit words) }
}

fn read_last_resort(edit words: Words) -> List<Name> {
  _ = words.accept(condition_ends)
  is_pattern = phrases.accept(edit words, goes) == :everything
    and words.accept(goes)
    and words.accept(to_phrases)
  if not is_pattern { fail Unreadable.no_last_resort }

  // "The Balance" would otherwise pass for a name.
  if phrases.accept_heir(edit words, ["instead"]) { fail Unreadable.no_name }
  people = read_recipients(edit words)
  _ = words.accept(["instead"])
  people
}

fn read_heirs(edit words: Words) -> Heirs {
  if not words.accept(goes) { fail Unreadable.no_heir }
  is_equally_to = not words.starts_with("to")
  if not words.accept(to_phrases) { fail Unreadable.no_heir }

  heirs: Heirs = if phrases.accept_heir(edit words, ["instead"]) {
    :remainder
  } else if words.accept_whole(["the others", "the survivors"], ["instead"] + equal_endings) {
    :others
  } else {
    :people(read_recipients(edit words))
  }

  _ = words.accept(["instead"])
  if heirs is :others and (is_equally_to or words.accept(equal_endings)) {
    fail Unreadable.equal_others
  }

  heirs
}

fn read_recipients(edit words: Words) -> List<Name> {
  recipients = read_people(edit words, recipient_ends)
  _ = words.accept(equal_sharing)
  recipients
}

fn read_people(edit words: Words, stops: [Str]) -> List<Name> {
  people = read_list(edit words, (edit rest) => {
    names.person(rest.take_until([",", "and"] + stops)) else fail Unreadable.no_name
  })

  if Set.of(people.map(person => person.key)).size < people.size { fail Unreadable.repeated_name }
  people
}
