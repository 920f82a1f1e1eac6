// The ways to say "the remainder" and "everything".
import ./words { Words }

pub type Meaning = remainder | everything

// A phrase that's `whole_only` may also begin a thing's name, as in "the balance bike", so it
// counts only where the name would end. No name can begin with any of the others.
//
// A share can be sent only to a phrase that `is_heir`. "The rest" isn't, since it could also mean
// the other people.
//
// The first row that fits is taken, so a phrase has to come before any that it begins with.
pub table Phrase      | text: Str                    | meaning: Meaning | whole_only: Bool | is_heir: Bool {
  remainder_of_estate | "the remainder of my estate" | :remainder       | true             | false
  residue_of_estate   | "the residue of my estate"   | :remainder       | true             | false
  rest_of_estate      | "the rest of my estate"      | :remainder       | true             | false
  residuary_estate    | "my residuary estate"        | :remainder       | true             | true
  balance             | "the balance"                | :remainder       | true             | true
  remainder           | "the remainder"              | :remainder       | false            | true
  residue             | "the residue"                | :remainder       | false            | true
  rest                | "the rest"                   | :remainder       | false            | false
  everything_else     | "everything else"            | :remainder       | false            | false
  anything_else       | "anything else"              | :remainder       | false            | false
  everything_i_own    | "everything i own"           | :everything      | false            | false
  everything          | "everything"                 | :everything      | false            | false
  estate              | "my estate"                  | :everything      | true             | false
  entire_estate       | "my entire estate"           | :everything      | true             | false
  whole_estate        | "my whole estate"            | :everything      | true             | false
  all_my_property     | "all my property"            | :everything      | true             | false
  all_of_my_property  | "all of my property"         | :everything      | true             | false
  all_my_assets       | "all my assets"              | :everything      | true             | false
  all_of_my_assets    | "all of my assets"           | :everything      | true             | false
}

// Returns the phrase that comes next, if any does. `ends` are the words that would end a name.
pub fn next(words: Words, ends: [Str]) -> Phrase? {
  Phrase.all.first_where(phrase => phrase.is_next(words, ends))
}

// Steps over the phrase that comes next, if any does, and returns what it means.
pub fn accept(edit words: Words, ends: [Str]) -> Meaning? {
  phrase = try next(words, ends)
  _ = words.accept([phrase.text])
  phrase.meaning
}

// Steps over a phrase that a share can be sent to, and returns false if none comes next.
pub fn accept_heir(edit words: Words, ends: [Str]) -> Bool {
  heir = Phrase.all.first_where(phrase => phrase.is_heir and phrase.is_next(words, ends))
    else return false
  words.accept([heir.text])
}

fn Phrase.is_next(self, words: Words, ends: [Str]) -> Bool {
  words.starts_with(@text) and (not @whole_only or words.starts_with_whole([@text], ends))
}
