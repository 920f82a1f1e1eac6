// What may be the name of a person or a thing, and when two names are the same.
//
// The rules are strict so that a condition, as in "Ann unless she remarries", is refused and isn't
// taken for part of a name. Any name at all can be written in quotes.
import unicode
import ./words { Word }

// `key` is equal for two spellings of the same name.
pub data Name { text: Text, key: Text }

pub fn Name.new(text: Str) -> Name {
  var key = "", follows_initials = false
  for spelled in unicode.name_key(text).replace("’", "'").words() {
    // Initials run together, so that "J. R.", "J.R." and "JR" are the same.
    word = spelled.trim_suffix(".")
    is_initials =
      word.split('.').all(piece => piece.char_list() is [one] and unicode.is_letter(one))
    if not key.is_empty() and not (is_initials and follows_initials) { key.add(" ") }
    key.add(if is_initials { word.replace(".", "") } else { word })
    follows_initials = is_initials
  }

  Name { text, key: key.trim_prefix("the ") }
}

// These words change what a sentence means, so no name has them.
const reserved: [Str] = [
  "after", "all", "and", "anyone", "before", "but", "each", "else", "everyone", "everything",
  "except", "excluding", "half", "i", "if", "less", "minus", "my", "nobody", "not", "nothing",
  "only", "or", "other", "otherwise", "plus", "provided", "remainder", "remaining", "residue",
  "rest", "some", "than", "then", "to", "unless", "until", "when", "while", "without",
]

// These are the keys of other ways to say "nobody". They may be part of a name, but not all of it.
const nobodies: [Str] = ["no one", "no-one", "none"]

// These are the keys of "the others", who are never one person.
const others: [Str] = ["others", "survivors"]

// These may be in lower case inside a person's name, as in "the Friends of the Library".
const particles: [Str] = [
  "al", "bin", "da", "de", "del", "den", "der", "di", "du", "la", "of", "the", "van", "von",
]

// After a comma, one of these would look like another person.
const suffixes: [Str] = ["inc", "inc.", "jr", "jr.", "llc", "ltd", "ltd.", "sr", "sr."]

// So would these, with or without periods. But they may begin a name, as in "Md. Rahman".
const qualifications: [Str] = [
  "cbe", "co", "corp", "cpa", "dds", "esq", "ii", "iii", "iv", "jd", "kc", "llc", "llp", "mbe",
  "md", "obe", "phd", "plc", "qc", "rn",
]

pub const determiners: [Str] = ["my", "our", "the"]

// What begins with one of these, as "a dog" or "no children" does, isn't one particular thing.
const vague_starts: [Str] = [
  "a", "an", "any", "her", "his", "it", "its", "most", "no", "that", "their", "them", "this",
  "one", "two", "three", "four", "five", "six", "seven", "eight", "nine", "ten",
]

// A person's or an organization's name has capitals.
pub fn person(words: [Word]) -> Name? {
  if words is [only] and only.is_quoted { return Name(only.text) }
  last = try words.last()
  is_name = is_capitalized(last)
    and not words[0].is_one_of(suffixes)
    and not words.all(is_qualification)
    and words.all(word => is_plain(word) and (is_capitalized(word) or word.is_one_of(particles)))
  if not is_name { return none }
  name = try unquoted_name(words)
  if others.has(name.key) { none } else { name }
}

// A thing's name leaves out the "my" or "the" that it may begin with.
pub fn thing(words: [Word]) -> Name? {
  first = try words.first()
  if first.is_one_of(vague_starts) or not first.is_quoted and first.text[0].is_digit() {
    return none
  }

  own_words = if first.is_one_of(determiners) { words[1..] } else { words }
  if own_words is [only] and only.is_quoted { return Name(only.text) }
  is_name = not own_words.is_empty()
    and own_words.all(word => is_plain(word) and not word.is_one_of(determiners))
  if is_name { unquoted_name(own_words) } else { none }
}

fn unquoted_name(words: [Word]) -> Name? {
  name = Name(words.map(word => word.text).join(" "))
  if nobodies.has(name.key) { none } else { name }
}

fn is_qualification(word: Word) -> Bool {
  Word { ..word, text: word.text.replace(".", "") }.is_one_of(qualifications)
}

fn is_plain(word: Word) -> Bool {
  not word.is_quoted
    and not word.is_one_of(reserved)
    and word.text.char_list().all(is_name_char)
    and word.text.char_list().any(char => unicode.is_letter(char) or char.is_digit())
}

fn is_name_char(char: Char) -> Bool {
  char is '-' | '.' | '\'' | '’'
    or unicode.is_printable(char) and not unicode.is_punctuation_or_symbol(char)
}

// "d'Arcy" counts, and so does a word in a script that has no capitals.
fn is_capitalized(word: Word) -> Bool {
  chars = word.text.char_list()
  chars.any(unicode.is_letter) and (chars.any(unicode.is_upper) or not chars.any(unicode.is_lower))
}
