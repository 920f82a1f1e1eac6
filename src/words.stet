// Splits a line into words, and steps through them.
import unicode

// A comma is a word of its own, and so is a whole phrase in quotes.
pub data Word { text: Text, is_quoted: Bool = false }

// Returns true if this is one of the `choices`, in any case. A quoted word never is.
pub fn Word.is_one_of(self, choices: [Str]) -> Bool {
  not @is_quoted and choices.any(choice => @text.equals_no_case_ascii(choice))
}

pub type Words { all: List<Word>, at: Size = 0 } where at <= all.size

// Returns none if a quote is empty or isn't closed. The sentence's final period is dropped.
pub fn Words.of(line: Str) -> Words? {
  pieces = unicode.trim(line).trim_suffix(".").replace("“", `"`).replace("”", `"`)
  if pieces.count(`"`) % 2 == 1 { return none }

  var all = List<Word>(), is_quoted = false
  for piece in pieces.split('"') {
    if is_quoted {
      text = unicode.words(piece).join(" ").trim_chars(ascii_set(" .,"))
      if text.is_empty() { return none }
      all.push(Word { text, is_quoted })
      if piece.ends_with(",") { all.push(Word { text: "," }) }
    } else {
      for word in unicode.words(piece) { all.append(split_at_commas(word)) }
    }

    is_quoted = not is_quoted
  }

  Words { all }
}

// A comma between digits, as in $5,000, stays in its word.
fn split_at_commas(word: Str) -> List<Word> {
  var found = List<Word>(), start = 0
  for at, byte in word.bytes {
    is_in_number = 0 < at < word.size - 1 and word[at - 1].is_digit() and word[at + 1].is_digit()
    if byte != ',' or is_in_number { continue }
    if start < at { found.push(Word { text: word[start..at] }) }
    found.push(Word { text: "," })
    start = at + 1
  }

  if start < word.size { found.push(Word { text: word[start..] }) }
  found
}

pub fn Words.remaining(self) -> [Word] { @all[@at..] }

pub fn Words.is_done(self) -> Bool { @at == @all.size }

pub fn Words.peek(self) -> Word? { @all.get(@at) }

pub fn Words.skip(edit self, count: Size) { @at += count }

// Steps over the first of these phrases that comes next, and returns false if none does.
pub fn Words.accept(edit self, phrases: [Str]) -> Bool {
  phrase = phrases.first_where(phrase => @starts_with(phrase)) else return false
  @skip(phrase.words().count())
  true
}

// Like `accept`, but only for a phrase that's followed by one of the `ends`, or by nothing.
pub fn Words.accept_whole(edit self, phrases: [Str], ends: [Str]) -> Bool {
  @at = @end_of_whole(phrases, ends) else return false
  true
}

pub fn Words.starts_with(self, phrase: Str) -> Bool { @end_of(@at, phrase) is not none }

pub fn Words.starts_with_whole(self, phrases: [Str], ends: [Str]) -> Bool {
  @end_of_whole(phrases, ends) is not none
}

// Steps over the words before the next of the `stops`, or over all of them, and returns them.
pub fn Words.take_until(edit self, stops: [Str]) -> List<Word> {
  start = @at
  while not @is_stop(@at, stops) { @skip(1) }
  copy @all[start..@at]
}

// Returns the position after the phrase, or none if the phrase isn't at `start`.
fn Words.end_of(self, start: Size, phrase: Str) -> Size? {
  var at = start
  for expected in phrase.words() {
    if not (@all.get(at) is some(word) and word.is_one_of([expected])) { return none }
    at += 1
  }

  at
}

fn Words.end_of_whole(self, phrases: [Str], ends: [Str]) -> Size? {
  phrases.filter_map(phrase => @end_of(@at, phrase)).first_where(end => @is_stop(end, ends))
}

fn Words.is_stop(self, at: Size, stops: [Str]) -> Bool {
  at == @all.size or stops.any(stop => @end_of(at, stop) is not none)
}
