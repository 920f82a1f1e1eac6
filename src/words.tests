fn split(line: Str) -> Text {
  words = Words.of(line) else return "bad quotes"
  words.remaining().map(word => if word.is_quoted { "<{word.text}>" } else { word.text }).join("|")
}

test split {
  "  Ann,Bob, and Dr. Lee. "    => "Ann|,|Bob|,|and|Dr.|Lee"
  "$5,000, and example.com"     => "$5,000|,|and|example.com"
  `to "Friends  and Family".`   => "to|<Friends and Family>"
  "“the band,” and “the team.”" => "<the band>|,|and|<the team>"
  `to "Friends`                 => "bad quotes"
  `to " "`                      => "bad quotes"
}

test "a phrase is accepted whole, in any case, and never from inside quotes" {
  var words = Words.of(`Dies BEFORE me "and" Bob`) else panic("its quotes are closed")
  expect not words.accept(["dies first"])
  expect words.accept(["dies first", "dies before me"])
  expect not words.accept(["and"])
  expect words.take_until(["and"]).size == 2 and words.is_done()
}
