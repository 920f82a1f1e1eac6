test "no phrase is hidden by an earlier row" {
  phrase = each(Phrase.all)
  words = Words.of("{phrase.text} to Ann") else panic("it has no quotes")
  expect next(words, ["to"]) == phrase
}
