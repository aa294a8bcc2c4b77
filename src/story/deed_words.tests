test "each deed shrinks to a short phrase of its own" {
  deed = each(Deed.all)
  words = deed_words(deed)
  expect words.phrase.size <= 50 and words.full.size > 2 * words.phrase.size
  expect Deed.all.count(other => deed_words(other).phrase == words.phrase) == 1
}
