// Otherwise a difference could be narrated in words that didn't show it.
test "different sights have different words" (one: Sight, other: Sight) {
  expect (sight_words(one).phrase == sight_words(other).phrase) == (one == other)
  expect (sight_words(one).full == sight_words(other).full) == (one == other)
}
