test "each scene shrinks to a short phrase of its own" {
  scene = each(Scene.all)
  words = scene_words(scene)
  expect words.phrase.size <= 50 and words.full.size > 2 * words.phrase.size
  expect Scene.all.count(other => scene_words(other).phrase == words.phrase) == 1
}
