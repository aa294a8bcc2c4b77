test "nobody walks more than a room a minute" (before: Hour) {
  var after = copy before
  move_guests(edit after)
  expect Guest.all.all(guest => before.place_of(guest).distance(after.place_of(guest)) <= 1)
}

test "a disgraced Admiral keeps up with Odile" {
  var hour = Hour { minute: 30, dog: :in_disgrace, courtship: :hinted }
  move_guests(edit hour)
  expect hour.place_of(:odile) == :ballroom
  expect hour.place_of(:admiral) == :ballroom
}
