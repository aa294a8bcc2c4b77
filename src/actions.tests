test "an action needs its guest, its item or its door" {
  expect attempt(Hour {}, :talk(:teddy)) fails :guest_absent(:teddy)
  expect attempt(Hour {}, :give(:sausage, :pip)) fails :not_carried(:sausage)
  expect attempt(Hour {}, :get(:ice)) fails :item_absent(:ice)
  expect attempt(Hour {}, :go(:terrace)) fails :no_door(:terrace)
  expect attempt(Hour { room: :ballroom }, :close_curtains) fails :no_open_curtains
}

test "a sausage only lures a dog who's free to follow" {
  var hour = Hour { room: :terrace, dog: :tied }
  hour.pick_up(:sausage)
  expect attempt(hour, :give(:sausage, :admiral)) == :feed_dog
  hour.dog = :loose
  expect attempt(hour, :use(:sausage)) == :lure_dog
}

test "Odile has to be told before half past" {
  expect attempt(Hour { room: :terrace, minute: 29 }, :tell(:odile, :letter)) == :tell_odile
  expect attempt(Hour { room: :terrace, minute: 30 }, :tell(:odile, :letter)) == :tell_odile_late
}

test "there's only one ring" {
  var hour = Hour { room: :garden, ring: :lost }
  Deed.fish_out_ring.apply(edit hour)
  expect attempt(hour, :get(:ring)) fails :already_carried(:ring)
  Deed.return_ring.apply(edit hour)
  expect attempt(hour, :get(:ring)) fails :item_absent(:ring)
}

test "whatever is used or given is gone, unless it slips its knot" (hour: Hour, guest: Guest) {
  for item in Item.all {
    for action in [Action.use(item), :give(item, guest)] {
      deed =
        (attempt(hour, action) catch _ { continue }) else panic("only a wait or a walk has none")
      var after = copy hour
      deed.apply(edit after)
      expect after.is_carrying(item) == (deed is :fumble_knot)
    }
  }
}
