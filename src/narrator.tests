import ./hour { Hour }

pub fn watch(
  edit narrator: Narrator,
  minute: Minute,
  room: Room,
  take sights: List<Sight>,
) -> Report {
  narrator.witness(:wait, Turn { hour: Hour { minute, room }, deed: none, sights })
}

test "an event is new once, and is compared with the latest loop that saw its spot" {
  var narrator = Narrator()
  first = watch(edit narrator, 20, :terrace, [:scene(:pip_frees_dog)])
  expect first.new == [:scene(:pip_frees_dog)] and first.changes.is_empty()
  expect first.learned == [:knight]

  narrator.begin_loop()
  second = watch(edit narrator, 20, :terrace, [:scene(:dog_naps)])
  expect second.new == [:scene(:dog_naps)]
  expect second.changes == Changes { gained: second.sights, missing: first.sights }

  narrator.begin_loop()
  expect watch(edit narrator, 20, :cellar, []).changes.is_empty()

  narrator.begin_loop()
  fourth = watch(edit narrator, 20, :terrace, [:scene(:pip_frees_dog)])
  expect fourth.new.is_empty() and fourth.learned.is_empty()
  expect fourth.changes == Changes { gained: first.sights, missing: second.sights }
}

test "a lasting difference is told once in each stay" {
  var narrator = Narrator()
  for minute in 1..=4 { _ = watch(edit narrator, minute, :garden, [:guest(:teddy)]) }
  narrator.begin_loop()
  expect watch(edit narrator, 1, :garden, []).changes.missing == [:guest(:teddy)]
  expect watch(edit narrator, 2, :garden, []).changes.is_empty()
  _ = watch(edit narrator, 3, :kitchen, [])
  expect watch(edit narrator, 4, :garden, []).changes.missing == [:guest(:teddy)]
}

test "a gap in memory doesn't make an old difference news" {
  var narrator = Narrator()
  for minute in [1, 3] { _ = watch(edit narrator, minute, :garden, []) }
  narrator.begin_loop()
  expect watch(edit narrator, 1, :garden, [:guest(:ines)]).changes.gained == [:guest(:ines)]
  for minute in [2, 3] {
    expect watch(edit narrator, minute, :garden, [:guest(:ines)]).changes.is_empty()
  }
}

fn Narrator.ask_teddy(edit self, deed: Deed) -> DeedReport? {
  @witness(:talk(:teddy), Turn { hour: Hour {}, deed, sights: [] }).deed
}

test "an action's outcome is set beside its last one" {
  var narrator = Narrator()
  fine = Deed.teddy_is_fine
  frantic = Deed.teddy_is_frantic
  expect narrator.ask_teddy(fine) == DeedReport { deed: fine, is_new: true, last_time: none }
  expect narrator.ask_teddy(fine) == DeedReport { deed: fine, is_new: false, last_time: none }
  expect narrator.ask_teddy(frantic) == DeedReport { deed: frantic, is_new: true, last_time: fine }
}
