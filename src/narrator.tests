import ./hour { Hour }

fn Narrator.watch(edit self, minute: Minute, room: Room, take sights: List<Sight>) -> Report {
  @witness(:wait, Turn { hour: Hour { minute, room }, deed: none, sights })
}

test "an event is new once, and is compared with the latest loop that saw its spot" {
  var narrator = Narrator()
  first = narrator.watch(20, :terrace, [:scene(:pip_frees_dog)])
  expect first.new == [:scene(:pip_frees_dog)] and first.changes.is_empty()
  expect first.learned == [:knight]

  narrator.begin_loop()
  second = narrator.watch(20, :terrace, [:scene(:dog_naps)])
  expect second.new == [:scene(:dog_naps)]
  expect second.changes == Changes { gained: second.sights, missing: first.sights }

  narrator.begin_loop()
  expect narrator.watch(20, :cellar, []).changes.is_empty()

  narrator.begin_loop()
  fourth = narrator.watch(20, :terrace, [:scene(:pip_frees_dog)])
  expect fourth.new.is_empty() and fourth.learned.is_empty()
  expect fourth.changes == Changes { gained: first.sights, missing: second.sights }
}

test "a lasting difference is told once in each stay" {
  var narrator = Narrator()
  for minute in 1..=4 { _ = narrator.watch(minute, :garden, [:guest(:teddy)]) }
  narrator.begin_loop()
  expect narrator.watch(1, :garden, []).changes.missing == [:guest(:teddy)]
  expect narrator.watch(2, :garden, []).changes.is_empty()
  _ = narrator.watch(3, :kitchen, [])
  expect narrator.watch(4, :garden, []).changes.missing == [:guest(:teddy)]
}

test "a gap in memory doesn't make an old difference news" {
  var narrator = Narrator()
  for minute in [1, 3] { _ = narrator.watch(minute, :garden, []) }
  narrator.begin_loop()
  expect narrator.watch(1, :garden, [:guest(:ines)]).changes.gained == [:guest(:ines)]
  for minute in [2, 3] {
    expect narrator.watch(minute, :garden, [:guest(:ines)]).changes.is_empty()
  }
}

fn Narrator.ask_teddy(edit self, deed: Deed) -> DeedReport? {
  @witness(:talk(:teddy), Turn { hour: Hour {}, deed, sights: [] }).deed
}

test "an action's outcome is set beside its last one" {
  var narrator = Narrator()
  fine = Deed.teddy_is_fine
  frantic = Deed.teddy_is_frantic
  expect narrator.ask_teddy(fine) == DeedReport { deed: fine, is_new: true, last_time: none }
  expect narrator.ask_teddy(fine) == DeedReport { deed: fine, is_new: false, last_time: none }
  expect narrator.ask_teddy(frantic) == DeedReport { deed: frantic, is_new: true, last_time: fine }
}

test "an abridged report keeps what's new or different, and a minute with neither has none" {
  var narrator = Narrator()
  expect narrator.watch(1, :garden, []).abridged()?.is_new_room == true
  expect narrator.watch(2, :garden, [:guest(:teddy)]).abridged()?.appeared == [:guest(:teddy)]
  expect narrator.watch(3, :garden, [:guest(:teddy), :guest(:pip)]).abridged()?.new
    == [:guest(:pip)]

  narrator.begin_loop()
  expect narrator.watch(2, :garden, [:guest(:teddy)]).abridged() is none

  narrator.begin_loop()
  changed = narrator.watch(2, :garden, [:guest(:teddy), :guest(:pip)])
  expect changed.abridged() == Report { ..changed, appeared: [:guest(:pip)] }

  narrator.begin_loop()
  missed = narrator.watch(3, :garden, [:guest(:teddy)])
  expect missed.changes.missing == [:guest(:pip)]
  expect missed.abridged() == Report { ..missed, appeared: [] }
}

test "an abridged report keeps an action only if its outcome is new or different" {
  var narrator = Narrator()
  for (deed, is_kept) in [
    (Deed.teddy_is_fine, true),
    (Deed.teddy_is_fine, false),
    (Deed.teddy_is_frantic, true),
    (Deed.teddy_is_fine, true),
  ] {
    report = narrator.witness(:talk(:teddy), Turn { hour: Hour {}, deed, sights: [] })
    expect report.abridged() == if is_kept { some(report) } else { none }
  }
}

test "a new spot isn't abridged, and is skipped only if nothing happens there" {
  var narrator = Narrator()
  _ = narrator.watch(1, :garden, [:guest(:teddy)])
  narrator.begin_loop()
  entered = narrator.watch(2, :garden, [])
  joined = narrator.watch(3, :garden, [:guest(:teddy)])
  expect entered.abridged() == entered and joined.abridged() == joined
  expect narrator.watch(4, :garden, [:guest(:teddy)]).abridged() is none
}

test "what becomes of the tower is never abridged" {
  var narrator = Narrator()
  for _ in 0..2 {
    narrator.begin_loop()
    report = narrator.watch(60, :ballroom, [:tower_stands, :fate(:pip_honored)])
    expect report.abridged() == report
  }
}
