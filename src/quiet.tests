import ./actions { Deed }
import ./hour { Hour }
import ./narrator { Narrator, watch }
import ./turns { Turn }

test "an abridged report keeps what's new or different, and a minute with neither has none" {
  var narrator = Narrator()
  expect abridged(watch(edit narrator, 1, :garden, []))?.is_new_room == true
  expect abridged(watch(edit narrator, 2, :garden, [:guest(:teddy)]))?.appeared == [:guest(:teddy)]
  expect abridged(watch(edit narrator, 3, :garden, [:guest(:teddy), :guest(:pip)]))?.new
    == [:guest(:pip)]

  narrator.begin_loop()
  expect abridged(watch(edit narrator, 2, :garden, [:guest(:teddy)])) is none

  narrator.begin_loop()
  changed = watch(edit narrator, 2, :garden, [:guest(:teddy), :guest(:pip)])
  expect abridged(changed) == Report { ..changed, appeared: [:guest(:pip)] }

  narrator.begin_loop()
  missed = watch(edit narrator, 3, :garden, [:guest(:teddy)])
  expect missed.changes.missing == [:guest(:pip)]
  expect abridged(missed) == Report { ..missed, appeared: [] }
}

test "an abridged report keeps an action only if its outcome is new or different" {
  var narrator = Narrator()
  for (deed, is_kept) in [
    (Deed.teddy_is_fine, true),
    (Deed.teddy_is_fine, false),
    (Deed.teddy_is_frantic, true),
    (Deed.teddy_is_fine, true),
  ] {
    report = narrator.witness(:talk(:teddy), Turn { hour: Hour {}, deed, sights: [] })
    expect abridged(report) == if is_kept { some(report) } else { none }
  }
}

test "a new spot isn't abridged, and is skipped only if nothing happens there" {
  var narrator = Narrator()
  _ = watch(edit narrator, 1, :garden, [:guest(:teddy)])
  narrator.begin_loop()
  entered = watch(edit narrator, 2, :garden, [])
  joined = watch(edit narrator, 3, :garden, [:guest(:teddy)])
  expect abridged(entered) == entered and abridged(joined) == joined
  expect abridged(watch(edit narrator, 4, :garden, [:guest(:teddy)])) is none
}

test "what becomes of the tower is never abridged" {
  var narrator = Narrator()
  for _ in 0..2 {
    narrator.begin_loop()
    report = watch(edit narrator, 60, :ballroom, [:tower_stands, :fate(:pip_honored)])
    expect abridged(report) == report
  }
}
