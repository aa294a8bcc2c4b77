import ./hour { Hour }
import ./narrator { Narrator, Spot }
import ./testing/diary { printed, tells }
import ./testing/search { explore }
import ./turns { Turn }

// Shows the narrator one minute on the terrace in each loop, and returns the last loop's lines.
fn last_telling(loops: [List<Sight>]) -> List<Text> {
  var narrator = Narrator(), page = Page {}
  for sights in loops {
    narrator.begin_loop()
    _ = narrator.witness(:wait, Turn { hour: Hour { room: :terrace }, deed: none, sights: [] })
    turn = Turn { hour: Hour { minute: 1, room: :terrace }, deed: none, sights }
    page = Page {}
    narrate(edit page, narrator.witness(:wait, turn))
  }

  page.lines
}

const freed = Sight.scene(:pip_frees_dog)
const napping = Sight.scene(:dog_naps)

test "a familiar event shrinks to a phrase" {
  expect last_telling([[freed], [freed]]) == ["3:01   Again, Pip freeing Admiral."]
}

test "a new consequence is told in full, beside last time" {
  expect last_telling([[freed], [napping]]) == [
    "",
    "3:01 * Nobody rescues Admiral. He walks to the end of his lead, finds that it",
    "       is still there, and pours himself onto the flagstones for a nap.",
    "       (Last time: Pip freeing Admiral.)",
    "",
  ]
}

test "a familiar event that differs from last time is marked" {
  expect last_telling([[freed], [napping], [freed]])
    == ["3:01 * This time, Pip freeing Admiral.", "       (Last time: Admiral napping, unrescued.)"]
}

test "what fails to happen is told" {
  expect last_telling([[freed], []]) == ["3:01 * No sign this time of Pip freeing Admiral."]
}

test "guests who act together share a sentence" {
  expect last_telling([[], [:guest(:colonel), :guest(:ines)]])
    == ["3:01 * The Colonel and Ines turn up. Not so last time."]
}

test "an uneventful minute passes in silence" { expect last_telling([[], []]).is_empty() }

// Drops what the narrator can't see, so that turns which look alike are only tried once.
fn as_seen(turn: Turn) -> Turn {
  Turn { ..turn, hour: Hour { minute: turn.hour.minute, room: turn.hour.room } }
}

fn spot_of(turn: Turn) -> Spot { Spot { minute: turn.hour.minute, room: turn.hour.room } }

// What comes into view in the turn, and isn't in the printed words.
fn untold_sights(last_view: List<Sight>?, previous: Turn, turn: Turn) -> List<Sight> {
  var narrator = Narrator()
  if last_view is some(sights) { _ = narrator.witness(:wait, Turn { ..turn, sights }) }
  narrator.begin_loop()
  _ = narrator.witness(:wait, previous)
  report = narrator.witness(:wait, turn)
  text = printed(report)
  expect report.has_anything_to_tell() == not text.is_empty()
  turn.sights.filter(sight => {
    was_in_view = previous.hour.room == turn.hour.room and previous.sights.has(sight)
    not was_in_view and not tells(text, sight, turn.deed, turn.sights)
  })
}

test "whatever comes into view is told, in any hour and whatever was there last time" {
  set_time_limit(120s)
  var moments = Set<(Turn, Turn)>(), views = Map<Spot, List<List<Sight>>>()
  explore(knows_everything: true, (previous, turn) => {
    moments.add((Turn { ..as_seen(previous), deed: none }, as_seen(turn)))
  })

  for (_, turn) in moments {
    views.get_or_insert(spot_of(turn), []).push_unique(turn.sights)
  }

  for (previous, turn) in moments {
    expect untold_sights(none, previous, turn) == []
    for view in views[spot_of(turn)] { expect untold_sights(view, previous, turn) == [] }
  }
}
