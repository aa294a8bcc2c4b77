import ./hour { Hour }
import ./narrator { Narrator }
import ./turns { Turn }

// Shows the narrator one minute on the terrace in each loop, and returns the last loop's lines.
fn last_telling(loops: [List<Sight>]) -> List<Text> {
  var narrator = Narrator(), page = Page {}
  for sights in loops {
    narrator.begin_loop()
    _ = narrator.witness(:wait, Turn { hour: Hour { room: :terrace }, deed: none, sights: [] })
    turn = Turn { hour: Hour { minute: 1, room: :terrace }, deed: none, sights }
    page = Page {}
    narrate(edit page, narrator.witness(:wait, turn))
  }

  page.lines
}

const freed = Sight.scene(:pip_frees_dog)
const napping = Sight.scene(:dog_naps)

test "a familiar event shrinks to a phrase" {
  expect last_telling([[freed], [freed]]) == ["3:01   Again, Pip freeing Admiral."]
}

test "a new consequence is told in full, beside last time" {
  expect last_telling([[freed], [napping]]) == [
    "",
    "3:01 * Nobody rescues Admiral. He walks to the end of his lead, finds that it",
    "       is still there, and pours himself onto the flagstones for a nap.",
    "       (Last time: Pip freeing Admiral.)",
    "",
  ]
}

test "a familiar event that differs from last time is marked" {
  expect last_telling([[freed], [napping], [freed]])
    == ["3:01 * This time, Pip freeing Admiral.", "       (Last time: Admiral napping, unrescued.)"]
}

test "what fails to happen is told" {
  expect last_telling([[freed], []]) == ["3:01 * No sign this time of Pip freeing Admiral."]
}

test "guests who act together share a sentence" {
  expect last_telling([[], [:guest(:colonel), :guest(:ines)]])
    == ["3:01 * The Colonel and Ines turn up. Not so last time."]
}

test "a quiet minute passes in silence" { expect last_telling([[], []]).is_empty() }
