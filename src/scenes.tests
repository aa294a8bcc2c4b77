import ./endings { fall }
import ./routines { move_guests }

// Lets the hour run out, and returns every scene that played.
fn run_out(edit hour: Hour) -> List<Scene> {
  var played = List<Scene>()
  while not hour.is_over() {
    hour.minute += 1
    move_guests(edit hour)
    played.append(play_scenes(edit hour))
  }

  played
}

test "left alone, the dog finds the ring and fells the tower" {
  var hour = Hour {}
  expect run_out(edit hour).filter(scene => scene.minute == 25) == [:dog_finds_ring]
  expect fall(hour) == :dog_bolts
}

test "a dog that stays tied neither smashes the magnum nor finds the ring" {
  var hour = Hour { is_pip_knighted: true }
  expect run_out(edit hour).has(:teddy_finds_brandy)
  expect fall(hour) == :cork
}

test "an engaged Odile isn't there to shut the curtains" {
  var hour = Hour { is_pip_knighted: true, ring: :safe, courtship: :hinted }
  expect not run_out(edit hour).has(:odile_shuts_curtains)
  expect fall(hour) == :sun
}

expect Scene.all.map(scene => scene.minute).is_sorted()
