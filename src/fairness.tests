// What holds in every way that an hour can go.
import ./actions { Deed }
import ./endings { Fall, Fate, fall }
import ./hour { Guest }
import ./scenes { Scene }
import ./testing/search { explore }
import ./turns { Prop, Sight, left_by_deed, left_by_scene }

test "nothing saves the tower in the first loop" {
  set_time_limit(120s)
  explore(knows_everything: false, (_, turn) => { expect not turn.sights.has(:tower_stands) })
}

test "every passage can be reached, and no wedding goes ahead without its ring" {
  set_time_limit(120s)
  var seen = Set<Sight>(), done = Set<Deed>()
  explore(knows_everything: true, (_, turn) => {
    seen.extend(turn.sights)
    if turn.deed is some(deed) { done.add(deed) }
    if turn.hour.is_over() {
      expect Guest.all.all(guest => guest is :admiral or turn.hour.is_here(guest))
      expect turn.hour.courtship is not :hinted and turn.hour.dog is not :loose
      if fall(turn.hour) is none | some(:puddle | :sun) { expect turn.hour.ring == :safe }
    }
  })

  expect Scene.all.filter(scene => not seen.has(:scene(scene))) == []
  expect Deed.all.filter(deed => not done.has(deed)) == []
  expect Prop.all.all(prop => seen.has(:prop(prop)))
  expect Fall.all.all(cause => seen.has(:fall(cause)))
  expect Fate.all.all(fate => seen.has(:fate(fate)))
}

test "an event leaves its mark in its own room, and Ines is there for her rainbow" {
  set_time_limit(120s)
  explore(knows_everything: true, (previous, turn) => {
    for sight in turn.sights {
      if sight is :scene(scene) and left_by_scene(scene) is some(prop) {
        expect turn.sights.has(:prop(prop))
      }
    }

    // The magnum can be iced just as it's smashed or fetched, or as the gong goes.
    is_overtaken = turn.hour.is_over()
      or turn.sights.any(sight => sight is :scene(:dog_smashes_magnum | :colonel_takes_bucket))
    if turn.deed is some(deed) and left_by_deed(deed) is some(prop) {
      expect turn.sights.has(:prop(prop)) == not is_overtaken
    }

    if turn.deed == :tell_ines {
      arrival = turn.hour.minute + turn.hour.place_of(:ines).distance(:garden)
      expect arrival <= Scene.rainbow_rises.minute
    }
  })
}
