// Searches every way that an hour can go.
import ./actions { Action, Deed }
import ./endings { Fall, Fate, fall }
import ./hour { Guest, Hour, Item, Secret }
import ./house { Room }
import ./scenes { Scene }
import ./turns { Prop, Sight, Turn, left_by_deed, left_by_scene, opening_sights, take_turn }

pub fn every_action() -> List<Action> {
  var actions: List<Action> = [:wait, :close_curtains]
  for room in Room.all { actions.push(:go(room)) }
  for item in Item.all { actions.extend([:get(item), :use(item)]) }
  for guest in Guest.all {
    actions.push(:talk(guest))
    for item in Item.all { actions.push(:give(item, guest)) }
    for secret in Secret.all { actions.push(:tell(guest, secret)) }
  }

  actions
}

// An action that was left out of the list would be left out of every search.
test "the search tries every action" (action: Action) { expect every_action().has(action) }

data Position { hour: Hour, known: [Bool; 4] }

// Visits every minute that can be played, along with the one before it.
pub fn explore(knows_everything: Bool, visit: fn(Turn, Turn)) {
  actions = every_action()
  waking = Turn { hour: Hour {}, deed: none, sights: opening_sights() }
  var positions = Map.of_pairs([(Position { hour: Hour {}, known: [knows_everything; 4] }, waking)])
  for _ in 0..60 {
    var later = Map<Position, Turn>()
    for position, previous in positions {
      for action in actions {
        if action.needed_secret() is some(secret) and not position.known[Int(secret)] { continue }
        turn = take_turn(position.hour, action) catch _ { continue }
        visit(previous, turn)
        later[position.after(turn)] = turn
      }
    }

    positions = later
  }
}

fn Position.after(self, turn: Turn) -> Position {
  var next = Position { hour: turn.hour, known: @known }
  for secret in Secret.all {
    if turn.sights.any(sight => sight.reveals(secret)) { next.known[Int(secret)] = true }
  }

  next
}

test "nothing saves the tower in the first loop" {
  set_time_limit(120s)
  explore(knows_everything: false, (_, turn) => { expect not turn.sights.has(:tower_stands) })
}

test "every passage can be reached, and no wedding goes ahead without its ring" {
  set_time_limit(120s)
  var seen = Set<Sight>(), done = Set<Deed>()
  explore(knows_everything: true, (_, turn) => {
    seen.extend(turn.sights)
    if turn.deed is some(deed) { done.add(deed) }
    if turn.hour.is_over() {
      expect Guest.all.all(guest => guest is :admiral or turn.hour.is_here(guest))
      expect turn.hour.courtship is not :hinted and turn.hour.dog is not :loose
      if fall(turn.hour) is none | some(:puddle | :sun) { expect turn.hour.ring == :safe }
    }
  })

  expect Scene.all.filter(scene => not seen.has(:scene(scene))) == []
  expect Deed.all.filter(deed => not done.has(deed)) == []
  expect Prop.all.all(prop => seen.has(:prop(prop)))
  expect Fall.all.all(cause => seen.has(:fall(cause)))
  expect Fate.all.all(fate => seen.has(:fate(fate)))
}

test "an event leaves its mark in its own room, and Ines is there for her rainbow" {
  set_time_limit(120s)
  explore(knows_everything: true, (previous, turn) => {
    for sight in turn.sights {
      if sight is :scene(scene) and left_by_scene(scene) is some(prop) {
        expect turn.sights.has(:prop(prop))
      }
    }

    // The magnum can be iced just as it's smashed or fetched, or as the gong goes.
    is_overtaken = turn.hour.is_over()
      or turn.sights.any(sight => sight is :scene(:dog_smashes_magnum | :colonel_takes_bucket))
    if turn.deed is some(deed) and left_by_deed(deed) is some(prop) {
      expect turn.sights.has(:prop(prop)) == not is_overtaken
    }

    if turn.deed == :tell_ines {
      arrival = turn.hour.minute + turn.hour.place_of(:ines).distance(:garden)
      expect arrival <= Scene.rainbow_rises.minute
    }
  })
}
