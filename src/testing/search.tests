// Searches every way that an hour can go.
import ../actions { Action }
import ../hour { Guest, Hour, Item, Secret }
import ../house { Room }
import ../turns { Turn, opening_sights, take_turn }

pub fn every_action() -> List<Action> {
  var actions: List<Action> = [:wait, :close_curtains]
  for room in Room.all { actions.push(:go(room)) }
  for item in Item.all { actions.extend([:get(item), :use(item)]) }
  for guest in Guest.all {
    actions.push(:talk(guest))
    for item in Item.all { actions.push(:give(item, guest)) }
    for secret in Secret.all { actions.push(:tell(guest, secret)) }
  }

  actions
}

// An action that was left out of the list would be left out of every search.
test "the search tries every action" (action: Action) { expect every_action().has(action) }

data Position { hour: Hour, known: [Bool; 4] }

// Visits every minute that can be played, along with the one before it.
pub fn explore(knows_everything: Bool, visit: fn(Turn, Turn)) {
  actions = every_action()
  waking = Turn { hour: Hour {}, deed: none, sights: opening_sights() }
  var positions = Map.of_pairs([(Position { hour: Hour {}, known: [knows_everything; 4] }, waking)])
  for _ in 0..60 {
    var later = Map<Position, Turn>()
    for position, previous in positions {
      for action in actions {
        if action.needed_secret() is some(secret) and not position.known[Int(secret)] { continue }
        turn = take_turn(position.hour, action) catch _ { continue }
        visit(previous, turn)
        later[position.after(turn)] = turn
      }
    }

    positions = later
  }
}

fn Position.after(self, turn: Turn) -> Position {
  var next = Position { hour: turn.hour, known: @known }
  for secret in Secret.all {
    if turn.sights.any(sight => sight.reveals(secret)) { next.known[Int(secret)] = true }
  }

  next
}
