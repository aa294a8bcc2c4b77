import ./minutes { Minute }

// Some actions in a row, and the minute at which they begin.
data Stint { minute: Minute, actions: List<Action> }

fn at(minute: Minute, take actions: List<Action>) -> Stint { Stint { minute, actions } }

// How things stand at four, if the caterer waits between the stints.
fn hour_at_four(stints: [Stint]) -> Hour {
  var hour = Hour {}
  for stint in stints {
    expect hour.minute <= stint.minute
    while hour.minute < stint.minute { hour = take_turn(hour, :wait).hour }
    for action in stint.actions { hour = take_turn(hour, action).hour }
  }

  while not hour.is_over() { hour = take_turn(hour, :wait).hour }
  hour
}

const knight = at(0, [:tell(:pip, :knight)])
const fetch_ice = at(1, [:get(:towel), :go(:cellar), :get(:ice), :go(:kitchen), :go(:garden)])
const find_ring = at(7, [:get(:ring), :give(:ring, :teddy)])
const chill = at(10, [:go(:terrace), :use(:ice), :go(:ballroom)])
const mop = at(54, [:use(:towel)])

test "preventing each accident exposes the next" {
  expect fall(hour_at_four([])) == :dog_bolts
  expect fall(hour_at_four([knight])) == :cork
  expect fall(hour_at_four([knight, fetch_ice, chill])) == :teddy
  expect fall(hour_at_four([knight, fetch_ice, find_ring, chill])) == :puddle
  expect fall(hour_at_four([knight, fetch_ice, find_ring, chill, mop])) is none
}

const wait_with_sausage = at(0, [:get(:sausage), :go(:ballroom)])
const send_ines = at(2, [:tell(:ines, :rainbow)])
const matchmake = at(15, [:tell(:odile, :letter)])
const lure = at(30, [:go(:kitchen), :use(:sausage), :go(:ballroom)])
const hand_back = at(33, [:give(:dog, :odile)])

test "catching the dog leads through other accidents" {
  expect fall(hour_at_four([wait_with_sausage, lure])) == :dog_leaps
  expect fall(hour_at_four([wait_with_sausage, lure, hand_back])) == :saber
  expect fall(hour_at_four([wait_with_sausage, matchmake, lure, hand_back])) == :sun
  expect fall(hour_at_four([wait_with_sausage, send_ines, matchmake, lure, hand_back])) is none
}

test "a dog who's caught too soon never finds the ring" {
  early_lure = at(19, [:go(:terrace), :use(:sausage), :go(:ballroom), :talk(:odile)])
  expect fall(hour_at_four([wait_with_sausage, send_ines, matchmake, early_lure])) == :teddy
}

test "all four secrets make everyone happy" {
  hour = hour_at_four([
    knight,
    at(1, [:go(:garden), :tell(:teddy, :ring), :go(:terrace), :tell(:odile, :letter)]),
    at(5, [:go(:ballroom), :tell(:ines, :rainbow)]),
  ])
  expect fall(hour) is none
  expect fates(hour).all(fate => fate.is_happy)
}

test "only the caterer's own room is seen" {
  before = Hour { minute: 1 }
  expect take_turn(before, :wait).sights == [:guest(:pip), :scene(:pip_tries_colander)]
  expect take_turn(before, :go(:garden)).sights == [:guest(:teddy)]
  expect take_turn(Hour { minute: 4 }, :wait).sights == [:leaving(:pip, :ballroom)]
}

// Plays 3:55, when no scene does, with every item in hand.
fn after_one_minute(hour: Hour, action: Action) -> Hour {
  take_turn(Hour { ..hour, minute: 55, carried: [true; 6] }, action).hour
}

test "each remedy takes away the mark that it's for" {
  (hour, remedy, prop) = each<(Hour, Action, Prop)>(
    (Hour { room: :terrace, magnum: :in_sun }, :use(:ice), :warm_magnum),
    (Hour { room: :ballroom, is_floor_wet: true }, :use(:towel), :puddle),
    (
      Hour { room: :ballroom, places: [:garden; 6], are_curtains_open: true },
      :close_curtains,
      :sunlight,
    ),
    (Hour { room: :ballroom, places: [:ballroom; 6], dog: :under_table }, :use(:sausage), :tail),
    (
      Hour { room: :cellar, places: [:cellar; 6], ring: :safe, is_teddy_drunk: true },
      :use(:coffee),
      :drunk_teddy,
    ),
  )

  expect prop.place(after_one_minute(hour, :wait)) == hour.room
  expect prop.place(after_one_minute(hour, remedy)) is none
}
