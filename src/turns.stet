// One minute of the hour, and how much of it the caterer gets to see.
import ./actions { Action, Deed, attempt }
import ./endings { Fall, Fate, fall, fates }
import ./hour { Guest, Hour, Secret }
import ./house { Room }
import ./routines { move_guests }
import ./scenes { Scene, play_scenes }

// Anything that can be seen, and so can differ from one loop to the next.
pub type Sight =
  | guest(Guest)
  | prop(Prop)
  | leaving(Guest, Room)
  | scene(Scene)
  | fall(Fall)
  | tower_stands
  | fate(Fate)

// Whether this is a state of affairs that goes on from minute to minute, and not an event.
pub fn Sight.is_lasting(self) -> Bool { self is :guest(_) | :prop(_) }

// Whether this is told at length the first time.
pub fn Sight.is_story(self) -> Bool { self is :scene(_) | :fall(_) | :tower_stands | :fate(_) }

pub fn Sight.reveals(self, secret: Secret) -> Bool {
  self is :scene(scene) and scene.reveals == secret
}

// The marks that the hour leaves on a room.
pub type Prop =
  | dog_tied
  | warm_magnum
  | iced_magnum
  | shards
  | empty_magnum
  | sunlight
  | sagging_tower
  | tail
  | puddle
  | drunk_teddy

// Returns none if the prop is nowhere to be seen.
fn Prop.place(self, hour: Hour) -> Room? {
  match self {
    :dog_tied if hour.dog is :tied => :terrace
    :warm_magnum if hour.magnum is :in_sun => :terrace
    :iced_magnum if hour.magnum is :on_ice => :terrace
    :shards if hour.magnum is :smashed => :terrace
    :empty_magnum if hour.magnum is :burst => :terrace
    :sunlight if hour.are_curtains_open => :ballroom
    :sagging_tower if hour.is_caramel_soft => :ballroom
    :tail if hour.dog is :under_table => :ballroom
    :puddle if hour.is_floor_wet => :ballroom
    :drunk_teddy if hour.is_teddy_drunk => hour.place_of(:teddy)
    else => none
  }
}

// The prop that an event puts in view. The event's passage has to speak of it.
pub table left_by_scene(scene: Scene) -> Prop? {
  :odile_ties_dog                         => :dog_tied
  :colonel_funks_it or :odile_sets_a_time => :warm_magnum
  :dog_smashes_magnum                     => :shards
  :teddy_finds_brandy                     => :drunk_teddy
  :ines_opens_curtains                    => :sunlight
  :caramel_softens                        => :sagging_tower
  :dog_hides                              => :tail
  :magnum_bursts                          => :empty_magnum
  :bucket_leaks                           => :puddle
  else                                    => none
}

pub table left_by_deed(deed: Deed) -> Prop? {
  :ice_magnum => :iced_magnum
  else        => none
}

pub data Turn { hour: Hour, deed: Deed?, sights: List<Sight> }

// Only Admiral can hide, and only under the table.
spec fn is_in_view(sight: Sight, before: Hour, hour: Hour, played: [Scene]) -> Bool {
  match sight {
    :guest(:admiral) if hour.dog is :under_table => false
    :guest(guest) => hour.place_of(guest) == hour.room
    :leaving(guest, to) =>
      before.place_of(guest) == hour.room and hour.place_of(guest) == to and to != hour.room
    :scene(scene) => played.has(scene) and scene.room == hour.room
    :prop(prop) => prop.place(hour) == hour.room
    :fall(_) | :tower_stands | :fate(_) => false
  }
}

// The caterer acts first, then the guests walk, and then scenes play. Fails with a Refusal if the
// action is impossible.
pub fn take_turn(before: Hour, action: Action) -> Turn {
  claim if succeeds { result.hour.minute == before.minute + 1 }

  // Any action that's possible is played, and the narrator is handed its outcome.
  claim if attempt(before, action) returns deed { succeeds and result.deed == deed } else { fails }

  // Only a walk or the gong moves the caterer.
  claim if succeeds {
    result.hour.room == match action {
      _ if result.hour.minute == 60 => Room.ballroom
      :go(room) => room
      else => before.room
    }
  }

  // Before four, the caterer sees all that's in the room, and nothing else.
  claim if succeeds and result.hour.minute < 60 {
    last play_scenes returned played and every sight: Sight {
      result.sights.has(sight) == is_in_view(sight, before, result.hour, played)
    }
  }

  // At four, the caterer sees what becomes of the tower.
  claim if succeeds and result.hour.minute == 60 {
    if fall(result.hour) is some(cause) {
      result.sights == [:fall(cause)]
    } else {
      result.sights.has(:tower_stands)
    }
  }

  // If it stands, they also see all that's in the ballroom, but for the five who always are.
  claim if succeeds and result.hour.minute == 60 and fall(result.hour) is none {
    every sight: Sight {
      if sight is :guest(_) | :prop(_) {
        result.sights.has(sight)
          == (sight is :guest(:admiral) | :prop(_) and is_in_view(sight, before, result.hour, []))
      }
    }
  }

  deed = attempt(before, action)
  var hour = copy before
  if action is :go(room) { hour.room = room }
  if deed is some(done) { done.apply(edit hour) }
  hour.minute += 1

  // The gong summons the caterer too, so that no loop ends without its clue.
  if hour.is_over() { hour.room = :ballroom }
  move_guests(edit hour)
  scenes = play_scenes(edit hour)
  sights = if hour.is_over() { finale(hour) } else { view(before, hour, scenes) }
  Turn { hour, deed, sights }
}

// The action that keeps the caterer with a guest, or closes in on one.
pub fn step_after(hour: Hour, guest: Guest) -> Action {
  goal = take_turn(hour, :wait).hour.place_of(guest)
  if goal == hour.room { :wait } else { :go(hour.room.toward(goal)) }
}

// The guests and props in the caterer's room.
pub fn surroundings(hour: Hour) -> List<Sight> { view(hour, hour, []) }

// What the caterer sees on waking.
pub fn opening_sights() -> List<Sight> { surroundings(Hour {}) }

fn view(before: Hour, hour: Hour, scenes: [Scene]) -> List<Sight> {
  claim every sight: Sight { result.has(sight) == is_in_view(sight, before, hour, scenes) }

  var sights = List<Sight>()
  for at, guest in Guest.all {
    invariant every sight: Sight {
      sights.has(sight)
        == (is_in_view(sight, before, hour, scenes)
          and sight is :guest(who) | :leaving(who, _)
          and Int(who) < at)
    }

    is_hidden = guest is :admiral and hour.dog is :under_table
    if hour.is_here(guest) {
      if not is_hidden { sights.push(:guest(guest)) }
    } else if before.place_of(guest) == hour.room {
      sights.push(:leaving(guest, hour.place_of(guest)))
    }
  }

  for scene in scenes {
    if scene.room == hour.room { sights.push(:scene(scene)) }
  }

  for at, prop in Prop.all {
    invariant every sight: Sight {
      sights.has(sight)
        == (is_in_view(sight, before, hour, scenes)
          and not (sight is :prop(later) and Int(later) >= at))
    }

    if prop.place(hour) == hour.room { sights.push(:prop(prop)) }
  }

  sights
}

fn finale(hour: Hour) -> List<Sight> {
  // This repeats `take_turn`'s claim on a win, which is very slow to prove without it.
  claim every sight: Sight {
    if fall(hour) is none and sight is :guest(_) | :prop(_) {
      result.has(sight)
        == (sight is :guest(:admiral) | :prop(_) and is_in_view(sight, hour, hour, []))
    }
  }

  if fall(hour) is some(cause) { return [:fall(cause)] }
  var sights: List<Sight> = [:tower_stands]
  for fate in fates(hour) { sights.push(:fate(fate)) }

  // Every guest but Admiral is always there.
  sights + surroundings(hour).filter(sight => sight is :guest(:admiral) | :prop(_))
}
