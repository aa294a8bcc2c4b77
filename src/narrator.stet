// Decides what's worth telling about each minute, by comparing it with the caterer's memory.
import ./actions { Action, Deed }
import ./hour { Secret }
import ./house { Room }
import ./minutes { Minute }
import ./turns { Sight, Turn }

pub data Spot { minute: Minute, room: Room }

// An action, with the room where it was taken and the minute when it was told.
pub data Occasion { action: Action, room: Room, minute: Minute }

// All that the caterer knows.
pub data Memory {
  views: Map<Spot, List<Sight>> = Map(),   // what was there last time
  outcomes: Map<Action, Deed> = Map(),     // how each action turned out when it was last tried
  occasions: Map<Occasion, Deed> = Map(),  // the same, for each room and minute
  seen: Set<Sight> = Set(),
  done: Set<Deed> = Set(),
  visited: Set<Room> = Set(),
}

pub fn Memory.knows(self, secret: Secret) -> Bool { @seen.any(sight => sight.reveals(secret)) }

pub data DeedReport {
  deed: Deed,
  is_new: Bool,
  last_time: Deed?,  // how the same action last turned out, if that was different
}

// What there is to tell about one minute.
pub data Report {
  spot: Spot,
  has_entered: Bool,  // the caterer has just walked in, or woken
  is_new_room: Bool,
  is_new_spot: Bool,  // the caterer has never stood in this room at this minute
  deed: DeedReport?,
  sights: List<Sight>,    // everything in view, whether or not it's worth telling
  appeared: List<Sight>,  // not in view a minute ago
  new: List<Sight>,       // never seen before
  changes: Changes,
  learned: List<Secret>,
}

pub fn Report.has_anything_to_tell(self) -> Bool {
  @has_entered or @deed is not none or not @appeared.is_empty() or not @changes.is_empty()
}

pub fn Report.has_new_story(self) -> Bool { @new.any(sight => sight.is_story()) }

// How a spot differs from last time.
pub data Changes { gained: List<Sight> = [], missing: List<Sight> = [] }

pub fn Changes.is_empty(self) -> Bool { @gained.is_empty() and @missing.is_empty() }

// Carries lasting changes over a minute that has no last time, so that they aren't told again.
fn Changes.still_true(self, sights: [Sight]) -> Changes {
  Changes {
    gained: @gained.filter(sight => sight.is_lasting() and sights.has(sight)),
    missing: @missing.filter(sight => sight.is_lasting() and not sights.has(sight)),
  }
}

// The minute that was told last. The player has heard of all of its changes, either then or
// earlier in the same stay in the room.
pub data Stay { room: Room? = none, sights: List<Sight> = [], changes: Changes = Changes {} }

pub type Narrator { pub readonly memory: Memory = Memory {}, pub readonly stay: Stay = Stay {} }

pub fn Narrator.new() -> Narrator { Narrator {} }

pub fn Narrator.begin_loop(edit self) { @stay = Stay {} }

spec fn last_view(memory: Memory, turn: Turn) -> List<Sight>? {
  memory.views.get(Spot { minute: turn.hour.minute, room: turn.hour.room })
}

// Whether one view has a sight that the other lacks. A fall shows nothing but itself, so it isn't
// compared with a win on guests or props.
spec fn is_only_in(view: [Sight], other: [Sight], sight: Sight) -> Bool {
  view.has(sight)
    and not other.has(sight)
    and (sight is not :guest(_) | :prop(_) or view.has(:tower_stands) == other.has(:tower_stands))
}

// An action is taken in the room of the minute before, even if the gong then calls the caterer
// away.
spec fn occasion_of(stay: Stay, action: Action, turn: Turn) -> Occasion {
  room = stay.room else turn.hour.room
  Occasion { action: action.canonical(), room, minute: turn.hour.minute }
}

pub fn Narrator.witness(edit self, action: Action, turn: Turn) -> Report {
  // Every difference from last time is reported, unless it's a lasting one that the player has
  // already heard of during this stay in the room.
  claim if last_view(old @memory, turn) is some(last) {
    every sight: Sight {
      is_ongoing = sight is :guest(_) | :prop(_) and old @stay.room == turn.hour.room
      is_gained = is_only_in(turn.sights, last, sight)
      is_missing = is_only_in(last, turn.sights, sight)
      result.changes.gained.has(sight)
          == (is_gained and not (is_ongoing and (old @stay.changes.gained).has(sight)))
        and result.changes.missing.has(sight)
          == (is_missing and not (is_ongoing and (old @stay.changes.missing).has(sight)))
    }
  } else {
    result.changes.is_empty()
  }

  // A difference only counts as heard of once it has been reported.
  claim every sight in @stay.changes.gained {
    result.changes.gained.has(sight)
      or (old @stay.room == @stay.room and (old @stay.changes.gained).has(sight))
  }

  claim every sight in @stay.changes.missing {
    result.changes.missing.has(sight)
      or (old @stay.room == @stay.room and (old @stay.changes.missing).has(sight))
  }

  claim @stay.room == turn.hour.room

  // It counts as heard of for just as long as it lasts, so one that ends and begins again is news.
  claim every sight: Sight {
    is_in_view = turn.sights.has(sight)
    if last_view(old @memory, turn) is some(last) {
      @stay.changes.gained.has(sight) == is_only_in(turn.sights, last, sight)
        and @stay.changes.missing.has(sight) == is_only_in(last, turn.sights, sight)
    } else {
      is_ongoing = sight is :guest(_) | :prop(_) and old @stay.room == turn.hour.room
      @stay.changes.gained.has(sight)
          == (is_ongoing and is_in_view and (old @stay.changes.gained).has(sight))
        and @stay.changes.missing.has(sight)
          == (is_ongoing and not is_in_view and (old @stay.changes.missing).has(sight))
    }
  }

  // A sight is new exactly once, and is never forgotten.
  claim every sight: Sight {
    result.new.has(sight) == (turn.sights.has(sight) and not (old @memory.seen).has(sight))
  }

  claim every sight: Sight {
    @memory.seen.has(sight) == (turn.sights.has(sight) or (old @memory.seen).has(sight))
  }

  claim result.is_new_spot == (last_view(old @memory, turn) is none)

  // This view becomes "last time" for its own spot, and for no other.
  claim every other: Spot {
    if other.minute == turn.hour.minute and other.room == turn.hour.room {
      @memory.views.get(other) == turn.sights
    } else {
      @memory.views.get(other) == (old @memory.views).get(other)
    }
  }

  // The report is on this minute, and picks out all that has just come into view.
  claim result.spot.minute == turn.hour.minute and result.spot.room == turn.hour.room
  claim result.sights == turn.sights and @stay.sights == turn.sights
  claim result.has_entered == (old @stay.room != turn.hour.room)
  claim every sight: Sight {
    was_in_view = old @stay.room == turn.hour.room and (old @stay.sights).has(sight)
    result.appeared.has(sight) == (turn.sights.has(sight) and not was_in_view)
  }

  // The player's own deed is always reported. It's new exactly once, and it's set beside the same
  // action's last outcome just when the two differ. That's its outcome in this room at this minute,
  // if it has one.
  claim result.deed?.deed == turn.deed
  claim if result.deed is some(told) {
    last = (old @memory.occasions).get(occasion_of(old @stay, action, turn))
      else (old @memory.outcomes).get(action.canonical())
    told.is_new == not (old @memory.done).has(told.deed)
      and (if last == told.deed { told.last_time is none } else { told.last_time == last })
  }

  claim every deed: Deed {
    @memory.done.has(deed) == (turn.deed == deed or (old @memory.done).has(deed))
  }

  // This deed becomes "last time" for its own action and occasion, and for no other.
  claim every other: Action {
    if other == action.canonical() and turn.deed is not none {
      @memory.outcomes.get(other) == turn.deed
    } else {
      @memory.outcomes.get(other) == (old @memory.outcomes).get(other)
    }
  }

  claim every other: Occasion {
    if other == occasion_of(old @stay, action, turn) and turn.deed is not none {
      @memory.occasions.get(other) == turn.deed
    } else {
      @memory.occasions.get(other) == (old @memory.occasions).get(other)
    }
  }

  // A secret is announced in the minute that it becomes known, and a room on the first visit.
  claim every secret: Secret {
    result.learned.has(secret) == (@memory.knows(secret) and not (old @memory).knows(secret))
  }

  claim result.is_new_room == not (old @memory.visited).has(turn.hour.room)
  claim every room: Room {
    @memory.visited.has(room) == (room == turn.hour.room or (old @memory.visited).has(room))
  }

  spot = Spot { minute: turn.hour.minute, room: turn.hour.room }
  began_in = @stay.room else spot.room
  occasion = Occasion { action: action.canonical(), room: began_in, minute: spot.minute }
  has_entered = @stay.room != spot.room
  if has_entered { @stay = Stay {} }
  changes = if @memory.views.get(spot) is some(last) {
    Changes {
      gained: sights_only_in(turn.sights, last),
      missing: sights_only_in(last, turn.sights),
    }
  } else {
    @stay.changes.still_true(turn.sights)
  }

  report = Report {
    spot,
    has_entered,
    is_new_room: not @memory.visited.has(spot.room),
    is_new_spot: not @memory.views.has(spot),
    deed: turn.deed.map(deed => @memory.judge(occasion, deed)),
    sights: turn.sights,
    appeared: turn.sights.filter(sight => not @stay.sights.has(sight)),
    new: turn.sights.filter(sight => not @memory.seen.has(sight)),
    changes: Changes {
      gained: untold(changes.gained, @stay.changes.gained),
      missing: untold(changes.missing, @stay.changes.missing),
    },
    learned: Secret.all.filter(secret => {
      turn.sights.any(sight => sight.reveals(secret)) and not @memory.knows(secret)
    }),
  }

  @stay = Stay { room: spot.room, sights: turn.sights, changes }
  @memory.record(spot, occasion, turn)
  report
}

// What one view of a spot has, and another lacks. A win and a fall differ only in their events.
fn sights_only_in(view: [Sight], other: [Sight]) -> List<Sight> {
  ends_alike = view.has(:tower_stands) == other.has(:tower_stands)
  view.filter(sight => not other.has(sight) and (ends_alike or not sight.is_lasting()))
}

// A lasting difference, such as an absent guest, is told when it begins and not every minute.
fn untold(differences: [Sight], told: [Sight]) -> List<Sight> {
  differences.filter(sight => not (sight.is_lasting() and told.has(sight)))
}

fn Memory.judge(self, occasion: Occasion, deed: Deed) -> DeedReport {
  last = @occasions.get(occasion) else @outcomes.get(occasion.action)
  last_time: Deed? = if last == deed { none } else { last }
  DeedReport { deed, is_new: not @done.has(deed), last_time }
}

fn Memory.record(edit self, spot: Spot, occasion: Occasion, turn: Turn) {
  @views[spot] = turn.sights
  @seen.extend(turn.sights)
  @visited.add(spot.room)
  if turn.deed is some(deed) {
    @outcomes[occasion.action] = deed
    @occasions[occasion] = deed
    @done.add(deed)
  }
}
