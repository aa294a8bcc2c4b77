import ./house { Direction, Room }
import ./minutes { Minute }

// Why a command that was understood makes no sense just now. An impossible action gets a Refusal.
pub type Objection =
  | no_way(Direction)
  | already_there(Room)
  | already_three
  | too_late(now: Minute)
  | no_such_loop
  | loop_given_up(loop_number: Int, time: Minute)
  | no_errand(loop_number: Int, time: Minute)
