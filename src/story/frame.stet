// What's said between loops, and outside the story.
import ../hour { Guest, Hour }
import ../minutes { clock_time, patience }
import ./words { capitalized, spelled }

pub const title = "THE TOWER FALLS AT FOUR"

pub const opening = """
  You are the caterer, and you only closed your eyes for a second. You wake with your cheek on the
  kitchen counter of Larkspur Hall. It is three o'clock. In an hour two people will be married in
  the ballroom, beside the finest tower of cream puffs that you have ever built, and there is
  nothing left that can go wrong.
  """

pub const first_advice = "(Try GO BALLROOM, TALK TO PIP or FOLLOW PIP. HELP lists the rest.)"

pub table waking(loop_number: Int) -> Str {
  2    => """
    You wake with your cheek on the kitchen counter. It is three o'clock. It is, unmistakably, the
    same three o'clock. You needn't be told twice what you've seen once, so from here on watch the
    margin: a * marks whatever is different.
    """
  3    => "Cheek, counter, three o'clock. The flour has kept your place."
  4    => "Three o'clock. You are starting to think of it as home."
  else => "Three o'clock."
}

pub fn status(hour: Hour, loop_number: Int) -> Text {
  "-- {clock_time(hour.minute)} {hour.room.as_place()}, loop {loop_number} --"
}

pub fn following(guest: Guest) -> Text { "You keep close to {guest.title}." }

pub const nothing_happens = "Time passes, and nothing else does."
pub const out_of_patience = "{capitalized(spelled(patience))} minutes have gone by."
pub const farewell = "You hang up your apron."
pub const giving_up = "You sit down and shut your eyes, and let the hour go on without you."

pub const good_ending = """
  The tower stands, and you are free to QUIT. But you know these people now, and the hour could have
  been kinder to some of them. You could RESET, just once more.
  """

pub const perfect_ending = """
  The tower stands, and there is nobody in the house whom you'd go back for. You eat a cream puff.
  It needed a little more salt.
  """

pub const the_end = "THE END (QUIT, or RESET to live it again.)"

pub table Help | usage: Str          | meaning: Str {
  go           | "go ROOM"           | "Walk there, a room a minute. N, S, E and W work too."
  talk         | "talk to GUEST"     | "Hear what's on their mind."
  tell         | "tell GUEST SECRET" | "Put something that you've learned to work."
  get          | "take THING"        | "Pick it up. Then USE THING, or GIVE THING TO GUEST."
  curtains     | "close curtains"    | "Should it come to that."
  wait         | "wait"              | "Until something happens. Or WAIT 5, or WAIT UNTIL 3:20."
  follow       | "follow GUEST"      | "Until you see something new, for {spelled(patience)} minutes at most. Or FOLLOW PIP UNTIL 3:20."
  repeat       | "repeat until 3:20" | "Do what you did last loop, from this minute until then."
  repeat_loop  | "repeat 2"          | "The same for loop 2. Add a time to stop early."
  redo         | "redo until 3:20"   | "Like REPEAT, for when you've changed something. It catches up on last loop's errands, which are all but its walks and waits, and skips those that you've done."
  redo_without | "redo without 3:04" | "Leave out the errand that RECALL lists at 3:04, until you next wake. Or REDO 2 WITHOUT 3:04 AND 3:06 UNTIL 3:20."
  quietly      | "repeat quietly"    | "Skip what you've read before, and see where you end up. Anything new or different is still told. Add QUIETLY to any REPEAT or REDO."
  reset        | "reset"             | "Give up on this hour, and wake at three."
  look         | "look"              | "Or LOOK AT ODILE, INVENTORY or MAP. These take no time."
  notes        | "notes"             | "The secrets that you know. TIMELINE lists what you've seen."
  recall       | "recall"            | "What you did last loop. Or RECALL 2."
  hint         | "hint"              | "If you're stuck."
  quit         | "quit"              | "Leave the game. Nothing is saved."
}
