// RESET and QUIT, and that no other line costs the hour or the game.
import ../testing/inputs { lines_from, pick }
import ../testing/scripts { learn_everything, perfect_hour, reply, session_after }

test "giving up the hour takes a line of its own" {
  var script = "wait 5"
  for line in ["sleep until 3:20", "reset the table"] {
    script.add("; {line}")
    expect reply(script).contains("RESET")
    expect reply(script).ends_with("-- 3:05 in the kitchen, loop 1 --")
  }

  expect reply("{script}; Wake up!").ends_with("-- 3:00 in the kitchen, loop 2 --")
}

test "leaving the game takes a line of its own" {
  expect reply("quit stalling").contains("QUIT")
  expect reply("quit stalling").ends_with("-- 3:00 in the kitchen, loop 1 --")
  expect reply("quit stalling; look").starts_with("The kitchen. Every pan")
  expect reply("quit stalling; look; Quit.") == "You hang up your apron."
}

test "waking a guest is declined, whether or not they're here or asleep" {
  var script = "north; wait until 3:46"
  for line in ["wake admiral", "wake up the dog", "wake odile", "Wake Teddy up!", "wake ines"] {
    script.add("; {line}")
    expect reply(script)
      == "It's a rule of the trade that a caterer never wakes a guest. "
        + "-- 3:46 in the ballroom, loop 1 --"
  }
}

test "punctuation doesn't hide a reset or a quit" {
  line = each("“Reset”", "(sleep)", "... wake up")
  expect reply("wait 5; {line}").ends_with("-- 3:00 in the kitchen, loop 2 --")
  expect reply("quit…") == "You hang up your apron."
}

test "the hour and the game are given up by just the lines that ask for that" {
  before = session_after(each("wait 5", "{learn_everything}; {perfect_hour}"))
  verb = each("reset", "sleep", "wake", "quit", "q")
  for line in lines_from(verb, "up the dog until 3:20 reset quit 🐶") {
    for typed in [
      line,
      "\"{line.upper_ascii()}!\"",
      " {line.replace(" ", ", ")} ...",
      "{line} ;…",
      "… “{line}”;",
    ] {
      var session = copy before
      text = session.respond(typed).lines.join(" ")
      if line is "reset" | "sleep" | "wake" | "wake up" {
        expect session.game.loop_number() == before.game.loop_number() + 1
      } else {
        expect session.game == before.game
        expect text.contains(match verb {
          "quit" | "q" => if line == verb { "You hang up your apron." } else { "QUIT" }
          "wake" if line.contains("dog") => "never wakes a guest"
          else => "RESET"
        })
      }

      expect session.has_quit == (line is "quit" | "q")
    }
  }
}

const other_verbs = """
  go walk run enter wait z follow f repeat replay r look l examine x search inventory i map notes
  secrets timeline recall hint think help take get pick grab catch move untie free push kick break
  smash open use put tie mop wipe ice chill feed give show return talk ask speak pet tell warn
  knight close shut draw redo north garden don't
  """

test "no other verb costs the game, or the hour unless it asks for four o'clock" {
  before = session_after("wait 5")
  verb = each(other_verbs.words().list())
  for line in lines_from(verb, "up pip until 3:20 reset quit 4 four minute minutes") {
    var session = copy before
    _ = session.respond(line)
    asks_for_four = verb is "wait" | "z" | "follow" | "f" and line.contains("until four")
    expect session.game.loop_number() == 1 or asks_for_four
    expect not session.has_quit
  }
}

// The test of every verb is played in the first loop, when there's nothing to repeat.
test "no replay costs the hour if it names another time, a length of time or loop four" {
  before = session_after("wait 60; wait 5")
  verb = each("repeat", "replay", "r", "redo")
  for line in lines_from(verb, "up loop 1 2 four until 3:02 3:20 3:60 minutes") {
    var session = copy before
    _ = session.respond(line)
    if line.contains("3:") or line.contains("minutes") or line.contains("loop four") {
      expect session.game.loop_number() == 2 and session.game.hour.minute is 5 | 20
    }
  }
}
