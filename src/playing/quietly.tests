// QUIETLY: what a replay skips, and what it still tells.
import ../parsing/confusion { Confusion }
import ../story/deed_words { deed_words }
import ../story/frame
import ../story/room_words { room_description }
import ../testing/scripts {
  learn_everything, reply, terrace_hour, two_sausages, view_after, woken_after_a_win,
}

test "a quiet repeat skips to where you stand" {
  script = "{terrace_hour}; repeat until 3:19 quietly"
  expect reply(script)
    == "You retrace loop 1. The terrace. Hot flagstones and an iron railing, without an inch of "
      + "shade. Pip is here. Admiral is here. Admiral is tied to the railing. The magnum stands in "
      + "the sun. You can go south to the garden or west to the ballroom. "
      + "-- 3:19 on the terrace, loop 2 --"
  expect reply("{script}; wait 1")
    .starts_with("3:20 Again, Pip freeing Admiral and his lead smashing the magnum.")
}

test "a quiet repeat that reaches four tells the gong, and its minutes are still lived" {
  script = "{terrace_hour}; r quietly"
  expect reply(script)
    == "You retrace loop 1. 4:00 The gong. You run for the ballroom. Again, Admiral bolting with "
      + "the table. {frame.waking(3)} 3:00 The kitchen. Pip is here. "
      + "-- 3:00 in the kitchen, loop 3 --"
  expect reply("{script}; recall 2") == reply("{script}; recall 1").replace("loop 1", "loop 2")

  // A familiar action at 3:59 is part of the account that's skipped.
  expect reply("wait 3:59; take sausage; r quietly")
    .starts_with("You retrace loop 1. 4:00 The gong.")
}

test "a quiet repeat looks around before it says that it has run out, unless it takes no step" {
  script = "{two_sausages}; repeat quietly"
  view = view_after(script)
  ending = "You gave up on loop 1 at 3:07. -- 3:07 in the kitchen, loop 2 --"
  expect view.starts_with("The kitchen.") and not view.contains("is here")
  expect reply(script) == "You retrace loop 1. {view} That's all there is. {ending}"
  expect reply("{script}; i").starts_with("You have a sausage.")
  expect reply("{script}; repeat quietly") == ending
}

test "a quiet redo looks around before it lists what's left undone" {
  script = "talk to pip; talk to pip; wait until 4:00; wait 1; redo until 3:02 quietly"
  view = view_after(script)
  expect view.contains("Pip is here.")
  expect reply(script)
    == "You retrace loop 1. {view} Left undone from loop 1: 3:01. -- 3:02 in the kitchen, loop 2 --"
}

test "a quiet redo leaves errands out" {
  script = "talk to pip; {terrace_hour}; redo without 3:00 quietly until 3:05"
  expect reply(script)
    == "You retrace loop 1. {view_after(script)} -- 3:05 on the terrace, loop 2 --"
  steps = reply("{script}; reset; recall 2")
  expect steps.starts_with("In loop 2 you: 3:00 waited in the kitchen")
    and not steps.contains("talk")
}

test "a quiet redo can save the tower" {
  expect reply("{woken_after_a_win}; REDO QUIETLY.")
    == "You retrace loop 2. 4:00 The gong. Again, the tower standing, Sir Pip getting her due, the "
      + "old couple dancing and Ines treasuring her rainbow. "
      + "{frame.perfect_ending.replace("\n", " ")} {frame.the_end} "
      + "-- 4:00 in the ballroom, loop 3 --"
}

test "a quiet replay still tells what differs, and a new consequence in full" {
  script = "{terrace_hour}; tell pip knight; redo until 3:20 quietly"
  expect reply(script)
    == "You retrace loop 1. 3:02 The garden. Teddy is here. "
      + "3:11 The terrace. * No sign this time of Pip. "
      + "3:12 * No sign this time of Pip leaving for the garden. 3:17 * No sign this time of Pip. "
      + "3:20 * Nobody rescues Admiral. He walks to the end of his lead, finds that it is still "
      + "there, and pours himself onto the flagstones for a nap. Admiral is tied to the railing. "
      + "The magnum stands in the sun. (Last time: Pip freeing Admiral; his lead smashing the "
      + "magnum; the broken glass.) {view_after(script)} -- 3:20 on the terrace, loop 2 --"
}

test "a quiet replay still tells an action that turns out differently" {
  text = reply("{woken_after_a_win}; wait until 3:05; redo quietly until 3:15 without 3:00")
  fished_out = deed_words(:point_out_ring).full.replace("\n", " ")
  expect text.contains("3:07 The garden. * {fished_out} (Last time: warning Teddy about the ring.)")
  expect not text.contains("telling Odile")
}

test "a quiet replay still tells what you've never seen, where there's no last time" {
  late = reply("garden; talk teddy; reset; wait 3:04; redo quietly")
  expect late.starts_with(
    "You retrace loop 1. 3:05 The garden. Teddy is here. "
      + "3:06 Again, Teddy promising a flourish. Teddy, the best man, is practicing a flourish."
  )
  expect late.contains("[A secret: Teddy drops the RING in the fountain at 3:06.] The garden.")

  ballroom = room_description(:ballroom).replace("\n", " ")
  expect reply("library; take coffee; reset; garden; terrace; redo quietly")
    .starts_with("You retrace loop 1. 3:03 The ballroom. {ballroom} Ines is here.")
}

test "a quiet replay tells a room and minute where you've never stood, so it can be recalled" {
  lived = "{terrace_hour}; garden; talk teddy; kitchen; take towel; reset"
  script = "{lived}; wait 3:11; redo quietly"
  frantic = deed_words(:teddy_is_frantic).full.replace("\n", " ")
  expect reply(script)
    == "You retrace loop 2. 3:12 The garden. Pip and Teddy are here. "
      + "3:13 * {frantic} (Last time: Teddy promising a flourish.) "
      + "3:14 The kitchen. 3:15 Again, taking a tea towel. {view_after(script)} "
      + "That's all there is. You gave up on loop 2 at 3:04. -- 3:15 in the kitchen, loop 3 --"
  expect reply("{script}; reset; tell pip knight; garden; wait 3:12")
    .ends_with("3:12 * No sign this time of Pip. -- 3:12 in the garden, loop 4 --")
}

test "a quiet replay names the room of a minute that it tells, after a walk that it skipped" {
  lived = "{terrace_hour}; wait 1; ballroom; garden; wait 3:12; cellar; reset"
  script = "{lived}; tell pip knight; repeat quietly"
  expect reply(script)
    == "You retrace loop 2. 3:02 The ballroom. * Pip is here. Not so last time. "
      + "3:12 The garden. * No sign this time of Pip. {view_after(script)} "
      + "That's all there is. You gave up on loop 2 at 3:14. -- 3:14 in the cellar, loop 3 --"
}

test "a quiet replay names the room before an action, unless the replay began there" {
  chat = "garden; terrace; wait 3:07; garden; talk teddy; reset"
  warned = "garden; wait 3:06; reset; {chat}; garden; tell teddy ring"
  talk = "* \"No flourishes,\" says Teddy"
  expect reply("{warned}; terrace; repeat quietly")
    .starts_with("You retrace loop 2. 3:09 The garden. {talk}")
  expect reply("{warned}; redo quietly").starts_with("You retrace loop 2. 3:09 {talk}")
}

test "a quiet replay names no room for an action that it tells at four" {
  fed = "tell pip knight; take sausage; garden; wait 3:57; terrace; feed dog; wait 1"
  lured = "take sausage; wait 3:30; feed dog; reset"
  script = "{learn_everything}; {fed}; {lured}; repeat 2 until 3:57; wait 1"
  expect reply(script).ends_with("-- 3:58 in the garden, loop 4 --")
  expect reply("{script}; redo 2 quietly").starts_with(
    "You retrace loop 2. 4:00 * This time, Admiral absorbing a sausage. "
      + "(Last time: winning Admiral with a sausage.) The gong. You run for the ballroom."
  )
}

test "a quiet redo skips a familiar action that it takes late, which still becomes last time" {
  script = "garden; wait 3:07; talk teddy; wait 3:12; reset; garden; wait 3:09; redo quietly"
  expect reply(script).starts_with("You retrace loop 1. The garden. Roses,")
  expect reply("{script}; reset; recall").contains("3:09 talked to Teddy")

  text = reply("{script}; reset; garden; tell teddy ring; wait 3:09; talk teddy")
  expect text.starts_with("3:10 * ")
  expect text.contains("(Last time: Teddy insisting that all is well.)")
}

test "QUIETLY lasts for one line" {
  script = "{two_sausages}; take sausage; redo quietly until 3:04"
  view = view_after(script)
  expect view.contains("Odile is here.") and view.contains("Admiral is tied to the railing.")
  expect reply(script) == "You retrace loop 1. {view} -- 3:04 on the terrace, loop 2 --"

  text = reply("{script}; redo")
  expect ["3:05 The", "3:06 The", "3:07 Again"].all(minute => text.contains(minute))
  expect text == reply("{script.replace(" quietly", "")}; redo")
}

test "QUIETLY changes no refusal, and means nothing to other commands" {
  var script = "{terrace_hour}; wait 1"
  for (line, answer) in [
    (
      "repeat quietly",
      "The replay stops. At 3:01 in loop 1 you were in the garden, and now you aren't.",
    ),
    ("repeat quietly 5", "That isn't an hour that you've lived and left behind."),
    ("repeat quietly four", Confusion.which_hour.message),
    ("wait 5 quietly", Confusion.when.message),
    ("recall quietly", Confusion.which_loop.message),
    ("quietly repeat", Confusion.unknown_verb.message),
  ] {
    script.add("; {line}")
    expect reply(script) == "{answer} -- 3:01 in the kitchen, loop 2 --"
  }
}

test "HELP explains QUIETLY" {
  expect reply("help").contains("repeat quietly Skip what you've read before")
}
