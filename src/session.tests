// A sitting as a whole. The tests of each command's replies are in playing/.
import random
import ./game { Step }
import ./story/deed_words { deed_words }
import ./story/room_words { room_description }
import ./testing/inputs { pick }
import ./testing/scripts {
  learn_everything, perfect_hour, reply, session_after, terrace_hour, three_errands, two_sausages,
  view_after, woken_after_a_win,
}

test "the tower falls at four, and the caterer wakes at three" {
  text = reply("wait until 4:00")
  ballroom = room_description(:ballroom).replace("\n", " ")
  expect text.contains("4:00 The gong. You run for the ballroom. {ballroom} Something wakes")
  expect text.ends_with("3:00 The kitchen. Pip is here. -- 3:00 in the kitchen, loop 2 --")
}

test "what can't be done takes no time" {
  line = each("dance", "talk teddy", "tell pip knight", "s", "kitchen", "wait 3:00", "reset")
  expect reply(line).ends_with(". -- 3:00 in the kitchen, loop 1 --")
}

test "saving the tower ends the looping" {
  won = "{learn_everything}; {perfect_hour}"
  expect reply(won).contains("THE END")
  expect reply("{won}; {each("wait", "kitchen", "talk pip")}")
    == "The hour is over. You can RESET or QUIT. -- 4:00 in the ballroom, loop 2 --"
  expect reply("{won}; reset").ends_with("-- 3:00 in the kitchen, loop 3 --")
}

test "a replay runs to the chosen moment" {
  text = reply("terrace; wait 60; wait 60; repeat 1 until 3:04")
  expect text
    == "You retrace loop 1. 3:01 The garden. Teddy is here. "
      + "3:02 The terrace. Odile and Admiral are here. 3:04 Again, Odile tying up Admiral. "
      + "-- 3:04 on the terrace, loop 3 --"
}

test "a replay says why it stopped" {
  expect reply("take sausage; terrace; feed dog; wait 60; wait 1; repeat").ends_with(
    "The replay stops. At 3:03 in loop 1 you gave a sausage to Admiral. "
      + "You don't have a sausage. -- 3:03 on the terrace, loop 2 --"
  )

  expect reply("wait 60; cellar; repeat")
    == "The replay stops. At 3:01 in loop 1 you were in the kitchen, and now you aren't. "
      + "-- 3:01 in the cellar, loop 2 --"
  expect reply("wait 3; reset; repeat until 3:30")
    .ends_with("You gave up on loop 1 at 3:03. -- 3:03 in the kitchen, loop 2 --")
}

test "only what has been lived can be repeated" {
  line = each("repeat 0", "repeat 2", "repeat -9223372036854775808", "repeat", "repeat 3:01")
  expect reply("wait 3; reset; wait 5; {line}").ends_with(". -- 3:05 in the kitchen, loop 2 --")
  expect reply("repeat").starts_with("That isn't an hour")
}

test "a replay narrates what has changed, and carries on" {
  text = reply("wait 1; terrace; wait 60; tell pip knight; repeat until 3:25")
  expect text.contains("3:20 * Nobody rescues Admiral.")
  expect text.contains("(Last time: Pip freeing Admiral; his lead smashing the magnum;")
  expect text.ends_with("-- 3:25 on the terrace, loop 2 --")
}

const verbs =
  "go take use give talk tell close wait follow repeat redo reset recall look notes hint help"

const objects =
  "pip odile teddy dog ring knight sausage garden terrace curtains until without 3:20 1 2 60 é"

test "any muddle of commands gets an answer that fits the screen" (seed: u64) {
  var rng = random.new(seed), session = Session()
  _ = session.begin()
  for _ in 0..200 {
    var line: Text = pick(verbs.words().list(), edit rng)
    for _ in 0..rng.below(3) { line.add(" {pick(objects.words().list(), edit rng)}") }
    lines = session.respond(line).lines
    expect lines.count(printed => not printed.is_empty()) >= 2
    expect lines.all(printed => printed.size <= 78)
  }
}

test "a redo catches up from a minute behind, where a repeat stops at once" {
  expect reply("redo")
    == "That isn't an hour that you've lived and left behind. -- 3:00 in the kitchen, loop 1 --"

  script = "redo; go terrace; wait until 4:00; tell pip knight; repeat until 3:20"
  expect reply(script).starts_with("The replay stops. At 3:01 in loop 1 you were in the garden")
  text = reply("{script}; redo until 3:20")
  expect text.starts_with("You retrace loop 1. 3:02 The garden. Teddy is here. 3:03 The terrace.")
  expect text.contains("3:20 * Nobody rescues Admiral.")
  expect text == reply("wait 1; go terrace; wait until 4:00; tell pip knight; repeat until 3:20")
}

test "a redo runs each errand late, and can save the tower" {
  fallen = "{learn_everything}; {three_errands}; wait 4:00"
  expect reply(fallen).ends_with("-- 3:00 in the kitchen, loop 3 --")
  text = reply("{fallen}; tell pip knight; redo 2")
  expect text.contains("3:03 Again, warning Teddy")
  expect text.contains("3:05 Again, telling Odile")
  expect text.contains("3:07 Again, promising Ines")
  expect text.ends_with("{frame.the_end} -- 4:00 in the ballroom, loop 3 --")
  expect not text.contains("Left undone")
}

test "a redo lists what it had no time for, and the next one carries on from there" {
  script = "{learn_everything}; {three_errands}; reset; tell pip knight; redo until 3:04"
  expect reply(script).ends_with("Left undone from loop 2: 3:03. -- 3:04 on the terrace, loop 3 --")

  ending = "That's all there is. You gave up on loop 2 at 3:06. -- 3:07 in the ballroom, loop 3 --"
  text = reply("{script}; redo")
  expect text.contains("telling Odile") and text.contains("promising Ines")
  expect text.ends_with(ending) and not text.contains("Teddy")
  expect reply("{script}; redo; redo") == ending
  expect reply("{script}; redo; reset; recall").contains("3:04 told Odile about the letter")
}

test "a redo counts a use as a gift, and one sausage as only the first of two" {
  text = reply("{two_sausages}; take sausage; go terrace; use sausage; redo")
  expect text.starts_with("You retrace loop 1. 3:05 The ballroom.")
  expect text.ends_with(
    "3:07 Again, pocketing a sausage. The Colonel leaves for the garden. "
      + "That's all there is. You gave up on loop 1 at 3:07. -- 3:07 in the kitchen, loop 2 --"
  )
}

const chat_with_odile = "go ballroom; go terrace; talk to odile; wait until 4:00"

test "a redo keeps to the old route, and not the one that GO would take" {
  text = reply("{chat_with_odile}; redo until 3:03")
  expect text.contains("3:01 The ballroom.") and not text.contains("garden")
  expect text == reply("{chat_with_odile}; repeat until 3:03")
}

test "at four, what's left undone comes after the tower and before the waking or the closing words" {
  expect reply("{chat_with_odile}; redo until 3:03; reset; wait until 3:59; redo 1").ends_with(
    "Admiral bolting with the table. Left undone from loop 1: 3:02. {frame.waking(4)} "
      + "3:00 The kitchen. Pip is here. -- 3:00 in the kitchen, loop 4 --"
  )

  chats = "cellar; take ice; library; take coffee; reset"
  stood = reply("{chats}; {learn_everything}; tell pip knight; {three_errands}; wait 3:59; redo 1")
  expect stood.starts_with("You retrace loop 1. 4:00 The gong.")
  expect stood.contains(
    "Left undone from loop 1: 3:01, 3:03. The tower stands, and there is nobody"
  )
}

test "a redo stops at an errand that's refused, and gives that errand's own time" {
  expect reply("{chat_with_odile}; wait until 3:16; redo").ends_with(
    "The replay stops. At 3:02 in loop 1 you talked to Odile. Odile isn't here. "
      + "-- 3:18 on the terrace, loop 2 --"
  )
}

test "a redo takes the old loop's last step, wherever the gong then took you" {
  for last in ["wait 1", "garden"] {
    game = session_after("wait 59; {last}; redo").game
    expect game.earlier_loops[1] == game.earlier_loops[0]
  }
}

test "an errand that's left out stays out until you wake" {
  script = "{woken_after_a_win}; redo without 3:00 until 3:10"
  text = reply(script)
  expect text.starts_with("You retrace loop 2. 3:01 * Pip is still here.")
  expect text.contains("3:03 Again, warning Teddy")
  expect text.contains("3:05 Again, telling Odile")
  expect text.contains("3:07 Again, promising Ines")
  expect text.ends_with("-- 3:10 in the ballroom, loop 3 --") and not text.contains("Left undone")

  later = "{script}; redo until 3:30"
  expect reply(later).contains("3:23 * No sign this time of Pip challenging Odile.")
  expect session_after(later).game.steps[10..] == [Step { room: :ballroom, action: :wait }; 20]
  expect reply("{later}; reset; redo 2 until 3:01").contains("3:01 Again, knighting Pip")
  expect reply("{later}; redo; redo 2 until 3:01").contains("3:01 Again, knighting Pip")
}

test "a redo doesn't search for a guest, and goes on if an errand only turns out differently" {
  script = "{woken_after_a_win}; wait until 3:05; redo"
  expect reply(script)
    == "The replay stops. At 3:00 in loop 2 you told Pip about the knight. Pip isn't here. "
      + "-- 3:05 in the kitchen, loop 3 --"

  text = reply("{script}; redo until 3:15 without 3:00")
  fished_out = deed_words(:point_out_ring).full.replace("\n", " ")
  expect text.contains("3:07 * {fished_out} (Last time: warning Teddy about the ring.)")
  expect text.contains("3:09 Again, telling Odile") and text.contains("3:11 Again, promising Ines")
  expect text.ends_with("-- 3:15 in the ballroom, loop 3 --")
}

test "a redo that's refused leaves nothing out" {
  advice = "Try REDO, REDO UNTIL 3:20, or REDO LOOP 2 WITHOUT 3:04."
  var script = Text(woken_after_a_win)
  for (line, refusal) in [
    ("3:00 and 3:01", "You ran no errand at 3:01 in loop 2. RECALL 2 lists what you did."),
    ("3:00 4:00 3:01", "You ran no errand at 4:00 in loop 2. RECALL 2 lists what you did."),
    ("3:00 until 3:00", "It's 3:00 already. The only way back is to RESET."),
    ("3:01 until 3:00", "It's 3:00 already. The only way back is to RESET."),
    ("", advice),
    ("pip", advice),
  ] {
    script.add("; redo without {line}")
    expect reply(script) == "{refusal} -- 3:00 in the kitchen, loop 3 --"
  }

  expect reply("{script}; redo four") == "{advice} -- 3:00 in the kitchen, loop 3 --"
  expect reply("{script}; redo four; redo until 3:01").contains("3:01 Again, knighting Pip")
}

test "an errand is left out even by a redo that takes no step, and of its own loop alone" {
  script = "take towel; reset; take sausage; reset; wait 1; redo without 3:00"
  ending = "That's all there is. You gave up on loop 2 at 3:01. -- 3:01 in the kitchen, loop 3 --"
  expect reply(script) == ending and reply("{script}; redo") == ending
  expect reply("{script}; redo 1; i").starts_with("You have a tea towel.")

  stopped = "{woken_after_a_win}; wait until 3:05; redo without 3:02"
  expect reply(stopped).starts_with("The replay stops.")
  expect reply("{stopped}; redo without 3:00").contains("3:08 Again, telling Odile")
}

test "what you've done counts toward the errands that aren't left out" {
  chats = "talk pip; wait 1; talk pip; reset; talk pip"
  expect reply("{chats}; redo; reset; recall").count("talked to Pip") == 2
  expect reply("{chats}; redo without 3:00; reset; recall").count("talked to Pip") == 1
}

test "REPEAT and RECALL still have an errand that's left out of REDO" {
  script = "wait 1; take towel; reset; redo without 3:01 until 3:01"
  expect reply("{script}; recall").contains("3:01 took hold of a tea towel")
  expect reply("{script}; repeat; i").starts_with("You have a tea towel.")
}

test "HELP explains REDO, and when to choose it" {
  expect reply("help").contains("redo until 3:20 Like REPEAT, for when you've changed something.")
  expect reply("help").contains("redo without 3:04 Leave out the errand")
}

test "a quiet repeat skips to where you stand" {
  script = "{terrace_hour}; repeat until 3:19 quietly"
  expect reply(script)
    == "You retrace loop 1. The terrace. Hot flagstones and an iron railing, without an inch of "
      + "shade. Pip is here. Admiral is here. Admiral is tied to the railing. The magnum stands in "
      + "the sun. You can go south to the garden or west to the ballroom. "
      + "-- 3:19 on the terrace, loop 2 --"
  expect reply("{script}; wait 1")
    .starts_with("3:20 Again, Pip freeing Admiral and his lead smashing the magnum.")
}

test "a quiet repeat that reaches four tells the gong, and its minutes are still lived" {
  script = "{terrace_hour}; r quietly"
  expect reply(script)
    == "You retrace loop 1. 4:00 The gong. You run for the ballroom. Again, Admiral bolting with "
      + "the table. {frame.waking(3)} 3:00 The kitchen. Pip is here. "
      + "-- 3:00 in the kitchen, loop 3 --"
  expect reply("{script}; recall 2") == reply("{script}; recall 1").replace("loop 1", "loop 2")

  // A familiar action at 3:59 is part of the account that's skipped.
  expect reply("wait 3:59; take sausage; r quietly")
    .starts_with("You retrace loop 1. 4:00 The gong.")
}

test "a quiet repeat looks around before it says that it has run out, unless it takes no step" {
  script = "{two_sausages}; repeat quietly"
  view = view_after(script)
  ending = "You gave up on loop 1 at 3:07. -- 3:07 in the kitchen, loop 2 --"
  expect view.starts_with("The kitchen.") and not view.contains("is here")
  expect reply(script) == "You retrace loop 1. {view} That's all there is. {ending}"
  expect reply("{script}; i").starts_with("You have a sausage.")
  expect reply("{script}; repeat quietly") == ending
}

test "QUIETLY lasts for one line" {
  script = "{two_sausages}; take sausage; redo quietly until 3:04"
  view = view_after(script)
  expect view.contains("Odile is here.") and view.contains("Admiral is tied to the railing.")
  expect reply(script) == "You retrace loop 1. {view} -- 3:04 on the terrace, loop 2 --"

  text = reply("{script}; redo")
  expect ["3:05 The", "3:06 The", "3:07 Again"].all(minute => text.contains(minute))
  expect text == reply("{script.replace(" quietly", "")}; redo")
}

test "a quiet redo leaves errands out" {
  script = "talk to pip; {terrace_hour}; redo without 3:00 quietly until 3:05"
  expect reply(script)
    == "You retrace loop 1. {view_after(script)} -- 3:05 on the terrace, loop 2 --"
  steps = reply("{script}; reset; recall 2")
  expect steps.starts_with("In loop 2 you: 3:00 waited in the kitchen")
    and not steps.contains("talk")
}

test "a quiet redo looks around before it lists what's left undone" {
  script = "talk to pip; talk to pip; wait until 4:00; wait 1; redo until 3:02 quietly"
  view = view_after(script)
  expect view.contains("Pip is here.")
  expect reply(script)
    == "You retrace loop 1. {view} Left undone from loop 1: 3:01. -- 3:02 in the kitchen, loop 2 --"
}

test "a quiet redo can save the tower" {
  expect reply("{woken_after_a_win}; REDO QUIETLY.")
    == "You retrace loop 2. 4:00 The gong. Again, the tower standing, Sir Pip getting her due, the "
      + "old couple dancing and Ines treasuring her rainbow. "
      + "{frame.perfect_ending.replace("\n", " ")} {frame.the_end} "
      + "-- 4:00 in the ballroom, loop 3 --"
}

test "QUIETLY changes no refusal, and means nothing to other commands" {
  var script = "{terrace_hour}; wait 1"
  for (line, answer) in [
    (
      "repeat quietly",
      "The replay stops. At 3:01 in loop 1 you were in the garden, and now you aren't.",
    ),
    ("repeat quietly 5", "That isn't an hour that you've lived and left behind."),
    ("repeat quietly four", Confusion.which_hour.message),
    ("wait 5 quietly", Confusion.when.message),
    ("recall quietly", Confusion.which_loop.message),
    ("quietly repeat", Confusion.unknown_verb.message),
  ] {
    script.add("; {line}")
    expect reply(script) == "{answer} -- 3:01 in the kitchen, loop 2 --"
  }
}

test "a quiet replay still tells what differs, and a new consequence in full" {
  script = "{terrace_hour}; tell pip knight; redo until 3:20 quietly"
  expect reply(script)
    == "You retrace loop 1. 3:02 The garden. Teddy is here. "
      + "3:11 The terrace. * No sign this time of Pip. "
      + "3:12 * No sign this time of Pip leaving for the garden. 3:17 * No sign this time of Pip. "
      + "3:20 * Nobody rescues Admiral. He walks to the end of his lead, finds that it is still "
      + "there, and pours himself onto the flagstones for a nap. Admiral is tied to the railing. "
      + "The magnum stands in the sun. (Last time: Pip freeing Admiral; his lead smashing the "
      + "magnum; the broken glass.) {view_after(script)} -- 3:20 on the terrace, loop 2 --"
}

test "a quiet replay still tells an action that turns out differently" {
  text = reply("{woken_after_a_win}; wait until 3:05; redo quietly until 3:15 without 3:00")
  fished_out = deed_words(:point_out_ring).full.replace("\n", " ")
  expect text.contains("3:07 The garden. * {fished_out} (Last time: warning Teddy about the ring.)")
  expect not text.contains("telling Odile")
}

test "a quiet replay still tells what you've never seen, where there's no last time" {
  late = reply("garden; talk teddy; reset; wait 3:04; redo quietly")
  expect late.starts_with(
    "You retrace loop 1. 3:05 The garden. Teddy is here. "
      + "3:06 Again, Teddy promising a flourish. Teddy, the best man, is practicing a flourish."
  )
  expect late.contains("[A secret: Teddy drops the RING in the fountain at 3:06.] The garden.")

  ballroom = room_description(:ballroom).replace("\n", " ")
  expect reply("library; take coffee; reset; garden; terrace; redo quietly")
    .starts_with("You retrace loop 1. 3:03 The ballroom. {ballroom} Ines is here.")
}

test "HELP explains QUIETLY" {
  expect reply("help").contains("repeat quietly Skip what you've read before")
}

test "a quiet replay names the room of a minute that it tells, after a walk that it skipped" {
  lived = "{terrace_hour}; wait 1; ballroom; garden; wait 3:12; cellar; reset"
  script = "{lived}; tell pip knight; repeat quietly"
  expect reply(script)
    == "You retrace loop 2. 3:02 The ballroom. * Pip is here. Not so last time. "
      + "3:12 The garden. * No sign this time of Pip. {view_after(script)} "
      + "That's all there is. You gave up on loop 2 at 3:14. -- 3:14 in the cellar, loop 3 --"
}

test "a quiet replay names the room before an action, unless the replay began there" {
  chat = "garden; terrace; wait 3:07; garden; talk teddy; reset"
  warned = "garden; wait 3:06; reset; {chat}; garden; tell teddy ring"
  talk = "* \"No flourishes,\" says Teddy"
  expect reply("{warned}; terrace; repeat quietly")
    .starts_with("You retrace loop 2. 3:09 The garden. {talk}")
  expect reply("{warned}; redo quietly").starts_with("You retrace loop 2. 3:09 {talk}")
}

test "a quiet replay tells a room and minute where you've never stood, so it can be recalled" {
  lived = "{terrace_hour}; garden; talk teddy; kitchen; take towel; reset"
  script = "{lived}; wait 3:11; redo quietly"
  frantic = deed_words(:teddy_is_frantic).full.replace("\n", " ")
  expect reply(script)
    == "You retrace loop 2. 3:12 The garden. Pip and Teddy are here. "
      + "3:13 * {frantic} (Last time: Teddy promising a flourish.) "
      + "3:14 The kitchen. 3:15 Again, taking a tea towel. {view_after(script)} "
      + "That's all there is. You gave up on loop 2 at 3:04. -- 3:15 in the kitchen, loop 3 --"
  expect reply("{script}; reset; tell pip knight; garden; wait 3:12")
    .ends_with("3:12 * No sign this time of Pip. -- 3:12 in the garden, loop 4 --")
}
