// REDO, which catches up on an earlier loop's errands, and its WITHOUT.
import ../actions { Step }
import ../story/deed_words { deed_words }
import ../story/frame
import ../testing/scripts {
  catch_the_dog, learn_everything, reply, session_after, three_errands, two_sausages,
  woken_after_a_win,
}

const chat_with_odile = "go ballroom; go terrace; talk to odile; wait until 4:00"

test "a redo catches up from a minute behind, where a repeat stops at once" {
  expect reply("redo")
    == "That isn't an hour that you've lived and left behind. -- 3:00 in the kitchen, loop 1 --"

  script = "redo; go terrace; wait until 4:00; tell pip knight; repeat until 3:20"
  expect reply(script).starts_with("The replay stops. At 3:01 in loop 1 you were in the garden")
  text = reply("{script}; redo until 3:20")
  expect text.starts_with("You retrace loop 1. 3:02 The garden. Teddy is here. 3:03 The terrace.")
  expect text.contains("3:20 * Nobody rescues Admiral.")
  expect text == reply("wait 1; go terrace; wait until 4:00; tell pip knight; repeat until 3:20")
}

test "a redo runs each errand late, and can save the tower" {
  fallen = "{learn_everything}; {three_errands}; wait 4:00"
  expect reply(fallen).ends_with("-- 3:00 in the kitchen, loop 3 --")
  text = reply("{fallen}; tell pip knight; redo 2")
  expect text.contains("3:03 Again, warning Teddy")
  expect text.contains("3:05 Again, telling Odile")
  expect text.contains("3:07 Again, promising Ines")
  expect text.ends_with("{frame.the_end} -- 4:00 in the ballroom, loop 3 --")
  expect not text.contains("Left undone")
}

test "a redo keeps to the old route, and not the one that GO would take" {
  text = reply("{chat_with_odile}; redo until 3:03")
  expect text.contains("3:01 The ballroom.") and not text.contains("garden")
  expect text == reply("{chat_with_odile}; repeat until 3:03")
}

test "a redo takes the old loop's last step, wherever the gong then took you" {
  for last in ["wait 1", "garden"] {
    game = session_after("wait 59; {last}; redo").game
    expect game.earlier_loops[1] == game.earlier_loops[0]
  }
}

test "a redo counts a use as a gift, and one sausage as only the first of two" {
  text = reply("{two_sausages}; take sausage; go terrace; use sausage; redo")
  expect text.starts_with("You retrace loop 1. 3:05 The ballroom.")
  expect text.ends_with(
    "3:07 Again, pocketing a sausage. The Colonel leaves for the garden. "
      + "That's all there is. You gave up on loop 1 at 3:07. -- 3:07 in the kitchen, loop 2 --"
  )
}

const woken_after_the_dog = "{learn_everything}; {catch_the_dog}; wait 4:00; reset"

test "a redo counts a try that failed as the errand done" {
  tied = "{woken_after_the_dog}; repeat until 3:22; tie dog"
  slipped = deed_words(:fumble_knot).full.replace("\n", " ")
  expect reply(tied).starts_with("3:23 * {slipped}")

  text = reply("{tied}; redo")
  expect not text.contains("handing Admiral back")
  expect not text.contains("Left undone") and not text.contains("The replay stops")
  expect text.contains("Sixty pounds of faith")
  expect text.ends_with("-- 3:00 in the kitchen, loop 4 --")
}

test "a redo doesn't count a talk that hands something over as the gift" {
  talked = "{woken_after_the_dog}; repeat until 3:23; talk to odile"
  expect reply(talked).starts_with("3:24 Again, handing Admiral back to Odile.")
  expect reply("{talked}; redo")
    == "The replay stops. At 3:23 in loop 2 you gave Admiral to Odile. Odile isn't here. "
      + "-- 3:24 in the ballroom, loop 3 --"
}

test "a redo lists what it had no time for, and the next one carries on from there" {
  script = "{learn_everything}; {three_errands}; reset; tell pip knight; redo until 3:04"
  expect reply(script).ends_with("Left undone from loop 2: 3:03. -- 3:04 on the terrace, loop 3 --")

  ending = "That's all there is. You gave up on loop 2 at 3:06. -- 3:07 in the ballroom, loop 3 --"
  text = reply("{script}; redo")
  expect text.contains("telling Odile") and text.contains("promising Ines")
  expect text.ends_with(ending) and not text.contains("Teddy")
  expect reply("{script}; redo; redo") == ending
  expect reply("{script}; redo; reset; recall").contains("3:04 told Odile about the letter")
}

test "at four, what's left undone comes after the tower and before the waking or the closing words" {
  expect reply("{chat_with_odile}; redo until 3:03; reset; wait until 3:59; redo 1").ends_with(
    "Admiral bolting with the table. Left undone from loop 1: 3:02. {frame.waking(4)} "
      + "3:00 The kitchen. Pip is here. -- 3:00 in the kitchen, loop 4 --"
  )

  chats = "cellar; take ice; library; take coffee; reset"
  stood = reply("{chats}; {learn_everything}; tell pip knight; {three_errands}; wait 3:59; redo 1")
  expect stood.starts_with("You retrace loop 1. 4:00 The gong.")
  expect stood.contains(
    "Left undone from loop 1: 3:01, 3:03. The tower stands, and there is nobody"
  )
}

test "a redo stops at an errand that's refused, and gives that errand's own time" {
  expect reply("{chat_with_odile}; wait until 3:16; redo").ends_with(
    "The replay stops. At 3:02 in loop 1 you talked to Odile. Odile isn't here. "
      + "-- 3:18 on the terrace, loop 2 --"
  )
}

test "a redo doesn't search for a guest, and goes on if an errand only turns out differently" {
  script = "{woken_after_a_win}; wait until 3:05; redo"
  expect reply(script)
    == "The replay stops. At 3:00 in loop 2 you told Pip about the knight. Pip isn't here. "
      + "-- 3:05 in the kitchen, loop 3 --"

  text = reply("{script}; redo until 3:15 without 3:00")
  fished_out = deed_words(:point_out_ring).full.replace("\n", " ")
  expect text.contains("3:07 * {fished_out} (Last time: warning Teddy about the ring.)")
  expect text.contains("3:09 Again, telling Odile") and text.contains("3:11 Again, promising Ines")
  expect text.ends_with("-- 3:15 in the ballroom, loop 3 --")
}

test "an errand that's left out stays out until you wake" {
  script = "{woken_after_a_win}; redo without 3:00 until 3:10"
  text = reply(script)
  expect text.starts_with("You retrace loop 2. 3:01 * Pip is still here.")
  expect text.contains("3:03 Again, warning Teddy")
  expect text.contains("3:05 Again, telling Odile")
  expect text.contains("3:07 Again, promising Ines")
  expect text.ends_with("-- 3:10 in the ballroom, loop 3 --") and not text.contains("Left undone")

  later = "{script}; redo until 3:30"
  expect reply(later).contains("3:23 * No sign this time of Pip challenging Odile.")
  expect session_after(later).game.steps[10..] == [Step { room: :ballroom, action: :wait }; 20]
  expect reply("{later}; reset; redo 2 until 3:01").contains("3:01 Again, knighting Pip")
  expect reply("{later}; redo; redo 2 until 3:01").contains("3:01 Again, knighting Pip")
}

test "an errand is left out even by a redo that takes no step, and of its own loop alone" {
  script = "take towel; reset; take sausage; reset; wait 1; redo without 3:00"
  ending = "That's all there is. You gave up on loop 2 at 3:01. -- 3:01 in the kitchen, loop 3 --"
  expect reply(script) == ending and reply("{script}; redo") == ending
  expect reply("{script}; redo 1; i").starts_with("You have a tea towel.")

  stopped = "{woken_after_a_win}; wait until 3:05; redo without 3:02"
  expect reply(stopped).starts_with("The replay stops.")
  expect reply("{stopped}; redo without 3:00").contains("3:08 Again, telling Odile")
}

test "a redo that's refused leaves nothing out" {
  advice = "Try REDO, REDO UNTIL 3:20, or REDO LOOP 2 WITHOUT 3:04."
  var script = Text(woken_after_a_win)
  for (line, refusal) in [
    ("3:00 and 3:01", "You ran no errand at 3:01 in loop 2. RECALL 2 lists what you did."),
    ("3:00 4:00 3:01", "You ran no errand at 4:00 in loop 2. RECALL 2 lists what you did."),
    ("3:00 until 3:00", "It's 3:00 already. The only way back is to RESET."),
    ("3:01 until 3:00", "It's 3:00 already. The only way back is to RESET."),
    ("", advice),
    ("pip", advice),
  ] {
    script.add("; redo without {line}")
    expect reply(script) == "{refusal} -- 3:00 in the kitchen, loop 3 --"
  }

  expect reply("{script}; redo four") == "{advice} -- 3:00 in the kitchen, loop 3 --"
  expect reply("{script}; redo four; redo until 3:01").contains("3:01 Again, knighting Pip")
}

test "what you've done counts toward the errands that aren't left out" {
  chats = "talk pip; wait 1; talk pip; reset; talk pip"
  expect reply("{chats}; redo; reset; recall").count("talked to Pip") == 2
  expect reply("{chats}; redo without 3:00; reset; recall").count("talked to Pip") == 1
}

test "REPEAT and RECALL still have an errand that's left out of REDO" {
  script = "wait 1; take towel; reset; redo without 3:01 until 3:01"
  expect reply("{script}; recall").contains("3:01 took hold of a tea towel")
  expect reply("{script}; repeat; i").starts_with("You have a tea towel.")
}

test "HELP explains REDO, and when to choose it" {
  expect reply("help").contains("redo until 3:20 Like REPEAT, for when you've changed something.")
  expect reply("help").contains("redo without 3:04 Leave out the errand")
}
