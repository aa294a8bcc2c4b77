// Walks, WAIT and FOLLOW: what lets time go by, and where it stops.
import ../story/scene_words { scene_words }
import ../testing/scripts { reply }

test "a walk doesn't carry on into the next loop" {
  expect reply("wait 59; terrace").ends_with("-- 3:00 in the kitchen, loop 2 --")
}

test "a plain wait stops at the first thing told, or after ten minutes" {
  expect reply("wait").ends_with("-- 3:02 in the kitchen, loop 1 --")
  expect reply("cellar; wait until 3:10; wait")
    == "Time passes, and nothing else does. -- 3:20 in the cellar, loop 1 --"
}

test "a guest can be followed only from where they are, or have just left" {
  expect reply("wait 5; follow pip").ends_with("-- 3:08 in the ballroom, loop 1 --")
  expect reply("wait 6; follow pip") == "Pip isn't here. -- 3:06 in the kitchen, loop 1 --"
}

test "following a guest stops at each new event, and passes over familiar ones" {
  expect reply("follow pip; follow pip").ends_with("-- 3:08 in the ballroom, loop 1 --")

  // This event comes in the second follow's tenth minute, so it's the event that stops it.
  expect reply("follow pip until 3:15; reset; follow pip; follow pip")
    .ends_with("[A secret: Pip is a KNIGHT in need of a quest.] -- 3:20 on the terrace, loop 2 --")
}

test "a familiar event that differs from last time stops a plain wait, and not a plain follow" {
  script =
    "terrace; wait 3:20; reset; tell pip knight; terrace; wait 3:20; reset; terrace; wait 3:17"
  freed = "3:20 * This time, Pip freeing Admiral and his lead smashing the magnum."
  waited = reply("{script}; wait")
  expect waited.contains(freed) and waited.ends_with("-- 3:20 on the terrace, loop 3 --")

  followed = reply("{script}; follow pip")
  dug_up = scene_words(:dog_finds_ring).full.replace("\n", " ")
  expect followed.contains(freed) and followed.contains(dug_up)
  expect followed.ends_with("-- 3:25 in the garden, loop 3 --")
}

test "a plain follow stops after ten minutes, and says so unless it's four" {
  first = "follow pip until 4:00; follow pip"
  expect reply(first)
    == "You keep close to Pip. 3:02 Again, Pip trying on your colander. "
      + "3:05 The ballroom. Pip and Ines are here. 3:08 Again, Ines shooing Pip. "
      + "Ten minutes have gone by. -- 3:10 in the ballroom, loop 2 --"

  timed = reply("{first}; follow pip until 3:52")
  expect timed.ends_with("-- 3:52 in the library, loop 2 --") and not timed.contains("Ten minutes")

  last = reply("{first}; follow pip until {each("3:50", "3:52")}; follow pip")
  expect last.ends_with("-- 3:00 in the kitchen, loop 3 --") and not last.contains("Ten minutes")
}

test "a follow that stops at a new event or at its own time has no word of ten minutes" {
  news = reply("follow pip")
  expect news.contains("colander") and not news.contains("Again")
  expect news.ends_with("-- 3:02 in the kitchen, loop 1 --") and not news.contains("Ten minutes")

  timed = reply("follow pip until 4:00; follow pip {each("10", "until 3:10")}")
  expect timed.ends_with("Again, Ines shooing Pip. -- 3:10 in the ballroom, loop 2 --")
}

test "HELP gives the limit of a plain follow" {
  expect reply("help")
    .contains("follow GUEST Until you see something new, for ten minutes at most.")
}
