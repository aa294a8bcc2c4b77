// REPEAT, which takes an earlier loop's very steps.
import ../testing/scripts { reply }

test "a repeat runs to the chosen moment" {
  text = reply("terrace; wait 60; wait 60; repeat 1 until 3:04")
  expect text
    == "You retrace loop 1. 3:01 The garden. Teddy is here. "
      + "3:02 The terrace. Odile and Admiral are here. 3:04 Again, Odile tying up Admiral. "
      + "-- 3:04 on the terrace, loop 3 --"
}

test "a repeat narrates what has changed, and carries on" {
  text = reply("wait 1; terrace; wait 60; tell pip knight; repeat until 3:25")
  expect text.contains("3:20 * Nobody rescues Admiral.")
  expect text.contains("(Last time: Pip freeing Admiral; his lead smashing the magnum;")
  expect text.ends_with("-- 3:25 on the terrace, loop 2 --")
}

test "a repeat says why it stopped" {
  expect reply("take sausage; terrace; feed dog; wait 60; wait 1; repeat").ends_with(
    "The replay stops. At 3:03 in loop 1 you gave a sausage to Admiral. "
      + "You don't have a sausage. -- 3:03 on the terrace, loop 2 --"
  )

  expect reply("wait 60; cellar; repeat")
    == "The replay stops. At 3:01 in loop 1 you were in the kitchen, and now you aren't. "
      + "-- 3:01 in the cellar, loop 2 --"
  expect reply("wait 3; reset; repeat until 3:30")
    .ends_with("You gave up on loop 1 at 3:03. -- 3:03 in the kitchen, loop 2 --")
}

test "only what has been lived can be repeated" {
  line = each("repeat 0", "repeat 2", "repeat -9223372036854775808", "repeat", "repeat 3:01")
  expect reply("wait 3; reset; wait 5; {line}").ends_with(". -- 3:05 in the kitchen, loop 2 --")
  expect reply("repeat").starts_with("That isn't an hour")
}
