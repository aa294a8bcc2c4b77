// How times and loops' numbers are read, and above all the word FOUR.
import ../parsing/confusion { Confusion }
import ../testing/scripts { reply }

test "FOUR is a time only straight after UNTIL, TILL or TO" {
  advice = "Give a time from 3:00 to 4:00, such as 3:20, or from 1 to 60 minutes."
  line = each(
    "wait four",
    "follow pip four",
    "follow four",
    "follow until pip four",
    "follow pip until the four",
  )

  expect reply(line) == "{advice} -- 3:00 in the kitchen, loop 1 --"
  expect reply("{line}; wait until four").ends_with("-- 3:00 in the kitchen, loop 2 --")
}

test "FOUR ends a repeat only straight after UNTIL, TILL or TO" {
  advice = "Try REPEAT, REPEAT UNTIL 3:20, or REPEAT LOOP 2 UNTIL 3:20."
  script = "wait until four; {each("repeat four", "repeat 1 four", "repeat loop 1 four")}"
  expect reply(script) == "{advice} -- 3:00 in the kitchen, loop 2 --"
  expect reply("{script}; repeat until four").ends_with("-- 3:00 in the kitchen, loop 3 --")
}

test "four minutes isn't taken for four o'clock" {
  line = each("wait four minutes", "follow pip for four minutes")
  expect reply(line) == "{Confusion.when.message} -- 3:00 in the kitchen, loop 1 --"
  expect reply(each("wait 4:00", "wait until four")).contains("4:00 The gong.")
}

test "a length of time isn't taken for a longer one" {
  line = each(
    "follow pip for four",
    "wait for four",
    "wait 4:00 minutes",
    "wait 3.50 minutes",
    "wait .5",
    "follow pip for minute",
  )

  expect reply("follow pip until 4:00; {line}")
    == "{Confusion.when.message} -- 3:00 in the kitchen, loop 2 --"
}

test "a loop's number in words isn't taken for four o'clock" {
  line = each("repeat loop four", "replay hour four", "repeat loop five")
  expect reply("wait 60; wait 5; {line}")
    == "{Confusion.which_hour.message} -- 3:05 in the kitchen, loop 2 --"
  expect reply("wait 60; {each("repeat 4:00", "repeat 1 till four", "repeat the hour up to four")}")
    .contains("4:00 The gong.")
}

test "a count isn't taken for four o'clock, or for a loop's number" {
  line = each("repeat the last four", "repeat four hour", "repeat the last 1")
  expect reply("wait 60; {line}")
    == "{Confusion.which_hour.message} -- 3:00 in the kitchen, loop 2 --"
}

test "recall doesn't answer with another loop than the one asked for" {
  line = each("recall one", "recall loop one", "recall the first loop", "recall #1")
  expect reply("wait 1; reset; wait 2; reset; {line}")
    == "Try RECALL, or RECALL LOOP 2. -- 3:00 in the kitchen, loop 3 --"
}
