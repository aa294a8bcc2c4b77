// What's told of each minute, and how it's set beside last time.
import ../testing/scripts {
  catch_the_dog, hour_with_dog, learn_everything, perfect_hour, reply, woken_after_a_win,
}

test "a second identical hour is all phrases" {
  text = reply("wait 60; wait 60")
  expect text.contains("3:02 Again, Pip trying on your colander. 3:05")
  expect text.contains("Again, Admiral bolting with the table.")
  expect not text.contains("*")
}

test "a new fall is told beside the last one" {
  text = reply("terrace; wait 60; tell pip knight; wait 60")
  expect text.contains("The cork crosses the ballroom")
  expect text.contains("(Last time: Admiral bolting with the table.)")
}

test "the ballroom is described once, even if it's the gong that first brings you there" {
  text = reply("wait 60") + reply("wait 60; north") + reply("wait 60; north; wait 60")
  expect text.count("On a spindly table") == 1
}

const teddy_drinks = "go terrace; wait until 3:20; reset; tell pip knight"

test "Teddy is seen to sway when he walks in, and it's told once" {
  ballroom = "{teddy_drinks}; north; wait until 3:58"
  expect reply(ballroom)
    .ends_with("3:58 Teddy turns up. Teddy is swaying. -- 3:58 in the ballroom, loop 2 --")
  expect not reply("{ballroom}; wait 1").contains("sway")

  expect reply("{teddy_drinks}; wait until 3:58").ends_with(
    "3:57 Teddy turns up. Teddy is swaying. 3:58 Teddy leaves for the ballroom. "
      + "-- 3:58 in the kitchen, loop 2 --"
  )
}

test "Teddy's swaying is marked if he was sober last time, and it's told once" {
  sober_loop = "go terrace; wait until 3:20; west; wait until 4:00"
  text = reply("{sober_loop}; tell pip knight; north; wait until 3:59")
  expect text.contains("3:58 Teddy turns up. * Teddy is swaying. Not so last time. --")
  expect text.count("sway") == 1
}

test "an event speaks of the mark that it leaves, since a later loop recalls that" {
  expect reply("north; wait 3:45; wait 1").contains("tail")
  expect reply("{teddy_drinks}; cellar; wait 3:34; wait 1").contains("sway")

  odile_leaves = "take sausage; wait 3:30; feed dog; north; give dog to odile"
  expect reply("{odile_leaves}; wait 3:44; wait 1").contains("lean")
}

test "a gift is set beside last time, whether it's typed as USE or as GIVE" {
  fed = "take sausage; terrace; give sausage to dog; reset"
  lured = "{fed}; take sausage; wait 3:30; use sausage"
  expect reply(lured).contains("(Last time: Admiral absorbing a sausage.)")
  back = "{lured}; reset; take sausage; terrace"
  expect reply("{back}; give sausage to dog")
    .starts_with("3:04 Again, Admiral absorbing a sausage.")
  expect reply("{back}; wait 1; give sausage to dog").starts_with(
    "3:05 * This time, Admiral absorbing a sausage. (Last time: winning Admiral with a sausage.)"
  )
}

test "an action is set beside the latest loop that took it in this room at this minute" {
  first = "garden; wait 3:07; talk teddy; tell teddy ring; talk teddy"
  expect reply(first).starts_with("3:10 * ")
  second = "{first}; reset; garden; tell teddy ring"
  expect reply(second).starts_with("3:02 * ")
  expect reply("{second}; redo until 3:08").ends_with(
    "3:08 * This time, Teddy swearing off flourishes. "
      + "(Last time: Teddy insisting that all is well.) "
      + "The Colonel leaves for the terrace. -- 3:08 in the garden, loop 2 --"
  )
}

test "an action at 3:59 belongs to the room where it's taken, and not to the ballroom" {
  ballroom = "take sausage; north; wait 3:59; feed dog"
  early = "take sausage; terrace; feed dog; wait 3:20; reset"
  terrace = "tell pip knight; take sausage; terrace; wait 3:59; feed dog"
  expect reply("{ballroom}; {early}; {terrace}")
    .starts_with("4:00 Again, Admiral absorbing a sausage. The gong.")
  expect reply("{ballroom}; {early}; {terrace}; {ballroom.replace("feed dog", "use sausage")}")
    .starts_with("4:00 Again, winning Admiral with a sausage. The gong.")
}

test "an hour that's repeated exactly marks none of its actions" {
  lived = "garden; talk teddy; wait 3:06; talk teddy; wait 4:00"
  text = reply("{lived}; repeat")
  expect text.contains("3:02 Again, Teddy promising a flourish.")
  expect text.contains("3:07 Again, Teddy insisting that all is well.")
  expect not text.contains("*") and not text.contains("Last time")
  expect reply("{lived}; repeat; repeat quietly").starts_with("You retrace loop 2. 4:00 The gong.")
}

test "a win is marked if Admiral is there and wasn't at the last one, or the other way around" {
  ending = "Ines treasuring her rainbow."
  closing = "The tower stands, and there is nobody"
  first = "{learn_everything}; {perfect_hour}"
  expect reply(first).contains("4:00 The gong. * The bride and groom come in.")
  second = "{first}; reset; {hour_with_dog}"
  expect reply(second).contains("{ending} * Admiral is here. Not so last time. {closing}")
  expect reply("{second}; reset; {each(perfect_hour, "repeat 2 quietly")}")
    .contains("{ending} * No sign this time of Admiral. {closing}")

  same = reply("{second}; reset; {each("repeat", "repeat quietly")}")
  expect same.contains("4:00 The gong. You run for the ballroom. Admiral is here. Again, the tower")
  expect not same.contains("*")
}

test "a win and a fall aren't compared on Admiral" {
  won = "{learn_everything}; {hour_with_dog}"
  expect reply(won).contains("You run for the ballroom. Admiral is here. * The bride and groom")
  expect reply(won).contains("(Last time: Admiral bolting with the table.)")
  expect reply("{won}; reset; wait 3:59; wait 1")
    == reply("{learn_everything}; {perfect_hour}; reset; wait 3:59; wait 1")
}

test "Admiral isn't announced again at four, if you've been in the ballroom with him" {
  text = reply("{woken_after_a_win}; {catch_the_dog}; wait 4:00")
  expect text.contains("* Admiral turns up. Not so last time.")
  expect text.cut_text("4:00 The gong.").1 is some(finale) and not finale.contains("Admiral")
}
