// The commands that take no time: looking around, the notebook and the hints.
import ../testing/scripts { learn_everything, perfect_hour, reply }

test "looking shows the present, and takes no time" {
  expect reply("terrace; wait; look").ends_with(
    "Odile is here. Admiral is here. Admiral is tied to the railing. "
      + "You can go south to the garden or west to the ballroom. -- 3:04 on the terrace, loop 1 --"
  )

  expect reply("look at pip").starts_with("The flower girl")
  expect reply("x tower").starts_with("Your masterpiece")
  expect reply("x navel").starts_with("It has no bearing")
  expect reply("take towel; take sausage; i").starts_with("You have a sausage and a tea towel.")
  expect reply("take towel; reset; i").starts_with("You have only your apron.")
  expect reply("map").starts_with("library --- ballroom")
}

test "the guests are still there to look at, once the tower has stood" {
  expect reply("{learn_everything}; {perfect_hour}; look").contains("Odile is here.")
}

test "each guest and each piece of scenery has a description of its own" {
  names = """
    pip odile colonel ines teddy admiral tower table curtains fountain magnum saber brandy sausage
    towel ice coffee navel
    """

  replies = names.words().map(name => reply("look at {name}"))
  expect Set.of(replies).size == replies.size
}

test "the notebook holds what has been seen, and no more" {
  loop_one = "garden; wait 3:06; kitchen; wait 60"
  expect reply("{loop_one}; notes").starts_with(
    "Secrets you know: 1 of 4. Teddy drops the RING in the fountain at 3:06. "
      + "Ways you've seen the tower fall: 1 of 7. Admiral bolting with the table. --"
  )

  expect reply("garden; wait; timeline").contains("1 of 41. 3:06 garden Teddy losing the ring --")
  expect reply("{loop_one}; recall").starts_with(
    "In loop 1 you: 3:00 went to the garden 3:01 waited in the garden "
      + "3:06 went to the kitchen 3:07 waited in the kitchen It ended at 4:00."
  )
}

test "the hints lead from the first loop to the best ending" {
  fixes = "tell pip knight; e; tell teddy ring"
  ice = "kitchen; take towel; cellar; take ice; ballroom; terrace; wait 3:14; use ice"
  var script = "look"
  for (advice, next_loop) in [
    ("WAIT UNTIL 4:00", "look"),
    ("FOLLOW PIP UNTIL 3:20", "follow pip until 3:20"),
    ("TELL PIP KNIGHT", "tell pip knight"),
    ("ice in the cellar", "tell pip knight; {ice}"),
    ("garden at 3:06", "tell pip knight; e; wait 3:06; {ice}"),
    ("TELL TEDDY RING", "{fixes}; {ice}"),
    ("ballroom at 3:54", "repeat until 3:53; ballroom; use towel"),
    ("library at 3:42", "reset; repeat 3:40; library; wait 3:53; ballroom; use towel"),
    ("TELL ODILE LETTER", "reset; {fixes}; n; tell odile letter"),
    ("garden at 3:47", "repeat until 3:46; garden"),
    ("TELL INES RAINBOW", "repeat until 3:34; ballroom; tell ines rainbow"),
  ] {
    expect reply("{script}; hint").contains(advice)
    script.add("; {next_loop}; wait 4:00")
  }

  expect reply(script).contains("THE END")
  expect reply("{script}; hint").starts_with("There's nothing left to mend.")
}

test "the hints lead on from catching the dog, too" {
  lure = "kitchen; wait 3:30; feed dog"
  hand_back = "{lure}; north; wait 3:33; give dog to odile"
  matchmake = "wait 3:15; tell odile letter; {hand_back}"
  for (hour, advice) in [
    (Text(lure), "GIVE him back to Odile"),
    (hand_back, "TELL ODILE LETTER"),
    (matchmake, "TELL INES RAINBOW"),
    ("tell ines rainbow; {matchmake}", "TELL PIP KNIGHT"),
  ] {
    expect reply("{learn_everything}; take sausage; north; {hour}; wait 4:00; hint")
      .contains(advice)
  }
}
