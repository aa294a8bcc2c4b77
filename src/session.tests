// A sitting as a whole. The tests of each command's replies are in playing/.
import random
import ./story/room_words { room_description }
import ./testing/inputs { pick }
import ./testing/scripts { learn_everything, perfect_hour, reply }

test "the tower falls at four, and the caterer wakes at three" {
  text = reply("wait until 4:00")
  ballroom = room_description(:ballroom).replace("\n", " ")
  expect text.contains("4:00 The gong. You run for the ballroom. {ballroom} Something wakes")
  expect text.ends_with("3:00 The kitchen. Pip is here. -- 3:00 in the kitchen, loop 2 --")
}

test "what can't be done takes no time" {
  line = each("dance", "talk teddy", "tell pip knight", "s", "kitchen", "wait 3:00", "reset")
  expect reply(line).ends_with(". -- 3:00 in the kitchen, loop 1 --")
}

test "saving the tower ends the looping" {
  won = "{learn_everything}; {perfect_hour}"
  expect reply(won).contains("THE END")
  expect reply("{won}; {each("wait", "kitchen", "talk pip")}")
    == "The hour is over. You can RESET or QUIT. -- 4:00 in the ballroom, loop 2 --"
  expect reply("{won}; reset").ends_with("-- 3:00 in the kitchen, loop 3 --")
}

const verbs =
  "go take use give talk tell close wait follow repeat redo reset recall look notes hint help"

const objects =
  "pip odile teddy dog ring knight sausage garden terrace curtains until without 3:20 1 2 60 é"

test "any muddle of commands gets an answer that fits the screen" (seed: u64) {
  var rng = random.new(seed), session = Session()
  _ = session.begin()
  for _ in 0..200 {
    var line: Text = pick(verbs.words().list(), edit rng)
    for _ in 0..rng.below(3) { line.add(" {pick(objects.words().list(), edit rng)}") }
    lines = session.respond(line).lines
    expect lines.count(printed => not printed.is_empty()) >= 2
    expect lines.all(printed => printed.size <= 78)
  }
}
