// Which thing, guest or secret a line is taken to mean.
import ../testing/scripts { learn_everything, reply, session_after }

test "a sausage that's meant for someone else isn't fed to Admiral" {
  var script = "take sausage; go terrace"
  for (line, refusal) in [
    ("use sausage on odile", "Odile has no use for a sausage."),
    ("use sausage on “Odile”…", "Odile has no use for a sausage."),
    ("use sausage on teddy", "Teddy isn't here."),
    ("give sausage to dog and odile", "One thing at a time."),
    ("feed the dog (coffee)", "You don't have a cup of coffee."),
  ] {
    script.add("; {line}")
    expect reply(script) == "{refusal} -- 3:03 on the terrace, loop 1 --"
  }

  expect reply("{script}; i").starts_with("You have a sausage.")
  fed = "{script}; use sausage on admiral the dog"
  expect reply(fed) == reply("{script}; give sausage to dog")
  expect reply("{fed}; i") == "You have only your apron. -- 3:04 on the terrace, loop 1 --"
}

test "a USE that names a guest is recalled and replayed as a gift" {
  fed = "take sausage; go terrace; use sausage on dog; reset"
  expect reply("{fed}; recall").contains("3:03 gave a sausage to Admiral")
  expect reply("{fed}; wait 1; repeat").contains("in loop 1 you gave a sausage to Admiral.")
}

test "ice that's meant for the Colonel isn't put on the magnum" {
  script = "go cellar; take ice; go terrace; wait until 3:10; ice the colonel"
  expect reply(script)
    == "The Colonel has no use for a bucket of ice. -- 3:10 on the terrace, loop 1 --"
  iced = reply("{script}; chill the magnum with the bucket")
  expect iced.contains("magnum down in the bucket of ice")
  expect iced.ends_with("-- 3:11 on the terrace, loop 1 --")
}

test "FEED means a sausage only if no thing is named" {
  script = "follow pip until 3:20; reset; tell pip knight; go library; take coffee; go cellar; "
    + "wait until 3:36; feed teddy"
  expect reply(script) == "You don't have a sausage. -- 3:36 in the cellar, loop 2 --"
  fed = reply("{script}; feed teddy coffee")
  expect fed.contains("brandy") and fed.ends_with("-- 3:37 in the cellar, loop 2 --")
  expect fed == reply("{script}; give coffee to teddy")
}

test "two things aren't taken for one, and a guest isn't taken for a thing" {
  both = "take sausage and towel"
  expect reply(both) == "One thing at a time. -- 3:00 in the kitchen, loop 1 --"
  expect reply("{both}; i") == "You have only your apron. -- 3:00 in the kitchen, loop 1 --"
  expect reply("{both}; take the dog a sausage; i")
    == "You have a sausage. -- 3:01 in the kitchen, loop 1 --"
}

test "naming two is refused before anything about who's here or what's carried" {
  line = each("give coffee and ice to teddy", "use ring on teddy and odile", "take ice and ring")
  expect reply(line) == "One thing at a time. -- 3:00 in the kitchen, loop 1 --"
}

test "one guest can be asked about another" {
  asked = reply("go terrace; ask odile about the colonel")
  expect asked == reply("go terrace; talk to odile")
  expect asked.starts_with("3:03") and asked.ends_with("-- 3:03 on the terrace, loop 1 --")
}

test "LOVE is the letter only if no other secret is named" {
  text = reply(
    each(
      "garden; wait 4:00; ballroom; tell ines she'll love the rainbow",
      "{learn_everything}; ballroom; tell ines she will love the rainbow",
    )
  )

  expect text.starts_with("3:02 \"The fountain,\" you tell Ines.")
  expect text.contains("Ines leaves for the terrace.")
  expect reply("{learn_everything}; terrace; tell odile about his love")
    .starts_with("3:03 You tell Odile what the Colonel writes")
}

test "a line is read by its verb and the names in it, whatever else it says" {
  var script = "{learn_everything}; take sausage; terrace"
  for (line, refusal) in [
    (
      "tell odile the colonel loves her",
      "That's no secret that you know. Your NOTES list the ones that you do.",
    ),
    ("mop up the ice water", "One thing at a time."),
    ("move north", "Name something that you could carry in an apron or lead by the collar."),
  ] {
    script.add("; {line}")
    expect reply(script) == "{refusal} -- 3:03 on the terrace, loop 2 --"
  }

  script.add("; talk to odile about the letter")
  expect reply(script).starts_with("3:04") and reply(script).contains("nineteen weddings")
  expect session_after(script).game.hour.courtship is :unspoken

  script.add("; feed the dog a cream puff")
  expect reply(script).starts_with("3:05 The sausage ceases to exist.")
  expect reply("{script}; i") == "You have only your apron. -- 3:05 on the terrace, loop 2 --"
}

test "a colon after a name doesn't send the line to another guest" {
  told = "{learn_everything}; terrace; wait 3:10; tell odile: the colonel wrote you a letter"
  expect reply(told).starts_with("3:11 You tell Odile")
  expect reply(told).contains("I shall see to it at half past.")
  asked = reply("{told}; ask odile: what about the colonel?")
  expect asked.starts_with("3:12") and asked.contains("I am revising forty-one years.")
}

test "punctuation doesn't hide a name" {
  var plain = session_after(learn_everything), marked = session_after(learn_everything)
  for (typed, meant) in [
    ("tell pip: knight", "tell pip knight"),
    ("follow (pip) 1", "follow pip 1"),
    ("go [terrace]", "go terrace"),
    ("tell odile “letter”", "tell odile letter"),
  ] {
    expect marked.respond(typed) == plain.respond(meant)
  }

  expect marked.game.hour.courtship is :hinted
}
