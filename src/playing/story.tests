// Hours in which a passage could contradict what has just been read.
import ../testing/scripts { learn_everything, reply, view_after }

test "Ines doesn't object to Odile from two rooms away" {
  text = reply("{learn_everything}; north; wait 3:36; tell ines rainbow; wait 3:40")
  expect text.contains("shuts the curtains") and not text.contains("Ines")
}

test "Ines doesn't ask for better light once she has her rainbow" {
  script = "{learn_everything}; tell pip knight; terrace; tell odile letter; ballroom; wait 3:36; "
    + "tell ines rainbow; garden; wait 3:48; ballroom; wait 3:58; close curtains"
  expect reply(script).starts_with("3:59 You close the curtains.")
  expect not reply(script).contains("light")
  expect view_after(script).contains("The sun is on the tower.")
}

test "the sun doesn't shine through curtains that you've shut, nor do open ones keep it out" {
  opened =
    "{learn_everything}; tell pip knight; e; tell teddy ring; n; tell odile letter; w; wait 3:36"
  ending = reply("{opened}; tell ines rainbow; wait 3:45; close curtains; wait 4:00")
  expect ending.contains("slowly bows") and not ending.contains("golden light")
  expect not reply("{opened}; look").contains("between it and the sun")
}

test "the only bucket isn't both in your hand and in the cellar" {
  expect not reply("cellar; take ice").contains("the only bucket")
}

test "Odile doesn't chat in her sleep" {
  shut = "ballroom; wait 3:40"
  expect reply(shut).contains("shuts the curtains") and not reply(shut).contains("asleep")
  text = reply("{shut}; talk to odile")
  expect text.contains("nineteen weddings") and text.ends_with("-- 3:41 in the ballroom, loop 1 --")
}

test "Odile doesn't wonder about a letter that she has just heard of" {
  text = reply("{learn_everything}; ballroom; wait 3:31; tell odile letter; talk to odile")
  expect text.contains("in the library") and not text.contains("wonder")
  expect text.ends_with("-- 3:33 in the ballroom, loop 2 --")
}

test "Admiral doesn't stay where he is as he leaves, in full or in a phrase" {
  text = reply("terrace; wait 3:20; take dog{each("", "; reset; repeat until 3:21")}")
  expect text.contains("Admiral leaves for the garden. -- 3:21 on the terrace")
  expect not text.contains("stays") and not text.contains("budge")
}
