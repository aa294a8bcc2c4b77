// The commands that look around, which take no time.
import ./hour { Hour, Item }
import ./house { Direction }
import ./nouns { guest_named }
import ./page { Page }
import ./story/portraits { portrait, scenery }
import ./story/room_words { room_description }
import ./story/sight_words { sight_words }
import ./story/words { listed }
import ./turns { surroundings }

pub fn look_around(edit page: Page, hour: Hour) {
  room = hour.room
  sentences = surroundings(hour).map(sight => sight_words(sight).full)
  page.say("The {room.name}. {room_description(room)} {sentences.join(" ")}")
  exits = Direction.all.filter_map(way => room.neighbor(way).map(to => "{way} to the {to.name}"))
  page.say("You can go {listed(exits, "or")}.")
}

// The caterer knows the house and its guests, so these needn't be in the room.
pub fn examine(edit page: Page, words: [Text]) {
  descriptions = words.filter_map(word => guest_named(word).map(portrait) else scenery(word))
  page.say(descriptions.first() else "It has no bearing on pastry.")
}

pub fn list_carried(edit page: Page, hour: Hour) {
  titles = Item.all.filter(item => hour.is_carrying(item)).map(item => Text(item.title))
  page.say("You have {if titles.is_empty() { "only your apron" } else { listed(titles) }}.")
}

pub fn draw_map(edit page: Page) {
  page.lines.push("library --- ballroom --- terrace")
  page.lines.push("   |           |            |")
  page.lines.push("cellar ---- kitchen ---- garden")
}
