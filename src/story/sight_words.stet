import ../turns { Sight }
import ./ending_words { fall_words, fate_words, standing_words }
import ./room_words { prop_words }
import ./scene_words { scene_words }
import ./words { Words, capitalized }

pub fn sight_words(sight: Sight) -> Words {
  match sight {
    :guest(guest) => Words(guest.title, "{capitalized(guest.title)} is here.")
    :leaving(guest, room) => Words(
      "{guest.title} leaving for the {room.name}",
      "{capitalized(guest.title)} leaves for the {room.name}.",
    )
    :prop(prop) => prop_words(prop)
    :scene(scene) => scene_words(scene)
    :fall(fall) => fall_words(fall)
    :tower_stands => standing_words
    :fate(fate) => fate_words(fate)
  }
}
