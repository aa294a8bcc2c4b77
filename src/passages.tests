// A passage is the same in every hour that tells it, so it has to be true in all of them.
import ./actions { Deed }
import ./hour { Guest, Hour, Secret }
import ./house { Room }
import ./scenes { Scene }
import ./story/deed_words { deed_words }
import ./story/room_words { room_description }
import ./story/sight_words { sight_words }
import ./story/words { Words }
import ./testing/search { explore }
import ./turns { Sight, Turn, take_turn }

type Passage = story(Sight) | deed(Deed) | room(Room)

table text_of(passage: Passage) -> Text {
  :story(sight) => sight_words(sight).full
  :deed(deed)   => deed_words(deed).full
  :room(room)   => room_description(room)
}

// Each is named by the word that a passage uses for it.
type Subject =
  | pip
  | odile
  | colonel
  | ines
  | teddy
  | admiral
  | dog
  | curtains
  | magnum
  | bucket
  | ring

// What a sentence about the subject is apt to take for granted, one way or the other.
table state_of(subject: Subject, hour: Hour) -> Bool {
  :pip             | _ => hour.is_here(:pip)
  :odile           | _ => hour.is_here(:odile)
  :colonel         | _ => hour.is_here(:colonel)
  :ines            | _ => hour.is_here(:ines)
  :teddy           | _ => hour.is_here(:teddy)
  :admiral or :dog | _ => hour.is_here(:admiral)
  :curtains        | _ => hour.are_curtains_open
  :magnum          | _ => hour.magnum is :smashed | :burst
  :bucket          | _ => hour.is_carrying(:ice) or hour.magnum is :on_ice | :fetched_cold
  :ring            | _ => hour.is_teddy_ringless()
}

// Parts of the sentences that name something unsettled, and have been read and found to be safe.
const true_either_way: List<Text> = [
  "I'll leave your curtains alone",
  "Tall curtains hang",
  "had too much sun, from the curtains",
  "You fill a bucket",
  "It was a fine bucket once",
  "I take the neck off a magnum",  // He hasn't found the shards yet.
  "says Odile, of the Colonel",
  "what the Colonel writes",
  "It would take the ring and",
  "forgotten that the house has curtains",
  "and so does your dog",  // He runs for the ballroom with you, from however far away.
  "To Admiral a gong",
  "Who has the ring?",
]

fn states(hour: Hour) -> List<Bool> { Subject.all.map(subject => state_of(subject, hour)) }

// How the subjects can stand when each passage is told.
fn every_telling() -> Map<Passage, Set<List<Bool>>> {
  var tellings = Map<Passage, Set<List<Bool>>>()
  explore(knows_everything: true, (previous, turn) => {
    now = states(turn.hour)
    tellings.get_or_insert(:room(turn.hour.room), Set()).add(now)
    for sight in turn.sights {
      if sight.is_story() { tellings.get_or_insert(:story(sight), Set()).add(now) }
    }

    if turn.deed is some(deed) {
      tellings.get_or_insert(:deed(deed), Set()).add(states(previous.hour))
    }
  })

  tellings
}

const word_breaks = ascii_set_where(c => not c.is_letter())

test "no sentence takes for granted something that differs among the hours that tell it" {
  set_time_limit(120s)
  var doubtful = List<Text>()
  for passage, tellings in every_telling() {
    unsettled = Subject.all.filter(subject => {
      tellings.any(told => told[Int(subject)]) and tellings.any(told => not told[Int(subject)])
    })

    for sentence in text_of(passage).replace("\n", " ").split('.') {
      words = sentence.lower_ascii().split_in(word_breaks).map(word => Text(word))
      if unsettled.any(subject => words.has(subject.name)) { doubtful.push(sentence) }
    }
  }

  expect doubtful.filter(sentence => not true_either_way.any(part => sentence.contains(part))) == []
}

// What a passage may say of the guest that it's about.
type Condition = asleep | unmoving | in_the_dark | wanting_light

table implied_by(word: Str) -> Condition? {
  "asleep" or "sleep" or "sleeps" or "dozes" or "nap" or "napping" or "snore" => :asleep
  "stays" or "remains" or "budge" or "sits" or "settles" => :unmoving
  "wonder" or "wondering" or "suspects" => :in_the_dark
  "light"                               => :wanting_light
  else                                  => none
}

// A passage is about the first guest that its phrase names.
fn assertions(words: Words) -> List<(Guest, Condition)> {
  named = words.phrase.lower_ascii().split_in(word_breaks).filter_map(word => Guest.from_name(word))
  guest = named.first() else return []
  "{words.phrase} {words.full}".lower_ascii()
    .split_in(word_breaks)
    .filter_map(word => { (guest, try implied_by(word)) })
}

fn Condition.holds(self, guest: Guest, before: Hour, turn: Turn) -> Bool {
  match self {
    :asleep => guest is :admiral  // Anyone else answers whenever they're spoken to.
    :unmoving => not turn.sights.any(sight => sight is :leaving(who, _) and who == guest)
    :in_the_dark => not may_have_been_told(guest, before)
    :wanting_light => guest is not :ines or not before.is_ines_after_rainbow
  }
}

// A secret that's told to no effect leaves no trace in the hour.
fn may_have_been_told(guest: Guest, hour: Hour) -> Bool {
  Secret.all.any(secret => {
    told = take_turn(hour, :tell(guest, secret)) catch _ { return false }
    told.hour == take_turn(hour, :wait).hour
  })
}

test "what a passage or its phrase says of a guest holds in every hour that tells it" {
  set_time_limit(120s)
  of_deeds = Map.of(Deed.all, deed => (deed, assertions(deed_words(deed))))
  of_scenes = Map.of(Scene.all, scene => (scene, assertions(sight_words(:scene(scene)))))
  var untrue = List<(Guest, Condition)>()
  explore(knows_everything: true, (previous, turn) => {
    var said = List<(Guest, Condition)>()
    if turn.deed is some(deed) { said.extend(of_deeds[deed]) }
    for sight in turn.sights {
      if sight is :scene(scene) { said.extend(of_scenes[scene]) }
    }

    for (guest, condition) in said {
      if not condition.holds(guest, previous.hour, turn) { untrue.push_unique((guest, condition)) }
    }
  })

  expect untrue == []
}
