// A passage is the same in every hour that tells it, so it has to be true in all of them.
import ./actions { Deed }
import ./fairness { explore }
import ./hour { Hour }
import ./house { Room }
import ./story/deed_words { deed_words }
import ./story/room_words { room_description }
import ./story/sight_words { sight_words }
import ./turns { Sight }

type Passage = story(Sight) | deed(Deed) | room(Room)

table text_of(passage: Passage) -> Text {
  :story(sight) => sight_words(sight).full
  :deed(deed)   => deed_words(deed).full
  :room(room)   => room_description(room)
}

// Each is named by the word that a passage uses for it.
type Subject =
  | pip
  | odile
  | colonel
  | ines
  | teddy
  | admiral
  | dog
  | curtains
  | magnum
  | bucket
  | ring

// What a sentence about the subject is apt to take for granted, one way or the other.
table state_of(subject: Subject, hour: Hour) -> Bool {
  :pip             | _ => hour.is_here(:pip)
  :odile           | _ => hour.is_here(:odile)
  :colonel         | _ => hour.is_here(:colonel)
  :ines            | _ => hour.is_here(:ines)
  :teddy           | _ => hour.is_here(:teddy)
  :admiral or :dog | _ => hour.is_here(:admiral)
  :curtains        | _ => hour.are_curtains_open
  :magnum          | _ => hour.magnum is :smashed | :burst
  :bucket          | _ => hour.is_carrying(:ice) or hour.magnum is :on_ice | :fetched_cold
  :ring            | _ => hour.is_teddy_ringless()
}

// Parts of the sentences that name something unsettled, and have been read and found to be safe.
const true_either_way: List<Text> = [
  "I'll leave your curtains alone",
  "Tall curtains hang",
  "had too much sun, from the curtains",
  "You fill a bucket",
  "It was a fine bucket once",
  "I take the neck off a magnum",  // He hasn't found the shards yet.
  "says Odile, of the Colonel",
  "what the Colonel writes",
  "It would take the ring and",
  "forgotten that the house has curtains",
  "and so does your dog",  // He runs for the ballroom with you, from however far away.
  "To Admiral a gong",
  "Who has the ring?",
]

fn states(hour: Hour) -> List<Bool> { Subject.all.map(subject => state_of(subject, hour)) }

// How the subjects can stand when each passage is told.
fn every_telling() -> Map<Passage, Set<List<Bool>>> {
  var tellings = Map<Passage, Set<List<Bool>>>()
  explore(knows_everything: true, (previous, turn) => {
    now = states(turn.hour)
    tellings.get_or_insert(:room(turn.hour.room), Set()).add(now)
    for sight in turn.sights {
      if sight.is_story() { tellings.get_or_insert(:story(sight), Set()).add(now) }
    }

    if turn.deed is some(deed) {
      tellings.get_or_insert(:deed(deed), Set()).add(states(previous.hour))
    }
  })

  tellings
}

const word_breaks = ascii_set_where(c => not c.is_letter())

test "no sentence takes for granted something that differs among the hours that tell it" {
  set_time_limit(120s)
  var doubtful = List<Text>()
  for passage, tellings in every_telling() {
    unsettled = Subject.all.filter(subject => {
      tellings.any(told => told[Int(subject)]) and tellings.any(told => not told[Int(subject)])
    })

    for sentence in text_of(passage).replace("\n", " ").split('.') {
      words = sentence.lower_ascii().split_in(word_breaks).map(word => Text(word))
      if unsettled.any(subject => words.has(subject.name)) { doubtful.push(sentence) }
    }
  }

  expect doubtful.filter(sentence => not true_either_way.any(part => sentence.contains(part))) == []
}
