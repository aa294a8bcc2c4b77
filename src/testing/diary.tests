// A plain diary of what was seen in each minute, and checks of the printed words against it.
import ../actions { Action, Deed }
import ../hour { Hour, Secret }
import ../house { Room }
import ../narrator { Report, Spot }
import ../page { Page }
import ../prose { narrate }
import ../scenes { Scene }
import ../story/deed_words { deed_words }
import ../story/room_words { room_description }
import ../story/secret_words { secret_words }
import ../story/sight_words { sight_words }
import ../story/words { Words, listed }
import ../turns { Prop, Sight, Turn, opening_sights }

pub fn flattened(text: Str) -> Text { text.lower_ascii().words().list().join(" ") }

pub fn printed(report: Report) -> Text {
  var page = Page {}
  narrate(edit page, report)
  expect page.lines.all(line => line.size <= 78)
  flattened(page.lines.join(" "))
}

fn mentions(text: Str, sight: Sight) -> Bool {
  if sight is :leaving(guest, room) {
    return text.contains(flattened(guest.title)) and text.contains("for the {room.name}")
  }

  has_words(text, sight_words(sight))
}

fn has_words(text: Str, words: Words) -> Bool {
  text.contains(flattened(words.phrase)) or text.contains(flattened(words.full))
}

// What a passage has to say for its reader to know that the prop is there.
table giveaway(prop: Prop) -> Str {
  :dog_tied      => "hound to the railing"
  :warm_magnum   => "magnum on the railing, in full sun"
  :iced_magnum   => "magnum down in the bucket of ice"
  :shards        => "bursts on the flagstones"
  :empty_magnum  => "fires its cork"
  :sunlight      => "a slab of june falls"
  :sagging_tower => "to lean"
  :tail          => "his tail"
  :puddle        => "water slides out"
  :drunk_teddy   => "to sway"
}

// Whether the text tells the sight, by a sentence of its own or by one of the minute's events.
pub fn tells(text: Str, sight: Sight, deed: Deed?, sights: [Sight]) -> Bool {
  match sight {
    :guest(guest) => has_sentence(text, guest.title, ["is here", "are here", "turns up", "turn up"])
    :leaving(guest, room) =>
      has_sentence(text, guest.title, ["leaves for the {room.name}", "leave for the {room.name}"])
    :prop(prop) => {
      var events = sights.filter(each => each.is_story()).map(story => sight_words(story))
      if deed is some(done) { events.push(deed_words(done)) }
      text.contains(flattened(sight_words(sight).full))
        or events.any(
          event => has_words(text, event) and flattened(event.full).contains(giveaway(prop))
        )
    }
    else => mentions(text, sight)
  }
}

fn has_sentence(text: Str, subject: Str, endings: [Text]) -> Bool {
  text.split('.').any(sentence => {
    sentence.contains(flattened(subject)) and endings.any(ending => sentence.ends_with(ending))
  })
}

// One minute that was lived. The waking counts as a wait.
pub data Entry {
  spot: Spot,
  action: Action,
  began: Spot?,  // where and when the action was taken, which is the entry before this one
  deed: Deed?,
  sights: List<Sight>,
  differences: List<Sight>,
}

pub fn waking() -> Turn { Turn { hour: Hour {}, deed: none, sights: opening_sights() } }

pub fn next_entry(diary: [Entry], action: Action, turn: Turn) -> Entry {
  spot = Spot { minute: turn.hour.minute, room: turn.hour.room }
  Entry {
    spot,
    action,
    began: diary.last()?.spot,
    deed: turn.deed,
    sights: turn.sights,
    differences: differences(diary, spot, turn.sights),
  }
}

// Returns none if the caterer has just walked in, or woken.
fn minute_before(diary: [Entry], spot: Spot) -> Entry? {
  previous = try diary.last()
  if spot.minute > 0 and previous.spot.room == spot.room { previous } else { none }
}

fn differences(diary: [Entry], spot: Spot, sights: [Sight]) -> List<Sight> {
  last = diary.last_where(entry => entry.spot == spot) else {
    // With nothing to compare, a difference stands for as long as the room stays as it was.
    previous = minute_before(diary, spot) else return []
    return previous.differences.filter(sight => {
      sight.is_lasting() and previous.sights.has(sight) == sights.has(sight)
    })
  }

  // A fall is compared with a win only on how the story ends.
  both = last.sights + sights
  has_fall = both.any(sight => sight is :fall(_))
  both.filter(sight => {
    last.sights.has(sight) != sights.has(sight) and (sight.is_story() or not has_fall)
  })
}

// All the differences but the lasting ones that the player has heard of during this stay.
fn news(diary: [Entry], now: Entry) -> List<Sight> {
  previous = minute_before(diary, now.spot) else return now.differences
  now.differences.filter(sight => {
    not sight.is_lasting()
      or not previous.differences.has(sight)
      or previous.sights.has(sight) != now.sights.has(sight)
  })
}

pub table is_same_action(one: Action, other: Action) -> Bool {
  :use(used)      | :give(given, _) => used == given
  :give(given, _) | :use(used)      => used == given
  _               | _               => one == other
}

// How the same action last turned out, if that was different. A try in this room at this minute
// comes before any other.
fn other_outcome(diary: [Entry], now: Entry) -> Deed? {
  latest = try diary.last_where(entry => is_same_action(entry.action, now.action))
  last = diary.last_where(entry => {
    entry.began == now.began and is_same_action(entry.action, now.action)
  }) else latest

  if last.deed == now.deed { none } else { last.deed }
}

pub fn has_seen(diary: [Entry], sight: Sight) -> Bool {
  diary.any(entry => entry.sights.has(sight))
}

pub fn has_learned(diary: [Entry], secret: Secret) -> Bool {
  Scene.all.any(scene => scene.reveals == secret and has_seen(diary, :scene(scene)))
}

pub fn has_nothing_to_tell(diary: [Entry], now: Entry) -> Bool {
  previous = minute_before(diary, now.spot) else return false
  now.deed is none
    and news(diary, now).is_empty()
    and now.sights.all(sight => previous.sights.has(sight))
}

pub fn check_minute(diary: [Entry], now: Entry, text: Str) {
  expect text.is_empty() == has_nothing_to_tell(diary, now)
  check_differences(diary, now, text)
  check_first_tellings(diary, now, text)

  previous = minute_before(diary, now.spot)
  for sight in now.sights {
    was_in_view = previous is some(entry) and entry.sights.has(sight)
    expect was_in_view or tells(text, sight, now.deed, now.sights)
  }

  for sight in now.sights.filter(each => each.is_story()) { expect mentions(text, sight) }
  if now.deed is some(deed) { expect has_words(text, deed_words(deed)) }
}

// A minute of a quiet replay tells what's new or different, and the tower at four, and no more.
// Where the caterer has never stood at that minute, it tells all that any minute does.
pub fn check_abridged_minute(diary: [Entry], now: Entry, text: Str) {
  if not diary.any(entry => entry.spot == now.spot) {
    check_minute(diary, now, text)
    return
  }

  check_differences(diary, now, text)
  check_first_tellings(diary, now, text)

  var has_news = is_first_visit(diary, now) or not news(diary, now).is_empty()
  for sight in now.sights {
    if now.spot.minute == 60 or not has_seen(diary, sight) {
      expect tells(text, sight, now.deed, now.sights)
      has_news = true
    } else if not news(diary, now).has(sight) {
      expect not tells(text, sight, none, [])
    }
  }

  if now.deed is some(deed) {
    is_news = not diary.any(entry => entry.deed == deed) or other_outcome(diary, now) is not none
    expect has_words(text, deed_words(deed)) == is_news
    if is_news { has_news = true }
  }

  expect text.is_empty() == not has_news
}

// Before four, a minute that's told begins with its room's name if the caterer has just walked in,
// or the reader supposes them to be elsewhere. No room is named but for that.
pub fn check_room_name(diary: [Entry], now: Entry, text: Str, supposed_room: Room?) {
  room = now.spot.room
  sentences = text[4..].split('.').map(sentence => Text(sentence.trim()))
  headings = sentences.filter(sentence => Room.all.any(each => sentence == "the {each.name}"))
  if now.spot.minute < 60 and (minute_before(diary, now.spot) is none or supposed_room != room) {
    expect sentences[0] == "the {room.name}" and headings.size == 1
  } else {
    expect headings == []
  }
}

fn is_first_visit(diary: [Entry], now: Entry) -> Bool {
  not diary.any(entry => entry.spot.room == now.spot.room)
}

// A room, an event, an outcome or a secret is told in full the first time, and never again.
fn check_first_tellings(diary: [Entry], now: Entry, text: Str) {
  expect text.contains(flattened(room_description(now.spot.room))) == is_first_visit(diary, now)

  for sight in now.sights.filter(each => each.is_story()) {
    expect text.contains(flattened(sight_words(sight).full)) == not has_seen(diary, sight)
  }

  if now.deed is some(deed) {
    is_new = not diary.any(entry => entry.deed == deed)
    expect text.contains(flattened(deed_words(deed).full)) == is_new
  }

  for secret in Secret.all {
    is_learned = now.sights.any(sight => sight.reveals(secret)) and not has_learned(diary, secret)
    expect text.contains(flattened("[A secret: {secret_words(secret)}]")) == is_learned
  }
}

// Each difference is marked and is told the right way around, and nothing else is recalled.
fn check_differences(diary: [Entry], now: Entry, text: Str) {
  gained = news(diary, now).filter(sight => now.sights.has(sight))
  missing = news(diary, now).filter(sight => not now.sights.has(sight))
  (_, marked) = text.cut('*')
  for sight in gained + missing { expect mentions(marked else "", sight) }

  var recalled = List<Text>()
  if other_outcome(diary, now) is some(last) {
    expect text[4..].trim_prefix(" the {now.spot.room.name}.").starts_with(" * ")
    recalled.push(deed_words(last).phrase)
  } else if gained.is_empty() and missing.is_empty() {
    expect marked is none
  }

  var absent = List<Text>()
  has_new_event = gained.any(sight => sight.is_story())
  if gained.is_empty() and not missing.is_empty() {
    absent.push(listed(missing.map(sight => sight_words(sight).phrase), "or"))
  } else if not missing.is_empty() {
    phrases = missing.map(sight => {
      "{sight_words(sight).phrase}{if sight is :guest(_) { " was here" } else { "" }}"
    })

    recalled.push(phrases.join("; "))
  } else if has_new_event {
    recalled.push("nothing of the kind")
  }

  expect sentences_after("(last time: ", text) == recalled.map(phrase => flattened(phrase))
  expect sentences_after("* no sign this time of ", text) == absent.map(phrase => flattened(phrase))
  expect text.contains("not so last time")
    == (not gained.is_empty() and missing.is_empty() and not has_new_event)
}

// The rest of each sentence that begins with the opening.
fn sentences_after(opening: Str, text: Str) -> List<Text> {
  text.split_text(opening).list()[1..].map(rest => Text(rest.cut('.').0))
}
