// Plays several loops at random, and holds the printed words against a plain diary of what was
// seen.
import random
import ./actions { Action, Deed }
import ./fairness { every_action }
import ./game { Game }
import ./narrator { Report, Spot }
import ./page { Page }
import ./prose { narrate }
import ./story/deed_words { deed_words }
import ./story/sight_words { sight_words }
import ./story/words { Words }
import ./turns { Prop, Sight, opening_sights, take_turn }

// A caterer who mostly does what they did last loop, so that loops often share a spot.
fn choose(game: Game, edit rng: random.Rng) -> Action {
  if game.earlier_loops.last() is some(script) and rng.below(10) > 0 {
    step = script[game.hour.minute]
    if step.room != game.hour.room { return :go(game.hour.room.toward(step.room)) }
    if game.obstacle(step) is none { return step.action }
  }

  possible = every_action().filter(action => game.refusal(action) is none)
  possible[rng.below(possible.size)]
}

fn flattened(text: Str) -> Text { text.lower_ascii().words().list().join(" ") }

pub fn printed(report: Report) -> Text {
  var page = Page {}
  narrate(edit page, report)
  expect page.lines.all(line => line.size <= 78)
  flattened(page.lines.join(" "))
}

fn mentions(text: Str, sight: Sight) -> Bool {
  if sight is :leaving(guest, room) {
    return text.contains(flattened(guest.title)) and text.contains("for the {room.name}")
  }

  has_words(text, sight_words(sight))
}

fn has_words(text: Str, words: Words) -> Bool {
  text.contains(flattened(words.phrase)) or text.contains(flattened(words.full))
}

// What a passage has to say for its reader to know that the prop is there.
table giveaway(prop: Prop) -> Str {
  :dog_tied      => "hound to the railing"
  :warm_magnum   => "magnum on the railing, in full sun"
  :iced_magnum   => "magnum down in the bucket of ice"
  :shards        => "bursts on the flagstones"
  :empty_magnum  => "fires its cork"
  :sunlight      => "a slab of june falls"
  :sagging_tower => "to lean"
  :tail          => "his tail"
  :puddle        => "water slides out"
  :drunk_teddy   => "to sway"
}

// Whether the text tells the sight, by a sentence of its own or by one of the minute's events.
pub fn tells(text: Str, sight: Sight, deed: Deed?, sights: [Sight]) -> Bool {
  match sight {
    :guest(guest) => has_sentence(text, guest.title, ["is here", "are here", "turns up", "turn up"])
    :leaving(guest, room) =>
      has_sentence(text, guest.title, ["leaves for the {room.name}", "leave for the {room.name}"])
    :prop(prop) => {
      var events = sights.filter(each => each.is_story()).map(story => sight_words(story))
      if deed is some(done) { events.push(deed_words(done)) }
      text.contains(flattened(sight_words(sight).full))
        or events.any(
          event => has_words(text, event) and flattened(event.full).contains(giveaway(prop))
        )
    }
    else => mentions(text, sight)
  }
}

fn has_sentence(text: Str, subject: Str, endings: [Text]) -> Bool {
  text.split('.').any(sentence => {
    sentence.contains(flattened(subject)) and endings.any(ending => sentence.ends_with(ending))
  })
}

data Entry { spot: Spot, sights: List<Sight>, deed: Deed?, differences: List<Sight> }

fn differences(diary: [Entry], spot: Spot, sights: [Sight]) -> List<Sight> {
  last = diary.last_where(entry => entry.spot == spot) else {
    // With nothing to compare, a difference stands for as long as the room stays as it was.
    previous = diary[diary.size - 1]
    return previous.differences.filter(sight => {
      previous.spot.room == spot.room
        and sight.is_lasting()
        and previous.sights.has(sight) == sights.has(sight)
    })
  }

  (last.sights + sights).filter(sight => last.sights.has(sight) != sights.has(sight))
}

fn check_minute(diary: [Entry], now: Entry, text: Str) {
  previous = diary[diary.size - 1]
  news = now.differences.filter(sight => {
    previous.spot.room != now.spot.room
      or not previous.differences.has(sight)
      or previous.sights.has(sight) != now.sights.has(sight)
  })

  (_, marked) = text.cut('*')
  for sight in news { expect mentions(marked else "", sight) }
  if not news.is_empty() {
    expect text.contains("last time") or text.contains("no sign this time")
  }

  if news.is_empty() and now.deed is none { expect marked is none }

  for sight in now.sights {
    was_in_view = previous.spot.room == now.spot.room and previous.sights.has(sight)
    expect was_in_view or tells(text, sight, now.deed, now.sights)
  }

  for sight in now.sights.filter(each => each.is_story()) {
    is_new = not diary.any(entry => entry.sights.has(sight))
    expect mentions(text, sight)
    expect text.contains(flattened(sight_words(sight).full)) == is_new
  }

  if now.deed is some(deed) {
    is_new = not diary.any(entry => entry.deed == deed)
    expect text.contains(flattened(deed_words(deed).full)) == is_new
    expect is_new or text.contains(flattened(deed_words(deed).phrase))
  }
}

test "every difference is printed, and only what's new is printed in full" (seed: u64) {
  var rng = random.new(seed), game = Game(), diary = List<Entry>()
  for _ in 0..6 {
    waking = game.wake()
    diary.push(Entry { spot: waking.spot, sights: opening_sights(), deed: none, differences: [] })
    while not game.hour.is_over() {
      action = choose(game, edit rng)
      turn = take_turn(game.hour, action)
      spot = Spot { minute: turn.hour.minute, room: turn.hour.room }
      entry = Entry {
        spot,
        sights: turn.sights,
        deed: turn.deed,
        differences: differences(diary, spot, turn.sights),
      }

      check_minute(diary, entry, printed(game.act(action)))
      diary.push(entry)
    }
  }
}

test "a loop replayed from three o'clock ends the same, with nothing new to see" (seed: u64) {
  var rng = random.new(seed), game = Game()
  for _ in 0..3 {
    _ = game.wake()
    while not game.hour.is_over() { _ = game.act(choose(game, edit rng)) }
    ending = game.hour
    script = game.steps

    _ = game.wake()
    replay = game.replay(script, 60)
    expect replay.obstacle is none and game.hour == ending
    expect replay.reports.size == 60
    expect replay.reports.all(report => report.new.is_empty() and report.changes.is_empty())
  }
}
