// Plays several loops at random, and holds the printed words against a plain diary of what was
// seen.
import random
import ./actions { Action }
import ./game { Game }
import ./testing/diary { Entry, check_minute, next_entry, printed, waking }
import ./testing/inputs { pick }
import ./testing/search { every_action }
import ./turns { take_turn }

// A caterer who mostly does what they did last loop, so that loops often share a spot.
fn choose(game: Game, edit rng: random.Rng) -> Action {
  if game.earlier_loops.last() is some(script) and rng.below(10) > 0 {
    step = script[game.hour.minute]
    if step.room != game.hour.room { return :go(game.hour.room.toward(step.room)) }
    if game.refusal(step.action) is none { return step.action }
  }

  possible = every_action().filter(action => game.refusal(action) is none)
  pick(possible, edit rng)
}

test "every difference is printed, and only what's new is printed in full" (seed: u64) {
  var rng = random.new(seed), game = Game(), diary = List<Entry>()
  for _ in 0..6 {
    woken = next_entry(diary, :wait, waking())
    check_minute(diary, woken, printed(game.wake()))
    diary.push(woken)
    while not game.hour.is_over() {
      action = choose(game, edit rng)
      entry = next_entry(diary, action, take_turn(game.hour, action))
      check_minute(diary, entry, printed(game.act(action)))
      diary.push(entry)
    }
  }
}

test "a loop repeated from three o'clock ends the same, with nothing new to see" (seed: u64) {
  var rng = random.new(seed), game = Game()
  for _ in 0..3 {
    _ = game.wake()
    while not game.hour.is_over() { _ = game.act(choose(game, edit rng)) }
    ending = game.hour
    script = game.steps

    _ = game.wake()
    replay = game.repeat(script, 60)
    expect replay.end is :out_of_time and game.hour == ending
    expect replay.reports.size == 60
    expect replay.reports.all(report => report.new.is_empty() and report.changes.is_empty())
    for report in replay.reports {
      text = printed(report)
      expect not text.contains("*") and not text.contains("last time")
    }
  }
}
