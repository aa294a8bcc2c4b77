// The loops: the hour that's being lived, the steps taken in each, and what's remembered.
import ./actions { Action, Refusal, Step, attempt }
import ./errands { is_next_errand, keeps_to_plan, next_move, owes_none_before }
import ./hour { Hour, Secret }
import ./minutes { Minute }
import ./narrator { Narrator, Report, Spot }
import ./turns { Sight, Turn, opening_sights, take_turn }

pub data ErrandId { loop_number: Int, minute: Int }

pub type Game {
  pub readonly hour: Hour = Hour {},
  pub readonly steps: List<Step> = [],
  pub readonly earlier_loops: List<List<Step>> = [],
  pub readonly left_out: Set<ErrandId> = Set(),  // of every redo, until the next waking
  pub readonly narrator: Narrator,
}
  claim @steps.size == @hour.minute

  // The hour depends on this loop's actions and on nothing else.
  claim hour_after(@steps) == @hour

  // Every loop could be lived again from three o'clock, with what's known now.
  claim can_be_relived(@steps, @narrator.memory.seen)
  claim every script in @earlier_loops { can_be_relived(script, @narrator.memory.seen) }

pub spec fn hour_after(steps: [Step]) -> Hour? {
  last = steps.last() else return Hour {}
  next_hour(try hour_after(steps[..steps.size - 1]), last.action)
}

fn next_hour(hour: Hour, action: Action) -> Hour? {
  turn = take_turn(hour, action) catch _ { return none }
  turn.hour
}

spec fn can_be_relived(steps: [Step], seen: Set<Sight>) -> Bool {
  every minute, step in steps {
    hour_after(steps[..minute]) is some(hour)
      and step.room == hour.room
      and next_hour(hour, step.action) is not none
      and has_grounds(seen, step.action)
  }
}

// Whether the caterer has seen a scene that gives away whatever secret the action relies on.
spec fn has_grounds(seen: Set<Sight>, action: Action) -> Bool {
  match action {
    :tell(_, secret) => has_witnessed(seen, secret)
    :get(:ring) => has_witnessed(seen, :ring)
    else => true
  }
}

spec fn has_witnessed(seen: Set<Sight>, secret: Secret) -> Bool {
  any sight in seen { sight is :scene(scene) and scene.reveals == secret }
}

// Where some steps lead, and the report on each.
spec data Telling { hour: Hour, narrator: Narrator, reports: List<Report> }

// Plays each step in turn, and shows the narrator just that minute. Returns none if one is
// impossible, or relies on a secret that hadn't been witnessed by then.
spec fn telling(hour: Hour, narrator: Narrator, steps: [Step]) -> Telling? {
  last = steps.last() else return Telling { hour, narrator, reports: [] }
  before = try telling(hour, narrator, steps[..steps.size - 1])
  if not has_grounds(before.narrator.memory.seen, last.action) { return none }
  minute = try told_minute(before.hour, before.narrator, last.action)
  Telling {
    hour: minute.hour,
    narrator: minute.narrator,
    reports: before.reports + [minute.report],
  }
}

data ToldMinute { hour: Hour, narrator: Narrator, report: Report }

// For claims, which can't call `witness` themselves, since it edits the narrator.
fn told_minute(hour: Hour, narrator: Narrator, action: Action) -> ToldMinute? {
  turn = take_turn(hour, action) catch _ { return none }
  var after = copy narrator
  report = after.witness(action, turn)
  ToldMinute { hour: turn.hour, narrator: after, report }
}

pub fn Game.new() -> Game {
  claim result.narrator.memory.seen.is_empty()

  Game { narrator: Narrator() }
}

// Counts from 1.
pub fn Game.loop_number(self) -> Int { @earlier_loops.size + 1 }

// Begins the hour. A loop in which nothing was done isn't counted.
pub fn Game.wake(edit self) -> Report {
  claim @hour == Hour {}
  claim @left_out.is_empty()
  claim every sight in old @narrator.memory.seen { @narrator.memory.seen.has(sight) }

  // No secret is lost in sleep, and none is gained.
  claim every secret: Secret {
    @narrator.memory.knows(secret) == (old @narrator.memory).knows(secret)
  }

  // Every "last time" is kept, but for the view on waking, which is seen afresh.
  claim every spot: Spot {
    if spot.minute == 0 and spot.room is :kitchen {
      @narrator.memory.views.get(spot) == opening_sights()
    } else {
      @narrator.memory.views.get(spot) == (old @narrator.memory.views).get(spot)
    }
  }

  claim @narrator.memory.outcomes == old @narrator.memory.outcomes
  claim @narrator.memory.occasions == old @narrator.memory.occasions
  claim @narrator.memory.done == old @narrator.memory.done
  claim every room in old @narrator.memory.visited { @narrator.memory.visited.has(room) }

  // The report is on the waking, and nothing carries over from the room where the last loop ended.
  claim result.spot == Spot { minute: 0, room: :kitchen } and result.has_entered
  claim result.sights == opening_sights() and result.deed is none

  claim if (old @steps).is_empty() {
    @earlier_loops == old @earlier_loops
  } else {
    @earlier_loops == old @earlier_loops + [old @steps]
  }

  // No scene plays at three, so the waking gives no secret away.
  prove every sight in opening_sights() { sight is not :scene(_) }

  if not @steps.is_empty() { @earlier_loops.push(replace(edit @steps, [])) }
  @hour = Hour {}
  @left_out = Set()
  @narrator.begin_loop()
  @narrator.witness(:wait, Turn { hour: @hour, deed: none, sights: opening_sights() })
}

// Returns none if the action is possible.
pub fn Game.refusal(self, action: Action) -> Refusal? {
  claim (result is none)
    == (has_grounds(@narrator.memory.seen, action) and attempt(@hour, action) returns _)

  if action.needed_secret() is some(secret) and not @narrator.memory.knows(secret) {
    return :unknown_secret
  }

  _ = attempt(@hour, action) catch refusal { return refusal }
  none
}

// Spends a minute on the action, or fails with a Refusal and spends nothing.
pub fn Game.act(edit self, action: Action) -> Report {
  claim fails == ((old self).refusal(action) is not none)
  claim if fails { identical(self, old self) }

  // A secret has to be witnessed before it's used.
  claim if succeeds { has_grounds(old @narrator.memory.seen, action) }

  claim if succeeds {
    @steps == old @steps + [Step { room: old @hour.room, action }]
  }

  claim @earlier_loops == old @earlier_loops

  // The narrator is shown the minute that was played, once, and the result is its report.
  claim if succeeds {
    told_minute(old @hour, old @narrator, action) is some(minute)
      and minute.hour == @hour
      and identical(minute.narrator, @narrator)
      and identical(minute.report, result)
  }

  if @refusal(action) is some(refusal) { fail refusal }
  turn = take_turn(@hour, action)
  @steps.push(Step { room: @hour.room, action })
  @hour = turn.hour
  report = @narrator.witness(action, turn)

  // What was known still is, so every step that was taken could still be taken.
  prove every secret: Secret {
    if has_witnessed(old @narrator.memory.seen, secret) {
      has_witnessed(@narrator.memory.seen, secret)
    }
  }

  prove every step in @steps { has_grounds(@narrator.memory.seen, step.action) }

  report
}

// What came of a repeat or a redo.
pub data Replay { reports: List<Report>, end: ReplayEnd }

// Why a replay ended. A step that can't be taken is named by its time in the earlier loop.
pub type ReplayEnd =
  | out_of_time
  | nothing_left
  | wrong_room(Minute)  // A redo never ends so, since it walks to the room.
  | refused(Minute, Refusal)

// Takes an earlier loop's steps, from the present minute until `end`.
pub fn Game.repeat(edit self, script: [Step], end: Minute) -> Replay {
  require @hour.minute <= min(end, script.size)

  // It takes the script's steps and no others, and never tries an impossible one.
  claim succeeds
  claim old @hour.minute <= @hour.minute <= min(end, script.size)
  claim @steps == old @steps + script[old @hour.minute..@hour.minute]

  // It only ends early at a step that's impossible, or with nothing left of the script.
  claim if succeeds {
    (result.end is :out_of_time) == (@hour.minute == end) and match result.end {
      :out_of_time => true
      :nothing_left => @hour.minute == script.size
      :wrong_room(time) =>
        time == @hour.minute and time < script.size and script[time].room != @hour.room
      :refused(time, refusal) =>
        time == @hour.minute and time < script.size and @refusal(script[time].action) == refusal
    }
  }

  // One that begins at three is never stopped, nor is one that has only been paused.
  claim if (old @earlier_loops).has(script) and old @steps == script[..old @hour.minute] {
    @hour.minute == min(end, script.size)
  }

  // Each step that it takes has its report, in order, just as if the player had typed it.
  claim if succeeds {
    telling(old @hour, old @narrator, script[old @hour.minute..@hour.minute]) is some(told)
      and identical(told.narrator, @narrator)
      and identical(told.reports, result.reports)
  }

  claim if succeeds {
    result.reports.size == @hour.minute - old @hour.minute
      and every index, report in result.reports {
        report.spot.minute == old @hour.minute + index + 1
      }
  }

  claim @earlier_loops == old @earlier_loops

  var reports = List<Report>()
  while @hour.minute < end {
    invariant telling(old @hour, old @narrator, script[old @hour.minute..@hour.minute])
        is some(told)
      and told.hour == @hour
      and identical(told.narrator, @narrator)
      and identical(told.reports, reports)

    now = @hour.minute
    step = script.get(now) else return Replay { reports, end: :nothing_left }

    // Even a wait belongs to its room. Taken anywhere else, it wouldn't repeat the earlier hour.
    if step.room != @hour.room { return Replay { reports, end: :wrong_room(now) } }
    if @refusal(step.action) is some(refusal) {
      return Replay { reports, end: :refused(now, refusal) }
    }

    reports.push(@act(step.action))
  }

  Replay { reports, end: :out_of_time }
}

pub fn Game.leave_out(edit self, loop_number: Int, times: [Minute]) {
  claim every id: ErrandId {
    @left_out.has(id)
      == ((old @left_out).has(id)
        or (id.loop_number == loop_number and any time in times { time == id.minute }))
  }

  for minute in times { @left_out.add(ErrandId { loop_number, minute }) }
}

// An earlier loop's steps, with a wait in place of each errand that's left out.
pub fn Game.plan(self, loop_number: Int) -> List<Step> {
  require 1 <= loop_number <= @earlier_loops.size

  claim result.size == @earlier_loops[loop_number - 1].size
  claim every minute, step in @earlier_loops[loop_number - 1] {
    if @left_out.has(ErrandId { loop_number, minute }) {
      result[minute] == Step { room: step.room, action: :wait }
    } else {
      result[minute] == step
    }
  }

  var plan = List<Step>()
  for minute, step in @earlier_loops[loop_number - 1] {
    is_left_out = @left_out.has(ErrandId { loop_number, minute })
    plan.push(if is_left_out { Step { ..step, action: :wait } } else { step })
  }

  plan
}

// Runs the plan's errands as they fall due, and otherwise follows its route, until `end`.
pub fn Game.redo(edit self, plan: [Step], end: Minute) -> Replay {
  require @hour.minute <= end

  claim succeeds
  claim old @hour.minute <= @hour.minute <= end and @steps[..old @hour.minute] == old @steps
  claim @earlier_loops == old @earlier_loops

  // It runs only the plan's errands, in order, never early, and never one that's done.
  claim every minute in old @hour.minute..@hour.minute {
    keeps_to_plan(plan, @steps[..minute], @steps[minute])
  }

  // It only ends early at an errand that's refused in its room, or with nothing left of the plan.
  claim if succeeds {
    (result.end is :out_of_time) == (@hour.minute == end) and match result.end {
      :out_of_time => true
      :nothing_left => plan.size <= @hour.minute and owes_none_before(plan, @steps, plan.size)
      :wrong_room(_) => false
      :refused(due, refusal) => is_next_errand(plan, @steps, due)
        and plan[due].room == @hour.room
        and @refusal(plan[due].action) == refusal
    }
  }

  // From three, with nothing left out, it takes the very steps that a repeat does.
  claim if old @hour.minute == 0 and (old @earlier_loops).has(plan) {
    @steps == plan[..min(end, plan.size)]
  }

  // Each step that it takes has its report, in order, just as if the player had typed it.
  claim if succeeds {
    telling(old @hour, old @narrator, @steps[old @hour.minute..]) is some(told)
      and identical(told.narrator, @narrator)
      and identical(told.reports, result.reports)
  }

  var reports = List<Report>()
  while @hour.minute < end {
    invariant old @hour.minute <= @hour.minute <= end
    invariant telling(old @hour, old @narrator, @steps[old @hour.minute..]) is some(told)
      and told.hour == @hour
      and identical(told.narrator, @narrator)
      and identical(told.reports, reports)
    invariant if old @hour.minute == 0 and (old @earlier_loops).has(plan) {
      @hour.minute <= plan.size and @steps == plan[..@hour.minute]
    }

    action = match next_move(plan, @steps, @hour.room) {
      :errand(due) if @refusal(plan[due].action) is some(refusal) => return Replay {
        reports,
        end: :refused(due, refusal),
      }
      :errand(due) => plan[due].action
      :travel(walk_or_wait) => walk_or_wait
      :nothing_left => return Replay { reports, end: :nothing_left }
    }

    reports.push(@act(action))
  }

  Replay { reports, end: :out_of_time }
}
