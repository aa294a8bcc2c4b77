// What a redo does next. Its `plan` has an earlier loop's step for each minute, and `taken` has the
// present loop's, so the size of `taken` is the time.
import ./actions { Action, Step }
import ./house { Room }
import ./minutes { Minute, four_o_clock }

spec fn is_alike(one: Action, other: Action) -> Bool {
  :use(item) | :give(item, _) = one else return one == other
  other is :use(thing) | :give(thing, _) and thing == item
}

spec fn tally(steps: [Step], action: Action) -> Int {
  steps.count(step => is_alike(step.action, action))
}

// Whether the plan has an errand at this time that isn't done yet.
pub spec fn is_owed(plan: [Step], taken: [Step], time: Int) -> Bool {
  0 <= time < plan.size
    and plan[time].action is not :wait | :go(_)
    and tally(taken, plan[time].action) <= tally(plan[..time], plan[time].action)
}

// Whether this is the earliest errand that's owed, and its time has come.
pub spec fn is_next_errand(plan: [Step], taken: [Step], time: Int) -> Bool {
  time <= taken.size and is_owed(plan, taken, time) and owes_none_before(plan, taken, time)
}

pub spec fn owes_none_before(plan: [Step], taken: [Step], end: Int) -> Bool {
  every time in 0..end { not is_owed(plan, taken, time) }
}

// Whether a step is the next errand or a walk toward it, or else a wait or a walk with none due.
pub spec fn keeps_to_plan(plan: [Step], taken: [Step], step: Step) -> Bool {
  if owes_none_before(plan, taken, taken.size + 1) { return step.action is :wait | :go(_) }
  any time, errand in plan {
    is_next_errand(plan, taken, time)
      and step.action
        == if step.room == errand.room {
          errand.action
        } else {
          Action.go(step.room.toward(errand.room))
        }
  }
}

// Running the next errand makes it done, and drops no other.
pub proof fn an_errand_settles_only_itself(plan: [Step], taken: [Step], due: Int, time: Int) {
  require is_next_errand(plan, taken, due)
  claim is_owed(plan, taken + [plan[due]], time) == (is_owed(plan, taken, time) and time != due)

  if 0 <= time < plan.size { done_are_counted(plan, taken, due, plan[due].action) }
}

pub proof fn travel_settles_nothing(plan: [Step], taken: [Step], step: Step, time: Int) {
  require step.action is :wait | :go(_)
  claim is_owed(plan, taken + [step], time) == is_owed(plan, taken, time)
}

// A caterer who has taken just the plan's steps owes just the errands that are still to come.
proof fn owed_when_in_step(plan: [Step], now: Int, time: Int) {
  require 0 <= now <= plan.size, 0 <= time < plan.size
  claim is_owed(plan, plan[..now], time)
    == (time >= now and plan[time].action is not :wait | :go(_))
}

proof fn done_are_counted(plan: [Step], taken: [Step], end: Int, action: Action) {
  require 0 <= end <= plan.size, owes_none_before(plan, taken, end), action is not :wait | :go(_)
  claim tally(plan[..end], action) <= tally(taken, action)

  if end > 0 { done_are_counted(plan, taken, end - 1, action) }
}

pub fn has_errand_at(steps: [Step], minute: Int) -> Bool {
  steps.get(minute) is some(step) and step.action is not :wait | :go(_)
}

fn times_taken(steps: [Step], action: Action) -> Int {
  claim result == tally(steps, action)

  steps.count(step => step.action.canonical() == action.canonical())
}

// An action that has been taken twice has done the plan's first two errands with that action.
fn is_undone(plan: [Step], taken: [Step], minute: Int) -> Bool {
  claim result == is_owed(plan, taken, minute)

  if not has_errand_at(plan, minute) { return false }
  action = plan[minute].action
  times_taken(taken, action) <= times_taken(plan[..minute], action)
}

// The times of the errands from before `end` that are still to do, in order.
pub fn undone_before(plan: [Step], taken: [Step], end: Minute) -> List<Minute> {
  claim every time: Minute {
    result.has(time) == (time < end and is_owed(plan, taken, time))
  }

  claim every later in 0..result.size {
    every earlier in 0..later { result[earlier] < result[later] }
  }

  var times = List<Minute>()
  for minute in 0..end {
    if is_undone(plan, taken, minute) { times.push(minute) }
  }

  times
}

// `travel` holds a walk or a wait.
pub type Move = errand(Minute) | travel(Action) | nothing_left

pub fn next_move(plan: [Step], taken: [Step], room: Room) -> Move {
  require taken.size < four_o_clock

  claim match result {
    :errand(due) => is_next_errand(plan, taken, due) and plan[due].room == room
    :travel(action) => action is :wait or (action is :go(next) and room.distance(next) == 1)
    :nothing_left => plan.size <= taken.size and owes_none_before(plan, taken, plan.size)
  }

  // An errand that's due is never put off.
  claim every due in 0..plan.size {
    if is_next_errand(plan, taken, due) {
      match result {
        :errand(time) => time == due
        :travel(action) => room != plan[due].room and action == :go(room.toward(plan[due].room))
        :nothing_left => false
      }
    }
  }

  // A caterer who has taken just the plan's steps takes its next one.
  claim if taken.size < plan.size
      and taken == plan[..taken.size]
      and plan[taken.size].room == room {
    match plan[taken.size].action {
      :wait => result == :travel(:wait)
      :go(next) => room.distance(next) != 1 or result == :travel(:go(next))
      else => result is :errand(due) and due == taken.size
    }
  }

  claim if taken == plan { result is :nothing_left }

  prove if taken.size <= plan.size and taken == plan[..taken.size] {
    every time in 0..plan.size {
      is_owed(plan, taken, time) == (time >= taken.size and has_errand_at(plan, time))
    }
  } by {
    prove every time in 0..plan.size {
      is_owed(plan, taken, time) == (time >= taken.size and has_errand_at(plan, time))
    } by {
      owed_when_in_step(plan, taken.size, time)
    }
  }

  now = taken.size
  if undone_before(plan, taken, now + 1).first() is some(due) {
    return if plan[due].room == room { :errand(due) } else { make_for(plan[due].room, room) }
  }

  step = plan.get(now) else return :nothing_left
  make_for(if step.action is :go(goal) { goal } else { step.room }, room)
}

fn make_for(goal: Room, from: Room) -> Move {
  :travel(if from == goal { :wait } else { :go(from.toward(goal)) })
}
