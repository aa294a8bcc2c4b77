// What a redo does next. Its `plan` has an earlier loop's step for each minute, and `taken` has the
// present loop's, so the size of `taken` is the time.
import ./actions { Action }
import ./game { Step }
import ./house { Room }
import ./minutes { Minute, four_o_clock }
import ./narrator { as_remembered }

pub fn has_errand_at(steps: [Step], minute: Int) -> Bool {
  steps.get(minute) is some(step) and step.action is not :wait | :go(_)
}

fn times_taken(steps: [Step], action: Action) -> Int {
  steps.count(step => as_remembered(step.action) == as_remembered(action))
}

// An action that has been taken twice has done the plan's first two errands with that action.
fn is_undone(plan: [Step], taken: [Step], minute: Int) -> Bool {
  if not has_errand_at(plan, minute) { return false }
  action = plan[minute].action
  times_taken(taken, action) <= times_taken(plan[..minute], action)
}

// The times of the errands from before `end` that are still to do, in order.
pub fn undone_before(plan: [Step], taken: [Step], end: Minute) -> List<Minute> {
  var times = List<Minute>()
  for minute in 0..end {
    if is_undone(plan, taken, minute) { times.push(minute) }
  }

  times
}

// `travel` holds a walk or a wait.
pub type Move = errand(Minute) | travel(Action) | nothing_left

pub fn next_move(plan: [Step], taken: [Step], room: Room) -> Move {
  require taken.size < four_o_clock

  now = taken.size
  if undone_before(plan, taken, now + 1).first() is some(due) {
    return if plan[due].room == room { :errand(due) } else { make_for(plan[due].room, room) }
  }

  step = plan.get(now) else return :nothing_left
  make_for(if step.action is :go(goal) { goal } else { step.room }, room)
}

fn make_for(goal: Room, from: Room) -> Move {
  :travel(if from == goal { :wait } else { :go(from.toward(goal)) })
}
