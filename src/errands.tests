// The steps of a loop that begins with these actions.
fn steps(actions: [Action]) -> List<Step> {
  var all = List<Step>(), room = Room.kitchen
  for action in actions {
    all.push(Step { room, action })
    if action is :go(next) { room = next }
  }

  all
}

const two_sausages = steps([
  :get(:sausage),
  :go(:ballroom),
  :go(:terrace),
  :give(:sausage, :admiral),
  :go(:garden),
  :go(:kitchen),
  :wait,
  :get(:sausage),
])

test "each time that an action is taken does the earliest errand with that action" {
  expect undone_before(two_sausages, [], 60) == [0, 3, 7]
  expect undone_before(two_sausages, steps([:wait, :get(:sausage)]), 60) == [3, 7]
  expect undone_before(two_sausages, steps([:get(:sausage), :get(:sausage)]), 60) == [3]
  expect undone_before(two_sausages, steps([:get(:towel), :use(:sausage)]), 60) == [0, 7]
}

test "an errand isn't left undone until its minute has gone by" {
  expect undone_before(two_sausages, [], 3) == [0]
  expect undone_before(two_sausages, [], 4) == [0, 3]
}

test "an errand that's due comes before the old route" {
  expect next_move(two_sausages, [], :kitchen) == :errand(0)
  expect next_move(two_sausages, steps([:wait; 20]), :kitchen) == :errand(0)
  expect next_move(two_sausages, steps([:go(:garden), :go(:terrace)]), :terrace)
    == :travel(:go(:ballroom))
}

test "with no errand due, the old route is followed for as long as it lasts" {
  plan = steps([:wait, :go(:ballroom), :talk(:ines)])
  expect next_move(plan, [], :kitchen) == :travel(:wait)
  expect next_move(plan, steps([:go(:garden)]), :garden) == :travel(:go(:kitchen))
  expect next_move(plan, steps([:go(:ballroom)]), :ballroom) == :travel(:wait)
  expect next_move(plan, steps([:go(:ballroom), :talk(:ines)]), :ballroom) == :travel(:wait)
  expect next_move(plan, plan, :ballroom) == :nothing_left
}
