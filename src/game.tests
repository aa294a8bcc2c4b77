test "a secret survives the reset, and a sausage doesn't" {
  var game = Game()
  _ = game.act(:get(:sausage))
  _ = game.act(:go(:garden))
  expect game.act(:tell(:teddy, :ring)) fails :unknown_secret
  expect game.hour.minute == 2
  while game.hour.minute < 6 { _ = game.act(:wait) }

  _ = game.wake()
  expect game.loop_number() == 2
  expect not game.hour.is_carrying(:sausage)
  _ = game.act(:go(:garden))
  expect game.act(:tell(:teddy, :ring)).deed?.deed == :warn_teddy
}

test "waking twice in a row is one loop" {
  var game = Game()
  _ = game.wake()
  _ = game.wake()
  expect game.loop_number() == 1
}

test "a repeat stops at a guest who has been sent elsewhere" {
  var game = Game()
  for action in [Action.wait, :get(:towel), :talk(:pip), :go(:garden), :go(:terrace)] {
    _ = game.act(action)
  }

  while game.hour.minute < 20 { _ = game.act(:wait) }
  _ = game.wake()
  _ = game.act(:tell(:pip, :knight))
  expect game.repeat(game.earlier_loops[0], 20).end == :refused(2, :guest_absent(:pip))
  expect game.hour.minute == 2 and game.hour.is_carrying(:towel)
}
