import ./sketches { cell, plan_sketch }

// The family on the left is about to be walled in, and the other has a way out.
fn cornered() -> Game {
  var game = Game(Maze(3, 3), [cell(0, 0), cell(0, 1)], 1)
  plan_sketch(edit game, "-|.|-")
  game
}

test "a family is threatened until one of its walls is left out" {
  var game = cornered()
  expect threatened(game) == [true, false]
  _ = game.press()
  expect threatened(game) == [false, false]
}

test "an opening may rescue, reunite as well, or do nothing" {
  expect gain_without(cornered(), 0) == Gain { rescues: 1 }
  expect gain_without(cornered(), 1) == Gain { rescues: 1, reunions: 1 }
  expect gain_without(cornered(), 3) == Gain {}
}

test "a careful player waits for the wall that also reunites" {
  var game = cornered()
  expect not should_press(game)
  _ = game.sow()
  expect should_press(game)
}
