import ../rules/sketches { cell, plan_sketch, sow_the_plan }

// Sows the rows, and lets the game's one family walk for half a minute.
fn after_walking(gate: Cell, sketches: [Str]) -> (Walker, List<Cell>) {
  var game = Game(Maze(3, 2), [gate], 0), walker = Walker(0, gate), rng = random.new(1)
  for sketch in sketches {
    plan_sketch(edit game, sketch)
    sow_the_plan(edit game)
  }

  for _ in 0..300 { walker.advance(0.1, edit game, edit rng) }
  (walker, game.families[0].route)
}

test "a family waits outside until the cell at its gate is planted" {
  (walker, _) = after_walking(cell(1, 2), ["....."])
  expect walker.whereabouts == :at_gate and walker.position == Point { x: 3.9, y: 1.5 }
}

test "a family wanders, but keeps to the planted rows" {
  (walker, route) = after_walking(cell(0, 0), ["....."])
  expect walker.whereabouts == :inside and route.size > 3
  expect route.all(step => step.row == 0)
}

test "when the maze is finished, a family takes the shortest way to its picnic" {
  (walker, route) = after_walking(cell(0, 0), ["-..|-", "-|-.."])
  expect route == [cell(0, 0), cell(0, 1), cell(1, 1), cell(1, 2), cell(2, 2)]
  expect walker.whereabouts == :out and walker.position == Point { x: 1.5, y: 3.65 }
}

test "a trapped family stays where it is" {
  (walker, route) = after_walking(cell(0, 0), ["-.-|.", "....."])
  expect walker.whereabouts == :inside and route == [cell(0, 0)]
}
