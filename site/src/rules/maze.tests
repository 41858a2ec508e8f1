import ./sketches { cell, sketched }

test "the tractor sweeps back and forth" {
  maze = Maze(2, 3)
  slots = List.filled_by(7, turn => maze.slot_of(turn))
  expect slots.map(slot => slot.row) == [0, 0, 0, 1, 1, 1, 2]
  expect slots.map(slot => slot.place) == [0, 1, 2, 2, 1, 0, 0]
}

test "gaps and openings join cells, and corn doesn't" {
  maze = sketched(3, 2, [".|-o-"])
  expect maze.joins(cell(0, 0), cell(1, 0)) and maze.joins(cell(1, 0), cell(0, 0))
  expect maze.joins(cell(0, 1), cell(0, 2))
  expect not maze.joins(cell(0, 0), cell(0, 1))
  expect not maze.joins(cell(0, 1), cell(1, 1))
}

test "nothing joins across a corner or out of the field" {
  maze = sketched(2, 2, ["...", "..."])
  expect not maze.joins(cell(0, 0), cell(1, 1))
  expect not maze.joins(cell(0, 1), cell(0, 2))
  expect not maze.joins(cell(0, 0), cell(-1, 0))
}

test "a cell is planted once the tractor has passed all of its sides" {
  expect not sketched(3, 2, ["-"]).is_planted(cell(0, 0))
  expect sketched(3, 2, ["-|"]).is_planted(cell(0, 0))
  expect sketched(3, 2, [".....", "|-"]).is_planted(cell(1, 2))
  expect not sketched(3, 2, [".....", "-|-"]).is_planted(cell(1, 1))
}

test "the headland is still unplanted when the maze is finished" {
  maze = sketched(2, 1, ["-|."])
  expect maze.is_finished() and maze.is_planted(cell(0, 1))
  expect not maze.is_planted(cell(1, 0)) and not maze.is_planted(cell(1, 1))
}
