import ./sketches { cell, sketched }

test "a cell is sealed in by the very wall that closes it, even in the middle of a row" {
  expect not is_sealed_in(sketched(3, 2, ["-"]), cell(0, 0))
  expect is_sealed_in(sketched(3, 2, ["-|"]), cell(0, 0))
}

test "a way out may first lead away from the edge" {
  maze = sketched(3, 3, ["..-..", "-|-|."])
  expect not is_sealed_in(maze, cell(1, 0))
  expect is_sealed_in(maze, cell(1, 1))
  way = way_between(maze, cell(1, 0), cell(2, 2)) else panic("there's no way")
  expect way == [cell(0, 0), cell(0, 1), cell(0, 2), cell(1, 2), cell(2, 2)]
}

test "in a finished maze, the only way out is onto the headland" {
  maze = sketched(3, 1, ["-|-o."])
  expect is_sealed_in(maze, cell(0, 0)) and not is_sealed_in(maze, cell(0, 1))
}

test "a way is the shortest, and there's none through corn" {
  ring = sketched(3, 2, ["..-..", "-.-.-"])
  expect way_between(ring, cell(0, 0), cell(1, 1))?.size == 2
  expect way_between(ring, cell(0, 0), cell(0, 0))?.size == 0
  expect way_between(ring, cell(0, 0), cell(2, 0)) is none
}
