// Helpers that let a test write a maze as text.
import ./game { Game }
import ./maze { Cell, Maze, Sowing, Span, runs_rightward }

pub fn cell(row: Int, column: Int) -> Cell { Cell { row, column } }

// Reads a row as it's seen, from left to right, and returns it in the order that it's sown.
// "-" and "|" are corn, "o" is an opening and "." is a gap.
pub fn sowings(row: Int, sketch: Str) -> List<Sowing> {
  seen = sketch.bytes.map(mark => match mark {
    '-' | '|' => Sowing.corn
    'o' => Sowing.opening
    else => Sowing.gap
  })

  if runs_rightward(row) { seen } else { seen.reversed() }
}

// The first sketch is row 0, and the last may be only the part of its row that's been sown.
pub fn sketched(columns: Span, rows: Span, sketches: [Str]) -> Maze {
  var grown = Maze(columns, rows)
  for row, sketch in sketches {
    for sowing in sowings(row, sketch) { grown.sow(sowing) }
  }

  grown
}

// Adds a sketch of the next row to the game's plan.
pub fn plan_sketch(edit game: Game, sketch: Str) {
  game.add_to_plan(sowings(game.maze.finished_rows(), sketch).map(sowing => sowing == :corn))
}

pub fn sow_the_plan(edit game: Game) {
  while not game.plan.is_empty() { _ = game.sow() }
}
