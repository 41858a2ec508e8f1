// Helpers that let a test write a maze as text.
import ./game { Game }
import ./maze { Cell, Maze, Sowing, Span, runs_rightward }

pub fn cell(row: Int, column: Int) -> Cell { Cell { row, column } }

// Reads a row as it's seen, from left to right, and returns it in the order that it's sown.
// "-" and "|" are corn, "o" is an opening and "." is a gap.
pub fn sowings(row: Int, sketch: Str) -> List<Sowing> {
  seen = sketch.bytes.map(mark => match mark {
    '-' | '|' => Sowing.corn
    'o' => Sowing.opening
    else => Sowing.gap
  })

  if runs_rightward(row) { seen } else { seen.reversed() }
}

// The first sketch is of the first row, and the last may be only the part of its row that's been
// sown.
pub fn sketched(columns: Span, rows: Span, sketches: [Str]) -> Maze {
  var grown = Maze(columns, rows)
  for row, sketch in sketches {
    for sowing in sowings(row, sketch) { grown.sow(sowing) }
  }

  grown
}

// Adds a sketch of the next row to the game's plan.
pub fn plan_sketch(edit game: Game, sketch: Str) {
  game.add_to_plan(sowings(game.maze.finished_rows(), sketch).map(sowing => sowing == :corn))
}

pub fn sow_the_plan(edit game: Game) {
  while not game.plan.is_empty() { _ = game.sow() }
}

// Sketches a row that's sown or planned, with "." wherever there's no corn.
pub fn sketch_of(game: Game, row: Int) -> Text {
  width = game.maze.slots_per_row()
  driven =
    (game.maze.sown + game.plan)[row * width..(row + 1) * width].map(sowing => sowing == :corn)
  var sketch = ""
  for place, is_wall in if runs_rightward(row) { driven } else { driven.reversed() } {
    sketch.add(if not is_wall { "." } else if place % 2 == 0 { "-" } else { "|" })
  }

  sketch
}
