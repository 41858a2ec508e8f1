// The planted maze: its paths, its walls and the hedge around it.
import browser
import math { pi, tau }
import random { Rng }
import ../play/point { Point, middle_of_slot }
import ../play/round { Round }
import ../rules/maze { Cell, Maze, runs_rightward }
import ./brush { Pen, at, box, dot, line }

const straw = "#f0dba4"
const tilled_soil = "#8a6240"

// A wall is fully grown at this age.
pub const sprouting_seconds = 0.35

// The size of a wall's picture in cells, with room for its leaves.
const sprite_length = 1.5
const sprite_width = 0.6

// A wall has dozens of leaves, so a few are painted once, and then stamped wherever they're needed.
pub type Stamps { sprites: List<HTMLCanvasElement> }

pub fn Stamps.new(cell_size: F64) -> Stamps {
  Stamps { sprites: List.filled_by(7, seed => paint_wall(cell_size, seed)) }
}

fn paint_wall(cell_size: F64, seed: Int) -> HTMLCanvasElement {
  var rng = random.new(seed)
  pen = brush.new_sheet(sprite_length * cell_size, sprite_width * cell_size)
  pen.scale(cell_size, cell_size)
  pen.translate(sprite_length / 2.0, sprite_width / 2.0)
  pen.line_cap = :round
  box(pen, "rgb(70 45 10 / 0.16)", 0.0, 0.0, 1.3, 0.42, radius: 0.2)
  box(pen, "#27521f", 0.0, 0.0, 1.22, 0.23, radius: 0.11)
  stalks = List.filled_by(6, i => Point { x: F64(i) / 5.0 - 0.5, y: 0.06 * (rng.float() - 0.5) })
  for (color, length) in [("#35702a", 0.24), ("#519434", 0.2), ("#7fb845", 0.15)] {
    for stalk in stalks { at(pen, stalk, () => leaves(pen, color, length, edit rng)) }
  }

  for stalk in stalks { at(pen, stalk, () => leaves(pen, "#f6d34e", 0.06, edit rng)) }
  pen.canvas
}

fn leaves(pen: Pen, color: Str, length: F64, edit rng: Rng) {
  pen.fill_style = color
  pen.rotate(tau * rng.float())
  for _ in 0..4 {
    pen.rotate(1.2 + 0.7 * rng.float())
    pen.begin_path()
    pen.move_to(0, 0)
    pen.quadratic_curve_to(0.45 * length, 0.075, length, 0)
    pen.quadratic_curve_to(0.45 * length, -0.04, 0, 0)
    pen.fill()
  }
}

fn Stamps.stamp(self, pen: Pen, middle: Point, is_across: Bool, variety: Int, growth: F64 = 1.0) {
  at(pen, middle, () => {
    if not is_across { pen.rotate(pi / 2.0) }
    width = sprite_width * growth
    pen.draw_image(
      @sprites[variety % @sprites.size],
      -sprite_length / 2.0,
      -width / 2.0,
      sprite_length,
      width,
    )
  })
}

// Straw is laid behind the tractor, and the rest of its row is tilled.
pub fn draw_paths(pen: Pen, round: Round) {
  maze = round.game.maze
  (row, width) = (maze.finished_rows(), F64(maze.columns))
  if not maze.is_finished() {
    pen.fill_style = tilled_soil
    pen.fill_rect(0, row, width, 1)
  }

  pen.fill_style = straw
  pen.begin_path()
  pen.rect(0, 0, width, F64(row) + if maze.is_finished() { 0.21 } else { 0.0 })
  if round.tractor.leg == :passing {
    x = round.tractor.pose(maze).position.x
    if runs_rightward(row) { pen.rect(0, row, x, 1) } else { pen.rect(x, row, width - x, 1) }
  }

  pen.fill()
}

// Only the slot that was sown last can have a wall that's still growing. Its age is in seconds.
pub fn draw_walls(pen: Pen, stamps: Stamps, maze: Maze, last_slot_age: F64) {
  for turn, sowing in maze.sown {
    if sowing != :corn { continue }
    slot = maze.slot_of(turn)
    age = if turn == maze.sown.size - 1 { last_slot_age } else { sprouting_seconds }
    growth = 0.2 + 0.8 * min(age / sprouting_seconds, 1.0)
    stamps.stamp(pen, middle_of_slot(slot), slot.is_far_side(), turn, growth: growth)
  }
}

pub fn draw_hedge(pen: Pen, stamps: Stamps, round: Round) {
  (maze, gates) = (round.game.maze, round.field.gates())
  for column in 0..maze.columns {
    if gates.has(Cell { row: 0, column }) { continue }
    stamps.stamp(pen, Point { x: F64(column) + 0.5, y: 0.0 }, true, column)
  }

  for row in 0..min(maze.finished_rows() + 1, maze.rows) {
    for (column, x) in [(0, 0.0), (maze.columns - 1, F64(maze.columns))] {
      if row > 0 and gates.has(Cell { row, column }) { continue }
      stamps.stamp(pen, Point { x, y: F64(row) + 0.5 }, false, row + column)
    }
  }
}
