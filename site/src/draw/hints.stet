// Marks that help the player to see which passages connect.
import browser
import ../play/households { household }
import ../play/point { Point, middle_of }
import ../play/round { Round }
import ../rules/maze { Cell, Maze }
import ./brush { Pen, at, cream, dot, gold, ink }

const dusk = "#a49bb0"

// A place that has people sealed in it goes dark, even in a field that gives no other help.
pub fn draw_reaches(pen: Pen, round: Round) {
  shows_colors = round.field.help != :unaided and not round.game.maze.is_finished()
  for number, outlook in round.outlooks {
    is_sealed = round.game.families[number].is_trapped
    if outlook.leader != number or not (is_sealed or shows_colors) { continue }
    shade(
      pen,
      round.game.maze,
      outlook.reach,
      if is_sealed { dusk } else { household(number).tint },
    )
  }
}

// Where a passage comes out on bare soil, an arrow shows that it's a way forward.
fn shade(pen: Pen, maze: Maze, cells: [Cell], color: Str) {
  pen.fill_style = color
  pen.begin_path()
  for cell in cells.filter(other => maze.is_planted(other)) {
    pen.rect(cell.column, cell.row, 1, 1)
  }

  pen.fill()
  for tip in cells.filter(other => not maze.is_planted(other)).map(middle_of) {
    brush.path(pen, color, 0.1, [tip.shifted(-0.17, -0.17), tip, tip.shifted(0.17, -0.17)])
  }
}

pub fn draw_warnings(pen: Pen, round: Round) {
  for number, walker in round.walkers {
    if not round.warns_of(number) { continue }
    middle = walker.position.shifted(-0.14, 0.5 + 0.06 * (5.0 * round.seconds).sin().abs())
    dot(pen, ink, middle.x, middle.y, 0.19)
    dot(pen, gold, middle.x, middle.y, 0.16)
    brush.label(pen, ink, "!", middle, 0.28)
  }
}

pub fn draw_lesson(pen: Pen, round: Round) {
  if round.lesson is none { return }
  tractor = round.tractor.pose(round.game.maze).position
  at(pen, tractor.shifted(0.0, 0.8 + 0.04 * (4.0 * round.seconds).sin()), () => {
    brush.box(pen, cream, 0.0, 0.0, 2.0, 0.52, radius: 0.26)
    brush.line(pen, cream, 0.08, (0.0, 0.0), (0.0, -0.38))
    brush.label(pen, ink, "Press now!", Point { x: 0.0, y: 0.0 }, 0.27)
  })
}
