// Marks that help the player to see which passages connect.
import browser
import ../play/households { household }
import ../play/point { Point }
import ../play/round { Round }
import ./brush { Pen, at, cream, dot, gold, ink }

// A place that has people sealed in it goes dark, even in a field that gives no other help.
pub fn draw_reaches(pen: Pen, round: Round) {
  shows_colors = round.field.help != :unaided and not round.game.maze.is_finished()
  for number, outlook in round.outlooks {
    is_sealed = round.game.families[number].is_trapped
    if outlook.leader != number or not (is_sealed or shows_colors) { continue }
    pen.fill_style = if is_sealed { "rgb(48 40 78 / 0.55)" } else { "{household(number).color}50" }
    pen.begin_path()
    for cell in outlook.reach { pen.rect(cell.column, cell.row, 1, 1) }
    pen.fill()
  }
}

pub fn draw_warnings(pen: Pen, round: Round) {
  for number, walker in round.walkers {
    if not round.warns_of(number) { continue }
    middle = walker.position.shifted(-0.14, 0.5 + 0.06 * (5.0 * round.seconds).sin().abs())
    dot(pen, ink, middle.x, middle.y, 0.19)
    dot(pen, gold, middle.x, middle.y, 0.16)
    brush.label(pen, ink, "!", middle, 0.28)
  }
}

pub fn draw_lesson(pen: Pen, round: Round) {
  if round.lesson is none { return }
  tractor = round.tractor.pose(round.game.maze).position
  at(pen, tractor.shifted(0.0, 0.8 + 0.04 * (4.0 * round.seconds).sin()), () => {
    brush.box(pen, cream, 0.0, 0.0, 2.0, 0.52, radius: 0.26)
    brush.line(pen, cream, 0.08, (0.0, 0.0), (0.0, -0.38))
    brush.label(pen, ink, "Press now!", Point { x: 0.0, y: 0.0 }, 0.27)
  })
}
