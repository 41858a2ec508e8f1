// Paints a round, from the ground up.
import browser
import ../play/round { Round }
import ./brush { Pen }
import ./corn { Stamps }
import ./flourishes
import ./hints
import ./layout { Layout }
import ./machine
import ./meadow
import ./people

// A scene keeps what only has to be painted again when the layout changes.
pub type Scene { pub readonly layout: Layout, backdrop: HTMLCanvasElement, stamps: Stamps }

pub fn Scene.new(layout: Layout) -> Scene {
  pen = brush.new_sheet(layout.width, layout.height)
  meadow.draw(pen, layout)
  Scene { layout, backdrop: pen.canvas, stamps: Stamps(layout.cell_size()) }
}

pub fn Scene.draw(self, pen: Pen, round: Round) {
  pen.save()
  pen.draw_image(@backdrop, 0, 0)
  brush.measure_in_cells(pen, @layout)
  corn.draw_paths(pen, round)
  hints.draw_reaches(pen, round)
  flourishes.draw_on_ground(pen, round)
  people.draw_blankets(pen, round)
  corn.draw_hedge(pen, @stamps, round)
  corn.draw_walls(pen, @stamps, round)
  machine.draw_openings(pen, round)
  machine.draw_plan(pen, round)
  people.draw_gates(pen, round)
  if round.game.maze.is_finished() { people.draw_routes(pen, round) }
  machine.draw_tractor(pen, round)
  people.draw_families(pen, round)
  hints.draw_warnings(pen, round)
  hints.draw_lesson(pen, round)
  flourishes.draw_in_air(pen, round)
  pen.restore()
}
