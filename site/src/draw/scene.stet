// Paints a round, from the ground up.
import browser
import ../play/round { Round }
import ../play/still { Still }
import ../rules/maze { Slot }
import ./brush { Pen }
import ./corn { Stamps }
import ./flourishes
import ./hints
import ./layout { Layout }
import ./machine
import ./meadow
import ./people

// A scene keeps what only has to be painted again when the layout changes.
pub type Scene { pub readonly layout: Layout, backdrop: HTMLCanvasElement, stamps: Stamps }

pub fn Scene.new(layout: Layout) -> Scene {
  pen = brush.new_sheet(layout.width, layout.height)
  meadow.draw(pen, layout)
  Scene { layout, backdrop: pen.canvas, stamps: Stamps(layout.cell_size()) }
}

pub fn Scene.draw(self, pen: Pen, round: Round) { @paint(pen, round, [], is_still: false) }

pub fn Scene.draw_still(self, pen: Pen, still: Still) {
  @paint(pen, still.round, still.culprits, is_still: true)
}

// A still leaves out the short animations, which would hide its walls for as long as it's shown.
fn Scene.paint(self, pen: Pen, round: Round, culprits: [Slot], is_still: Bool) {
  pen.save()
  pen.draw_image(@backdrop, 0, 0)
  brush.measure_in_cells(pen, @layout)
  corn.draw_paths(pen, round)
  hints.draw_reaches(pen, round)
  if not is_still { flourishes.draw_on_ground(pen, round) }
  people.draw_blankets(pen, round)
  corn.draw_hedge(pen, @stamps, round)
  corn.draw_walls(pen, @stamps, round, is_still)
  machine.draw_openings(pen, round)
  machine.draw_plan(pen, round)
  people.draw_gates(pen, round)
  if round.game.maze.is_finished() { people.draw_routes(pen, round) }
  machine.draw_tractor(pen, round)

  // A row starts with the tractor on its first wall, and in a still it never drives off.
  if is_still { machine.draw_plan(pen, round) }
  machine.draw_culprits(pen, culprits)
  people.draw_families(pen, round)
  hints.draw_warnings(pen, round)
  hints.draw_lesson(pen, round)
  if not is_still { flourishes.draw_in_air(pen, round) }
  people.draw_balloons(pen, round)
  pen.restore()
}
