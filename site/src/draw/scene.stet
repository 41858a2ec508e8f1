// Paints a round, from the ground up.
import browser
import ../play/round { Round }
import ../play/still { Still }
import ./brush { Pen }
import ./corn { Stamps }
import ./flourishes
import ./hints
import ./layout { Layout }
import ./machine
import ./meadow
import ./people

// A scene keeps what only has to be painted again when the layout changes.
pub type Scene { pub readonly layout: Layout, backdrop: HTMLCanvasElement, stamps: Stamps }

pub fn Scene.new(layout: Layout) -> Scene {
  pen = brush.new_sheet(layout.width, layout.height)
  meadow.draw(pen, layout)
  Scene { layout, backdrop: pen.canvas, stamps: Stamps(layout.cell_size()) }
}

pub fn Scene.draw(self, pen: Pen, round: Round) {
  @on_ground(pen, round, () => {
    flourishes.draw_on_ground(pen, round)
    @draw_field(pen, round, round.seconds - round.last_sown_at)
    machine.draw_plan(pen, round)
    people.draw_gates(pen, round)
    if round.game.maze.is_finished() { people.draw_routes(pen, round) }
    machine.draw_tractor(pen, round)
    people.draw_families(pen, round)
    hints.draw_warnings(pen, round)
    hints.draw_lesson(pen, round)
    flourishes.draw_in_air(pen, round)
    people.draw_balloons(pen, round)
  })
}

// A still leaves out the short animations, which would hide its walls for as long as it's shown.
pub fn Scene.draw_still(self, pen: Pen, still: Still) {
  round = still.round
  @on_ground(pen, round, () => {
    @draw_field(pen, round, corn.sprouting_seconds)
    people.draw_gates(pen, round)

    // A row starts with the tractor on its first wall, and here it never drives off.
    machine.draw_tractor(pen, round)
    machine.draw_plan(pen, round)
    machine.draw_culprits(pen, still.culprits)
    people.draw_families(pen, round)
    hints.draw_warnings(pen, round)
    people.draw_balloons(pen, round)
  })
}

// Paints the ground, and then whatever stands on it, with the pen measuring in cells.
fn Scene.on_ground(self, pen: Pen, round: Round, draw_the_rest: fn()) {
  pen.save()
  pen.draw_image(@backdrop, 0, 0)
  brush.measure_in_cells(pen, @layout)
  corn.draw_paths(pen, round)
  hints.draw_reaches(pen, round)
  draw_the_rest()
  pen.restore()
}

fn Scene.draw_field(self, pen: Pen, round: Round, last_slot_age: F64) {
  people.draw_blankets(pen, round)
  corn.draw_hedge(pen, @stamps, round)
  corn.draw_walls(pen, @stamps, round.game.maze, last_slot_age)
  machine.draw_openings(pen, round)
}
