// Decides where a family wanders, and glides it there. The game has the last word on every step.
import random { Rng }
import ../rules/game { Game }
import ../rules/maze { Cell, Maze }
import ../rules/passages { explore, way_between }
import ./point { Point, middle_of }

// These are in cells a second.
const strolling_speed = 0.9
const running_speed = 3.0

pub type Whereabouts = at_gate | inside | out

pub type Walker {
  number: Int,
  pub readonly position: Point,
  pub readonly whereabouts: Whereabouts = :at_gate,
  aim: Point,
  errand: List<Cell> = [],
  is_running: Bool = false,
  rest_seconds: F64 = 0.0,
}

pub fn Walker.new(number: Int, gate: Cell) -> Walker {
  Walker { number, position: beyond_gate(gate, 1.4), aim: beyond_gate(gate, 1.4) }
}

// The point at this distance from the middle of a gate's cell, going out through the gate.
pub fn beyond_gate(gate: Cell, distance: F64) -> Point {
  if gate.row == 0 { return middle_of(gate).shifted(0.0, -distance) }
  middle_of(gate).shifted(if gate.column == 0 { -distance } else { distance }, 0.0)
}

// Each family has a blanket waiting for it, past the headland.
pub fn picnic_spot(game: Game, number: Int) -> Point {
  share = (F64(number) + 0.5) / F64(game.families.size)
  Point { x: share * F64(game.maze.columns), y: F64(game.maze.rows) + 1.65 }
}

pub fn Walker.is_moving(self) -> Bool { @position != @aim }

pub fn Walker.run_along(edit self, way: [Cell]) {
  @errand = way
  @is_running = true
  @rest_seconds = 1.5
}

pub fn Walker.advance(edit self, seconds: F64, edit game: Game, edit rng: Rng) {
  claim game.only_walked_since(old game) and game.grew_from(old game)

  speed = if @is_running { running_speed } else { strolling_speed }
  @position = @position.toward(@aim, speed * seconds)
  if @is_moving() { return }
  here = game.families[@number].cell()
  match @whereabouts {
    :at_gate if game.maze.is_planted(here) => {
      @whereabouts = :inside
      @aim = middle_of(here)
    }
    :inside if here.row == game.maze.rows => {
      @whereabouts = :out
      @aim = Point { x: picnic_spot(game, @number).x, y: @position.y }
    }
    :out => @aim = picnic_spot(game, @number)
    :inside if not game.families[@number].is_trapped => {
      @choose_errand(seconds, game, edit rng)
      @take_step(edit game)
    }
    else => {}
  }
}

fn Walker.choose_errand(edit self, seconds: F64, game: Game, edit rng: Rng) {
  here = game.families[@number].cell()
  if game.maze.is_finished() { return @run_along(way_out(game.maze, here)) }
  if not @errand.is_empty() { return }
  @rest_seconds -= seconds
  if @rest_seconds > 0.0 { return }
  @errand = wander(game, here, edit rng)
  @is_running = false
  @rest_seconds = 0.5 + 2.0 * rng.float()
}

// Families stay behind the tractor until it has finished.
fn Walker.take_step(edit self, edit game: Game) {
  next = @errand.first() else return
  if not game.maze.is_planted(next) and not game.maze.is_finished() { return }
  if not game.walk(@number, next) { panic("an errand led into the corn") }
  @aim = middle_of(@errand.remove(0))
}

// Picks the furthest of a few empty cells, so that families drift after the tractor.
fn wander(game: Game, here: Cell, edit rng: Rng) -> List<Cell> {
  taken = game.families.map(family => family.cell())
  empty = explore(game.maze, here)
    .keys()
    .filter(cell => game.maze.is_planted(cell) and not taken.has(cell))
  goal = rng.sample(empty, min(4, empty.size)).max_by(cell => cell.row) else return []
  way_between(game.maze, here, goal) else panic("the goal was found from here")
}

// The search finds the nearest cells first.
fn way_out(maze: Maze, here: Cell) -> List<Cell> {
  exit = explore(maze, here).keys().first_where(cell => cell.row == maze.rows)
    else panic("a free family has a way out")
  way_between(maze, here, exit) else panic("the exit was found from here")
}
