// Plans each row by Eller's algorithm, which builds a maze a row at a time by giving every region a
// way forward. This planter is careless, and now and then forgets a region that has people in it.
//
// People keep the numbers of Wild Fields. An edit to a chance here, or to the order of the random
// draws, changes their mazes, and those of the set fields too. wild.tests pins a few of them.
import random { Rng }
import ./fields { Field, head_start, starting_tokens }
import ./game { Game }
import ./maze { Cell, Maze, runs_rightward }
import ./passages { explore }

const join_chance = 0.55
const extra_exit_chance = 0.3
const dead_end_chance = 0.12

// A player with no tokens can't make a reunion, so the planter may then make one for them.
const mercy_chance = 0.4

// The columns of the new row that passages already connect to each other.
data Region { columns: List<Int>, has_family: Bool, has_newcomer: Bool }

fn Region.absorb(edit self, other: Region) {
  @columns.extend(other.columns)
  @has_family = @has_family or other.has_family
  @has_newcomer = @has_newcomer or other.has_newcomer
}

pub fn start_game(field: Field, seed: Int) -> Game {
  claim result.plan.is_empty() and result.maze.sown.size == head_start * result.maze.slots_per_row()

  var game = Game(Maze(field.columns, field.rows), field.gates(), starting_tokens)
  for row in 0..head_start {
    invariant game.plan.is_empty() and game.maze.sown.size == row * game.maze.slots_per_row()

    game.add_to_plan(plan_row(game, field, seed))
    while not game.plan.is_empty() {
      invariant game.maze.sown.size + game.plan.size == (row + 1) * game.maze.slots_per_row()

      _ = game.sow()
    }
  }

  game
}

// Says which slots of the next row get corn, in the order that the tractor will pass them.
pub fn plan_row(game: Game, field: Field, seed: Int) -> List<Bool> {
  claim result.size == game.maze.slots_per_row()

  row = game.maze.finished_rows()
  var rng = random.stream(seed, row)
  var regions = regions_in(game, row)
  var walls = List.filled(game.maze.slots_per_row(), true)
  for column in 0..game.maze.columns - 1 {
    if maybe_join(edit regions, column, game.tokens == 0, edit rng) {
      walls[2 * column + 1] = false
    }
  }

  exposed = regions.filter(region => region.has_family and not region.has_newcomer)
  forgotten = rng.sample(exposed, min(field.threats_in(row), exposed.size))
  for region in regions {
    if forgotten.has(region) or (not region.has_family and rng.chance(dead_end_chance)) { continue }
    for column in pick_exits(game, row, region, edit rng) { walls[2 * column] = false }
  }

  if runs_rightward(row) { walls } else { walls.reversed() }
}

fn regions_in(game: Game, row: Int) -> List<Region> {
  all_columns = List.filled_by(game.maze.columns, column => column)
  var regions = List<Region>()
  for first in all_columns {
    if regions.any(region => region.columns.has(first)) { continue }
    reach = explore(game.maze, Cell { row, column: first })
    inside = game.families.filter(family => reach.has(family.gate()))
    regions.push(Region {
      columns: all_columns.filter(column => reach.has(Cell { row, column })),
      has_family: not inside.is_empty(),
      has_newcomer: inside.any(family => family.gate().row == row),
    })
  }

  regions
}

// Decides whether to leave a gap to the right of a column, and if so merges the regions beside it.
fn maybe_join(edit regions: List<Region>, column: Int, is_merciful: Bool, edit rng: Rng) -> Bool {
  (left, right) = (region_of(regions, column), region_of(regions, column + 1))
  is_reunion = regions[left].has_family and regions[right].has_family
  if left == right or (is_reunion and not is_merciful) { return false }
  if not rng.chance(if is_reunion { mercy_chance } else { join_chance }) { return false }
  regions[left].absorb(copy regions[right])
  _ = regions.remove(right)
  true
}

fn region_of(regions: [Region], column: Int) -> Int {
  regions.find_where(region => region.columns.has(column)) else panic("a column has no region")
}

// An exit that led straight to a waiting family would give a reunion away, so it's the last resort.
fn pick_exits(game: Game, row: Int, region: Region, edit rng: Rng) -> List<Int> {
  gates = game.families.map(family => family.gate())
  choices = region.columns.filter(column => not gates.has(Cell { row: row + 1, column }))
  sure = rng.choice(choices) else return region.columns
  choices.filter(column => column == sure or rng.chance(extra_exit_chance))
}
