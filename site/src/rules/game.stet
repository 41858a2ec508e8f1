// The rules of a game. Nothing here knows about time, chance or the screen.
import ./maze { Cell, Maze, Sowing }
import ./passages { connects, explore, have_same_reach, is_sealed_in, reaches_edge }

pub const reunion_reward = 2

// A route has every cell that the family has stood on, in order.
pub data Family { route: List<Cell>, is_trapped: Bool } where route.size >= 1

pub fn Family.gate(self) -> Cell { @route[0] }

pub fn Family.cell(self) -> Cell { @route[@route.size - 1] }

// These are the numbers of two families, one from each of the groups that were joined.
pub data Reunion { first: Int, second: Int }

pub type Game {
  pub readonly maze: Maze,
  // What the tractor means to sow next, starting with the slot that it's passing.
  pub readonly plan: List<Sowing>,
  pub readonly families: List<Family>,
  pub readonly starting_tokens: Int,
  pub readonly tokens: Int,
  pub readonly reunions: Int,
}
  // A family is declared trapped exactly when no passage connects it to the unplanted edge.
  claim every family in @families { family.is_trapped == not reaches_edge(@maze, family.cell()) }
  // No family has ever walked through corn.
  claim every family in @families { is_walkable(@maze, family.route) }
  // Every opening cost one token, and tokens come from nowhere but the start and reunions.
  claim @tokens + @maze.sown.count(is_opening) + @plan.count(is_opening)
    == @starting_tokens + reunion_reward * @reunions
  claim @tokens >= 0
  claim every method except [sow] { @reunions == old @reunions }
  claim every method { @grew_from(old self) }

// Whether nothing has been undone: no planted slot, no step of a route and no trapping.
pub spec fn Game.grew_from(self, earlier: Game) -> Bool {
  @maze.grew_from(earlier.maze)
    and @starting_tokens == earlier.starting_tokens
    and @families.size == earlier.families.size
    and every i, before in earlier.families {
      begins_with(@families[i].route, before.route)
        and if before.is_trapped { @families[i].is_trapped }
    }
}

// Whether all that was sown or planned is still so, in the same slots, and no token has gone.
pub spec fn Game.kept_to_plan(self, earlier: Game) -> Bool {
  begins_with(@maze.sown + @plan, earlier.maze.sown + earlier.plan) and @tokens >= earlier.tokens
}

spec fn begins_with<T: Equal>(items: [T], start: [T]) -> Bool {
  items.size >= start.size and every i, item in start { items[i] == item }
}

spec fn is_walkable(maze: Maze, route: [Cell]) -> Bool {
  every i in 1..route.size { maze.joins(route[i - 1], route[i]) }
}

fn is_opening(sowing: Sowing) -> Bool { sowing == :opening }

// A family starts on the cell at its gate, even if that won't be planted for a long time.
pub fn Game.new(take maze: Maze, gates: [Cell], tokens: Size) -> Game {
  require maze.sown.is_empty()
  claim identical(result.maze, maze) and result.plan.is_empty() and result.tokens == tokens
  claim result.families.size == gates.size
  claim every i, gate in gates { result.families[i].route == [gate] }

  families = gates.map(gate => Family { route: [gate], is_trapped: is_sealed_in(maze, gate) })
  Game { maze, plan: [], families, starting_tokens: tokens, tokens, reunions: 0 }
}

pub fn Game.openings(self) -> Int { @maze.sown.count(is_opening) + @plan.count(is_opening) }

pub fn Game.free_count(self) -> Int { @families.count(family => not family.is_trapped) }

// Each item says whether the planter wants corn in a slot. It can't plan an opening.
pub fn Game.add_to_plan(edit self, walls: [Bool]) {
  // What was already shown stays as it was, and the new walls and gaps follow it in order.
  claim @plan == old @plan + walls.map(is_wall => if is_wall { Sowing.corn } else { Sowing.gap })
  claim identical(self, Game { ..old self, plan: @plan }) and @kept_to_plan(old self)

  for is_wall in walls {
    @plan.push(if is_wall { :corn } else { :gap })
  }
}

// Where in the plan the wall is that a press would leave out. The tractor reaches the slot that
// it's passing, or the next if that's a gap. So a second press can't take a second wall by
// accident.
pub fn Game.target(self) -> Int? {
  claim every at: Int { (result == at) == is_in_reach(@plan, at) }

  match @plan {
    [:corn, ..] => 0
    [:gap, :corn, ..] => 1
    else => none
  }
}

// Whether this is the next wall to be sown, with at most one gap before it.
pub spec fn is_in_reach(plan: [Sowing], at: Int) -> Bool {
  0 <= at < min(plan.size, 2) and plan[at] == :corn and every i in 0..at { plan[i] == :gap }
}

// Returns false if there's no wall in reach, or no token to pay with.
pub fn Game.press(edit self) -> Bool {
  claim result == (old @tokens > 0 and old @target() is not none)
  claim if old @tokens > 0 and old @plan.first() == :corn { @plan.first() == :opening }
  claim if not result { identical(self, old self) }
  claim if result {
    @tokens == old @tokens - 1 and lacks_one_wall(@plan, old @plan)
  }

  // The wall that goes is the target, even if a gap comes first.
  claim if result and old @target() is some(wall) { @plan[wall] == :opening }
  claim identical(@maze, old @maze) and @families == old @families

  at = @target() else return false
  if @tokens == 0 { return false }
  @plan[at] = :opening
  @tokens -= 1
  true
}

spec fn lacks_one_wall(plan: [Sowing], before: [Sowing]) -> Bool {
  plan.size == before.size and any at in 0..plan.size {
    before[at] == :corn
      and plan[at] == :opening
      and every i in 0..plan.size { i == at or plan[i] == before[i] }
  }
}

// Sows the first slot of the plan, and pays for the reunion if that made one.
pub fn Game.sow(edit self) -> Reunion? {
  require not @plan.is_empty() and not @maze.is_finished()

  // The tractor sows just what it showed, and nothing that's planted changes.
  claim @maze.sown == old @maze.sown + [old @plan[0]] and @plan == old @plan[1..]
  claim @kept_to_plan(old self)

  // Tokens are earned exactly when a passage first connects two families.
  claim (result is not none) == any a in old @families {
    any b in old @families { is_newly_connected(old @maze, @maze, a.cell(), b.cell()) }
  }

  claim @tokens == old @tokens + if result is none { 0 } else { reunion_reward }
  claim if result is some(pair) { is_reunion(pair, old @maze, @maze, old @families) }

  // Nobody is moved or let out, and only corn can trap anyone.
  claim @families.size == old @families.size
  claim every i, before in old @families {
    @families[i].route == before.route
      and if before.is_trapped or old @plan[0] != :corn {
        @families[i].is_trapped == before.is_trapped
      }
  }

  earlier = copy @maze
  @maze.sow(@plan.remove(0))
  proof passages.what_a_sowing_changes(earlier, @maze, old @plan[0])
  reunion = find_reunion(earlier, @maze, @families)
  if reunion is not none {
    @reunions += 1
    @tokens += reunion_reward
  }

  for edit family in @families { family.is_trapped = is_sealed_in(@maze, family.cell()) }
  reunion
}

spec fn is_newly_connected(earlier: Maze, later: Maze, a: Cell, b: Cell) -> Bool {
  connects(later, a, b) and not connects(earlier, a, b)
}

spec fn is_reunion(pair: Reunion, earlier: Maze, later: Maze, families: [Family]) -> Bool {
  0 <= pair.first < families.size
    and 0 <= pair.second < families.size
    and is_newly_connected(
      earlier,
      later,
      families[pair.first].cell(),
      families[pair.second].cell(),
    )
}

// One slot has only two sides, so it can't make more than one reunion.
fn find_reunion(earlier: Maze, later: Maze, families: [Family]) -> Reunion? {
  claim (result is not none) == any a in families {
    any b in families { is_newly_connected(earlier, later, a.cell(), b.cell()) }
  }

  claim if result is some(pair) { is_reunion(pair, earlier, later, families) }

  for first, family in families {
    (before, after) = (explore(earlier, family.cell()), explore(later, family.cell()))
    met = families.find_where(other => after.has(other.cell()) and not before.has(other.cell()))
    if met is some(second) { return Reunion { first, second } }
  }

  none
}

// Takes a family one step, and returns false if there's no way through.
pub fn Game.walk(edit self, number: Int, to: Cell) -> Bool {
  require 0 <= number < @families.size
  claim result == old @maze.joins(old @families[number].cell(), to)
  claim identical(@maze, old @maze) and @plan == old @plan and @tokens == old @tokens
  claim @families.size == old @families.size
  claim if result {
    @families[number].route == old @families[number].route + [to]
  }

  claim every i, before in old @families { (result and i == number) or @families[i] == before }
  claim @only_walked_since(old self)

  from = @families[number].cell()
  if not @maze.joins(from, to) { return false }
  proof passages.a_step_changes_nothing(@maze, from, to)
  @families[number].route.push(to)
  true
}

// Whether the families have at most moved, each to a cell from which it can reach the same places.
pub spec fn Game.only_walked_since(self, earlier: Game) -> Bool {
  identical(@maze, earlier.maze)
    and @plan == earlier.plan
    and @tokens == earlier.tokens
    and @families.size == earlier.families.size
    and every i, before in earlier.families {
      have_same_reach(@maze, before.cell(), @families[i].cell())
    }
}

// For each family, the number of the first family that a passage connects it to.
pub fn leaders_in(maze: Maze, families: [Family]) -> List<Int> {
  claim result.size == families.size

  // A group is exactly the families that passages connect, and its leader is the first of them.
  claim every i, a in families {
    every j, b in families {
      (result[i] == result[j]) == connects(maze, a.cell(), b.cell())
    }
  }

  claim every i, leader in result { 0 <= leader <= i and result[leader] == leader }

  proof passages.connected_cells_are_alike(maze)
  families.map(family => {
    reach = explore(maze, family.cell())
    families.find_where(other => reach.has(other.cell())) else panic("a family reaches itself")
  })
}

pub fn Game.leaders(self) -> List<Int> { leaders_in(@maze, @families) }

pub fn Game.group_count(self) -> Int {
  claim (result == 1) == (not @families.is_empty() and @is_one_group())

  Set.of(@leaders()).size
}

pub spec fn Game.is_one_group(self) -> Bool {
  every a in @families {
    every b in @families { connects(@maze, a.cell(), b.cell()) }
  }
}
