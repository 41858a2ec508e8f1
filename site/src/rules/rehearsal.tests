import ./maze { Cell, Maze }
import ./wild

test "a careful player can save and reunite everyone in every field" {
  field = each(Field.all)
  expect can_be_won(field, field.seed else wild.fair_seed(7))
}

test "a player who never presses loses everyone" {
  field = each(Field.all)
  expect rehearse(field, field.seed else 7, _ => false).free_count() == 0
}

test "a game starts with every family free and apart" (field: Field, seed: u32) {
  game = planter.start_game(field, seed)
  expect game.free_count() == field.families and game.group_count() == field.families
  expect game.tokens == 2 and game.maze.finished_rows() == 2
}

// A plain model, which shares no code with the rules. It lays the corn out on a grid of squares as
// the tractor would, and floods that from the headland. Cell (r, c) is square (2r, 2c).
fn flood_from_headland(maze: Maze) -> Set<(Int, Int)> {
  width = 2 * maze.columns - 1
  var corn = Set<(Int, Int)>(), row = 0, x = 0, direction = 1
  for sowing in maze.sown {
    if sowing == :corn { corn.add((2 * row + 1 - x % 2, x)) }
    if 0 <= x + direction < width {
      x += direction
    } else {
      row += 1
      direction = -direction
    }
  }

  var wet = Set<(Int, Int)>(), rising: List<(Int, Int)> = [(2 * maze.rows, 0)]
  while rising.pop() is some((up, across)) {
    is_post = up % 2 == 1 and across % 2 == 1
    is_inside = 0 <= up <= 2 * maze.rows and 0 <= across < width
    if is_post or not is_inside or corn.has((up, across)) or wet.has((up, across)) { continue }
    wet.add((up, across))
    rising.extend([(up + 1, across), (up - 1, across), (up, across + 1), (up, across - 1)])
  }

  wet
}

test "after every slot, the trapped are those whom a flood from the headland misses" (
  seed: u32,
  rhythm: u8,
) {
  _ = rehearse(:patch, seed, game => {
    wet = flood_from_headland(game.maze)
    for family in game.families {
      expect family.is_trapped == not wet.has((2 * family.cell().row, 2 * family.cell().column))
    }

    game.maze.sown.size % (Int(rhythm) + 1) == 0 or advice.should_press(game)
  })
}
