import random
import ../helpers/half_careful { press_half_carefully }
import ../rules/fields { Field }
import ../rules/maze { Maze }
import ../rules/passages { is_sealed_in }
import ./narration

// A plain model, which reads no news. It sows the maze again, to see which wall seals each gate in.
fn sealing_walls(round: Round) -> List<Slot?> {
  gates = round.field.gates()
  var maze = Maze(round.field.columns, round.field.rows)
  var walls: List<Slot?> = List.filled(gates.size, none)
  for turn, sowing in round.game.maze.sown {
    maze.sow(sowing)
    for number, gate in gates {
      if walls[number] is none and is_sealed_in(maze, gate) { walls[number] = maze.slot_of(turn) }
    }
  }

  walls
}

test "however a player presses and retries, a still blames just the walls that sealed someone in" {
  set_time_limit(120s)
  (field, seed) = (each(Field.all), each(0..3))
  var round = Round(field, seed), rng = random.new(seed)
  for _ in 0..2 {
    while not round.game.maze.is_finished() {
      press_half_carefully(edit round, edit rng, care: 0.4)
      round.advance(0.3)
      expect round.can_go_back_to(first_row_to_show(round))
    }

    walls = sealing_walls(round)
    for row in 2..field.rows {
      still = Still(round, row)
      expect still.trapped == round.families_where(number => walls[number]?.row == row)
      expect Set.of(still.culprits) == Set.of(still.trapped.filter_map(number => walls[number]))
      expect still.round.gold_wall() is none and still.round.lesson is none
    }

    round = round.retry_from(3 + rng.below(3))
  }
}

test "looking back opens on the first trapping, even if that was a row's last wall" {
  var round = Round(:patch, 3)
  round.advance(7.0)
  round.press()
  round.advance(each(15.2, 100.0))
  expect first_row_to_show(round) == 3
  expect Still(round, 3).culprits == [Slot { row: 3, place: 0 }]
  expect narration.hindsight(Still(round, 3)).text
    == "The Abaras and Brennans were trapped in this row."
  expect narration.hindsight(Still(round, 2)).text == "Nobody was trapped in this row."
}

// Row 4 starts at 12.28 seconds, and the tractor has passed its first slot at 15.44.
test "with nobody trapped, looking back opens on the last row in which a slot was passed" {
  (seconds, row) = each((0.0, 2), (6.0, 2), (12.4, 2), (15.4, 2), (15.5, 3), (200.0, 8))
  var round = Round(:patch, 3, is_demonstration: true)
  round.advance(seconds)
  expect first_row_to_show(round) == row
}
