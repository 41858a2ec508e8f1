// What a player sees on looking back: the start of a row, and the harm that the row went on to do.
import ../rules/fields { head_start }
import ../rules/maze { Slot }
import ./round { Round }

// The culprits are the row's walls whose sowing trapped somebody. The trapped are in roster order.
pub data Still { round: Round, culprits: List<Slot>, trapped: List<Int> }

pub fn Still.new(played: Round, row: Int) -> Still {
  claim result.round.is_retry_of(played, row) and result.round.gold_wall() is none

  var culprits = List<Slot>(), trapped = List<Int>()
  for news in played.news.items {
    if news.what is :trapped(families, wall) and wall.row == row {
      culprits.push(wall)
      trapped.extend(families)
    }
  }

  Still { round: played.retry_from(row), culprits, trapped: trapped.sorted() }
}

// That's the row of the first trapping, or else the last in which the tractor has passed a slot.
pub fn first_row_to_show(played: Round) -> Int {
  for news in played.news.items {
    if news.what is :trapped(_, wall) { return wall.row }
  }

  maze = played.game.maze
  max(maze.slot_of(maze.sown.size - 1).row, head_start)
}
