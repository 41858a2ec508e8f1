// What can be seen of each family's prospects. It takes several searches to work out, so a round
// keeps it from one change of the maze or the plan to the next.
import ../rules/advice
import ../rules/game { Game }
import ../rules/maze { Cell }
import ../rules/passages { explore }

// The leader is the first family of the group, and the reach is every cell that the group can get
// to.
pub data Outlook { leader: Int, reach: List<Cell>, is_threatened: Bool }

pub fn survey(game: Game) -> List<Outlook> {
  (leaders, threatened) = (game.leaders(), advice.threatened(game))
  List.filled_by(game.families.size, number => Outlook {
    leader: leaders[number],
    reach: explore(game.maze, game.families[number].cell()).keys(),
    is_threatened: threatened[number],
  })
}
