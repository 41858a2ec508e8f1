// What can be seen of each family's prospects. It takes several searches to work out, so a round
// keeps it from one change of the maze or the plan to the next.
import ../rules/advice
import ../rules/game { Game }
import ../rules/maze { Cell }
import ../rules/passages { connects, explore }

// The leader is the first family of the group, and the reach is every cell that the group can get
// to.
pub data Outlook { leader: Int, reach: List<Cell>, is_threatened: Bool }

// Whether the outlooks have each family's true reach and group.
pub spec fn are_current(outlooks: [Outlook], game: Game) -> Bool {
  outlooks.size == game.families.size and every i, family in game.families {
    leader = outlooks[i].leader
    0 <= leader <= i
      and outlooks[leader].leader == leader
      and every cell: Cell {
        outlooks[i].reach.has(cell) == connects(game.maze, family.cell(), cell)
      }
      and every j, other in game.families {
        (outlooks[j].leader == leader) == connects(game.maze, family.cell(), other.cell())
      }
  }
}

pub fn survey(game: Game) -> List<Outlook> {
  claim are_current(result, game)

  (leaders, threatened) = (game.leaders(), advice.threatened(game))
  List.filled_by(game.families.size, number => Outlook {
    leader: leaders[number],
    reach: explore(game.maze, game.families[number].cell()).keys(),
    is_threatened: threatened[number],
  })
}

pub proof fn walking_changes_nothing(outlooks: [Outlook], earlier: Game, later: Game) {
  require are_current(outlooks, earlier) and later.only_walked_since(earlier)
  claim are_current(outlooks, later)

  passages.connected_cells_are_alike(later.maze)
}
