// In the first field, the tractor stops once to teach a rescue and once to teach a reunion.
import ../rules/advice
import ../rules/fields { head_start }
import ../rules/game { Game }

pub type Lesson = rescue | reunion

// The lesson that the wall beside the tractor could teach. The first row is kept for the rescue.
pub fn lesson_at(game: Game) -> Lesson? {
  // The tractor waits for a press, so the game would be stuck if the player couldn't make one.
  claim if result is not none { game.tokens > 0 and game.plan.first() == :corn }

  if game.tokens == 0 or game.plan.first() != :corn { return none }
  if game.maze.finished_rows() > head_start and advice.gain_without(game, 0).reunions > 0 {
    return :reunion
  }

  var ahead = copy game
  _ = ahead.sow()
  if ahead.free_count() < game.free_count() { :rescue } else { none }
}
