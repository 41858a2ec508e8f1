// In the first field, the tractor stops once to teach a rescue and once to teach a reunion.
import ../rules/advice
import ../rules/fields { head_start }
import ../rules/game { Game }

pub type Lesson = rescue | reunion

// The lesson that the wall beside the tractor could teach. The first row is kept for the rescue,
// and a reunion is plainest where two groups are side by side.
pub fn lesson_at(game: Game) -> Lesson? {
  // The tractor waits for a press, so the game would be stuck if the player couldn't make one.
  claim if result is not none { game.tokens > 0 and game.plan.first() == :corn }

  if game.tokens == 0 or game.plan.first() != :corn { return none }
  (slot, gain) = (game.maze.slot_of(game.maze.sown.size), advice.gain_without(game, 0))
  if slot.row > head_start and not slot.is_far_side() and gain.reunions > 0 { return :reunion }

  var ahead = copy game
  _ = ahead.sow()
  if gain.rescues > 0 and ahead.free_count() < game.free_count() { :rescue } else { none }
}
