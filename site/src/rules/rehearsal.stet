// Plays whole games without a clock, to find out whether a field can be won. That picks each Wild
// Field's seed, so an edit here can change the mazes of numbers that people keep.
import ./advice
import ./fields { Field }
import ./game { Game }
import ./planter

pub fn rehearse(field: Field, seed: Int, wants_to_press: fn(Game) -> Bool) -> Game {
  var game = planter.start_game(field, seed)
  while not game.maze.is_finished() {
    if game.plan.is_empty() { game.add_to_plan(planter.plan_row(game, field, seed)) }
    if wants_to_press(game) { _ = game.press() }
    _ = game.sow()
  }

  game
}

pub fn can_be_won(field: Field, seed: Int) -> Bool {
  game = rehearse(field, seed, now => advice.should_press(now))
  game.free_count() == field.families and game.group_count() == 1
}
