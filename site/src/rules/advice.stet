// Looks ahead to the end of the planned row, for the warnings, the coach and the demonstration.
//
// `should_press` also plays the rehearsal that picks each Wild Field's seed. People keep those
// fields' numbers, so an edit that changes any of its answers can change their mazes.
import ./game { Game, leaders_in }
import ./maze { Maze }
import ./passages { is_sealed_in }

// What leaving a wall out would achieve. More rescues beat more reunions.
pub data Gain { rescues: Int = 0, reunions: Int = 0 }

Gain is Ordered

// For each family, whether it's free now and would be sealed in by the plan as it stands.
pub fn threatened(game: Game) -> List<Bool> {
  ahead = foresee(game, none)
  game.families.map(family => not family.is_trapped and is_sealed_in(ahead, family.cell()))
}

pub fn gain_without(game: Game, wall: Int) -> Gain {
  (kept, skipped) = (foresee(game, none), foresee(game, wall))
  Gain {
    rescues: sealed_count(game, kept) - sealed_count(game, skipped),
    reunions: group_count(game, kept) - group_count(game, skipped),
  }
}

// A careful player makes every reunion, and makes a rescue at the last of the best walls for it.
pub fn should_press(game: Game) -> Bool {
  target = game.target() else return false
  gain = gain_without(game, target)
  if gain.reunions > 0 { return true }
  if gain.rescues == 0 { return false }
  for later in target + 1..game.plan.size {
    if game.plan[later] == :corn and rescues_as_many(game, target, later) { return false }
  }

  true
}

// Whether leaving out the later wall would save everyone whom the target would.
fn rescues_as_many(game: Game, target: Int, later: Int) -> Bool {
  (now, then) = (foresee(game, target), foresee(game, later))
  game.families.all(
    family => is_sealed_in(now, family.cell()) or not is_sealed_in(then, family.cell())
  )
}

fn foresee(game: Game, skipped: Int?) -> Maze {
  var ahead = copy game.maze
  for at, sowing in game.plan {
    ahead.sow(if skipped == at { :opening } else { sowing })
  }

  ahead
}

fn sealed_count(game: Game, ahead: Maze) -> Int {
  game.families.count(family => is_sealed_in(ahead, family.cell()))
}

fn group_count(game: Game, ahead: Maze) -> Int { Set.of(leaders_in(ahead, game.families)).size }
