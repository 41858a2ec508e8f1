// Where the tractor is. It drives one lane beyond the row that it sows, so that it hides none of
// it.
import math { pi }
import ../rules/maze { Maze, runs_rightward }
import ./point { Point, middle_of_slot }

const lane = 1.68
const starting_seconds = 5.0
const turn_seconds = 2.6
const leaving_seconds = 3.0

// A drive is made of legs: a turn onto each row, a pass over each of its slots, and the way home.
// The first turn is slower, to let the families in and the player look.
pub type Leg = starting | turning | passing | leaving | gone

// Progress goes from 0 to 1 over a leg.
pub data Tractor { leg: Leg = :starting, progress: F64 = 0.0 }

// The heading is in radians, counterclockwise from due right.
pub data Pose { position: Point, heading: F64 }

pub fn Leg.seconds(self, pace: F64) -> F64 {
  match self {
    :starting => starting_seconds
    :turning => turn_seconds
    :passing => pace
    :leaving | :gone => leaving_seconds
  }
}

pub fn Tractor.pose(self, maze: Maze) -> Pose {
  turn = maze.sown.size
  match @leg {
    :passing => passing(maze, turn, @progress)
    :starting | :turning => turning_onto(maze, turn, @progress)
    :leaving => passing(maze, turn - 1, 1.0 + 6.0 * @progress + 30.0 * @progress * @progress)
    :gone => passing(maze, turn - 1, 1000.0)
  }
}

fn direction(row: Int) -> F64 {
  if runs_rightward(row) { 1.0 } else { -1.0 }
}

fn passing(maze: Maze, turn: Size, progress: F64) -> Pose {
  slot = maze.slot_of(turn)
  x = middle_of_slot(slot).x + direction(slot.row) * (progress - 0.5) / 2.0
  Pose {
    position: Point { x, y: F64(slot.row) + lane },
    heading: if runs_rightward(slot.row) { 0.0 } else { pi },
  }
}

fn turning_onto(maze: Maze, turn: Size, progress: F64) -> Pose {
  end = passing(maze, turn, 0.0)
  side = direction(maze.slot_of(turn).row)
  remaining = pi * (1.0 - progress)
  Pose {
    position: end.position.shifted(-side * 0.4 * remaining.sin(), (remaining.cos() - 1.0) / 2.0),
    heading: end.heading + side * remaining,
  }
}
