// Where each family's balloon floats. It has their letter on it, so none may hide another.
import ../play/point { Point }
import ../play/round { Round }

// At this distance two balloons overlap only at their rims.
const spacing = 0.35

pub fn places(round: Round) -> List<Point> {
  var placed = List.filled_by(round.walkers.size, number => place_if_alone(round, number))

  // A balloon rises over those of the families in front. One that went sideways would hide a wall.
  var order = List.filled_by(placed.size, number => number)
  order.sort_with((a, b) => round.walkers[a].position.y < round.walkers[b].position.y)
  for i, number in order {
    for other in order[..i] { placed[number] = risen_over(placed[number], placed[other]) }
  }

  placed
}

fn risen_over(balloon: Point, other: Point) -> Point {
  across = balloon.x - other.x
  if across.abs() >= spacing { return balloon }
  Point { x: balloon.x, y: max(balloon.y, other.y + (spacing * spacing - across * across).sqrt()) }
}

fn place_if_alone(round: Round, number: Int) -> Point {
  time = round.seconds + F64(number)

  // A trapped family's balloon sinks to the ground.
  height = if round.game.families[number].is_trapped {
    -0.08
  } else {
    0.5 + 0.025 * (2.0 * time).sin()
  }

  round.walkers[number].position.shifted(0.3 + 0.03 * (1.3 * time).sin(), height)
}
