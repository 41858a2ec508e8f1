// The families, with their gates, their blankets and the routes that they've walked.
import browser
import math { pi }
import ../play/households { Household, household }
import ../play/point { Point, middle_of }
import ../play/round { Round }
import ../play/walkers { beyond_gate, picnic_spot }
import ./balloons
import ./brush { Pen, at, box, cream, dot, line, oval, shadow }

// The leaves on either side of a passage leave a little more than this much of it clear.
const clear_width = 0.4

pub fn draw_families(pen: Pen, round: Round) {
  var numbers = List.filled_by(round.walkers.size, number => number)
  numbers.sort_with((a, b) => round.walkers[a].position.y > round.walkers[b].position.y)
  for number in numbers {
    at(pen, round.walkers[number].position, () => family(pen, round, number))
  }
}

fn family(pen: Pen, round: Round, number: Int) {
  (walker, who) = (round.walkers[number], household(number))
  is_lively = walker.is_moving() or walker.whereabouts == :out
  time = round.seconds + F64(number)
  oval(pen, shadow, 0.0, -0.22, 0.3, 0.08)
  for i, (x, y, size) in [(-0.16, -0.19, 1.0), (0.16, -0.19, 0.94), (0.0, -0.27, 0.7)] {
    hop = if is_lively { 0.045 * (8.0 * time + 2.0 * F64(i)).sin().abs() } else { 0.0 }
    at(pen, Point { x, y: y + hop }, () => person(pen, who, size))
  }
}

// The origin is between the feet.
fn person(pen: Pen, who: Household, size: F64) {
  pen.scale(size, size)
  for x in [-0.04, 0.04] { line(pen, brush.ink, 0.05, (x, 0.0), (x, 0.1)) }
  box(pen, who.color, 0.0, 0.18, 0.21, 0.23, radius: 0.08)
  dot(pen, who.hair, 0.0, 0.375, 0.1)
  dot(pen, who.skin, 0.0, 0.345, 0.082)
  for x in [-0.03, 0.03] { dot(pen, "#20140c", x, 0.35, 0.012) }
}

// The strings all come first, so that none crosses a letter.
pub fn draw_balloons(pen: Pen, round: Round) {
  places = balloons.places(round)
  for number, middle in places {
    brush.path(pen, brush.ink, 0.012, [round.walkers[number].position.shifted(0.25, 0.0), middle])
  }

  for number, middle in places { balloon(pen, household(number), middle) }
}

fn balloon(pen: Pen, who: Household, middle: Point) {
  oval(pen, cream, middle.x, middle.y, 0.175, 0.195)
  oval(pen, who.color, middle.x, middle.y, 0.155, 0.175)
  brush.label(pen, "white", who.initial(), middle, 0.22)
}

// A gate swings open as its family comes through, and then stays shut.
pub fn draw_gates(pen: Pen, round: Round) {
  for number, family in round.game.families {
    threshold = beyond_gate(family.gate(), 0.5)
    nearness = 1.0 - 2.0 * round.walkers[number].position.distance_to(threshold)
    at(pen, threshold, () => {
      if family.gate().row > 0 {
        pen.rotate(if family.gate().column == 0 { -pi / 2.0 } else { pi / 2.0 })
      }

      gate(pen, (3.0 * nearness).clamp(0.0, 1.0))
    })
  }
}

fn gate(pen: Pen, openness: F64) {
  at(pen, Point { x: -0.36, y: 0.0 }, () => {
    pen.rotate(-1.5 * openness)
    box(pen, "#5a381c", 0.36, 0.0, 0.72, 0.17)
    box(pen, "#c98f4e", 0.36, 0.0, 0.72, 0.11)
  })

  for x in [-0.36, 0.36] { box(pen, "#5a381c", x, 0.0, 0.17, 0.23) }
}

pub fn draw_blankets(pen: Pen, round: Round) {
  for number in 0..round.walkers.size {
    at(pen, picnic_spot(round.game, number).shifted(0.0, -0.17), () => {
      box(pen, shadow, 0.02, -0.03, 0.94, 0.54)
      box(pen, cream, 0.0, 0.0, 0.92, 0.52)
      pen.global_alpha = 0.45
      for x in [-0.3, -0.1, 0.1, 0.3] {
        box(pen, household(number).color, x, 0.0, 0.1, 0.52, radius: 0.0)
      }

      for y in [-0.1, 0.1] {
        box(pen, household(number).color, 0.0, y, 0.92, 0.1, radius: 0.0)
      }
    })
  }
}

// Each route keeps to its own lane, so that those that share a passage can all be seen.
pub fn draw_routes(pen: Pen, round: Round) {
  count = F64(round.walkers.size)
  spacing = min(0.1, clear_width / count)
  for number in 0..round.walkers.size {
    lane = spacing * (F64(number) - (count - 1.0) / 2.0)
    points = walked(round, number).map(point => point.shifted(lane, lane))
    brush.path(pen, household(number).color, 0.8 * spacing, points)
    dot(pen, household(number).color, points[0].x, points[0].y, 0.17)
    brush.label(pen, "white", household(number).initial(), points[0], 0.22)
  }
}

// The game counts a step as soon as it's begun, so the line ends where the family is seen.
fn walked(round: Round, number: Int) -> List<Point> {
  (family, walker) = (round.game.families[number], round.walkers[number])
  var points: List<Point> = [beyond_gate(family.gate(), 1.15)]
  points.extend(family.route.map(middle_of))
  if walker.whereabouts == :out {
    points.push(Point { x: walker.position.x, y: middle_of(family.cell()).y })
  } else {
    _ = points.pop()
  }

  points.push(walker.position)
  points
}
