// The tractor, and the walls that it means to sow.
import browser
import math { pi }
import ../play/point { Point, middle_of_slot }
import ../play/round { Round }
import ../rules/maze { Slot }
import ./brush { Pen, at, box, cream, dot, gold, ink, line, oval, shadow }

const red = "#cf3b26"
const alarm_red = "#e3001b"

pub fn draw_plan(pen: Pen, round: Round) {
  for index, sowing in round.game.plan {
    slot = round.slot_in_plan(index)
    is_target = round.gold_wall() == slot
    match sowing {
      :corn => along(pen, slot, () => seed_strip(pen, is_target))
      :opening => along(pen, slot, () => opening(pen))
      :gap => {}
    }
  }
}

pub fn draw_openings(pen: Pen, round: Round) {
  for turn, sowing in round.game.maze.sown {
    if sowing == :opening {
      along(pen, round.game.maze.slot_of(turn), () => opening(pen))
    }
  }
}

// A wall that trapped somebody is red, and has a cross so that it isn't told by color alone.
pub fn draw_culprits(pen: Pen, culprits: [Slot]) {
  for slot in culprits {
    along(pen, slot, () => {
      for (color, rim) in [("white", 0.06), (alarm_red, 0.0)] {
        line(pen, color, 0.22 + 2.0 * rim, (-0.42, 0.0), (0.42, 0.0))
        dot(pen, color, 0.0, 0.0, 0.24 + rim)
      }

      for y in [-0.1, 0.1] { line(pen, "white", 0.07, (-0.1, -y), (0.1, y)) }
    })
  }
}

// Draws with the x axis running along a slot.
fn along(pen: Pen, slot: Slot, draw: fn()) {
  at(pen, middle_of_slot(slot), () => {
    if not slot.is_far_side() { pen.rotate(pi / 2.0) }
    draw()
  })
}

fn seed_strip(pen: Pen, is_target: Bool) {
  if is_target {
    line(pen, "rgb(255 246 220 / 0.6)", 0.4, (-0.42, 0.0), (0.42, 0.0))
  }

  line(pen, ink, if is_target { 0.27 } else { 0.19 }, (-0.44, 0.0), (0.44, 0.0))
  line(
    pen,
    if is_target { gold } else { "#b5dd7c" },
    if is_target { 0.21 } else { 0.14 },
    (-0.44, 0.0),
    (0.44, 0.0),
  )
  for x in [-0.36, -0.12, 0.12, 0.36] { oval(pen, "#3f7a2a", x, 0.0, 0.045, 0.03) }
}

// Two gold stakes mark where a wall was left out.
fn opening(pen: Pen) {
  for x in [-0.28, 0.28] {
    dot(pen, "#9a6a10", x, 0.0, 0.075)
    dot(pen, gold, x, 0.0, 0.055)
  }
}

pub fn draw_tractor(pen: Pen, round: Round) {
  pose = round.tractor.pose(round.game.maze)
  at(pen, pose.position, () => {
    if round.tractor.leg == :passing { seed_chute(pen) }
    at(pen, Point { x: 0.0, y: 0.0 }, () => {
      pen.rotate(pose.heading)
      body(pen, round.seconds)
    })

    exhaust(pen, 0.25 * pose.heading.cos(), round.seconds)
  })
}

fn seed_chute(pen: Pen) {
  line(pen, "#d9d4c7", 0.07, (0.0, 0.0), (0.0, -0.48))
  box(pen, gold, 0.0, -0.48, 0.18, 0.1)
}

// The tractor is seen from above, facing along the x axis.
fn body(pen: Pen, seconds: F64) {
  box(pen, shadow, 0.0, 0.0, 1.2, 0.66, radius: 0.2)
  for side in [-1.0, 1.0] {
    wheel(pen, Point { x: -0.24, y: side * 0.29 }, 0.46, 0.17, seconds)
    wheel(pen, Point { x: 0.36, y: side * 0.21 }, 0.26, 0.11, seconds)
  }

  box(pen, "#8d8577", -0.57, 0.0, 0.24, 0.46, radius: 0.05)
  box(pen, gold, -0.57, 0.0, 0.16, 0.38, radius: 0.04)
  box(pen, red, 0.2, 0.0, 0.68, 0.29, radius: 0.08)
  box(pen, "#ea6247", 0.24, 0.0, 0.5, 0.09)
  box(pen, cream, 0.53, 0.0, 0.04, 0.2, radius: 0.02)
  box(pen, red, -0.23, 0.0, 0.44, 0.46, radius: 0.09)
  dot(pen, "#e8c873", -0.21, 0.0, 0.16)
  dot(pen, "#8a3b1e", -0.21, 0.0, 0.1)
  dot(pen, "#f6e09b", -0.21, 0.0, 0.08)
}

fn wheel(pen: Pen, hub: Point, length: F64, width: F64, seconds: F64) {
  box(pen, "#1f1a17", hub.x, hub.y, length, width, radius: 0.05)
  for tread in 0..4 {
    x = hub.x + 0.85 * length * (fraction(F64(tread) / 4.0 + seconds) - 0.5)
    line(pen, "#57504a", 0.025, (x, hub.y - 0.35 * width), (x, hub.y + 0.35 * width))
  }
}

fn exhaust(pen: Pen, x: F64, seconds: F64) {
  for puff in 0..3 {
    age = fraction(F64(puff) / 3.0 + 0.8 * seconds)
    dot(
      pen,
      "rgb(245 238 225 / {0.5 * (1.0 - age)})",
      x * (1.0 - 2.0 * age),
      0.08 + 0.6 * age,
      0.04 + 0.11 * age,
    )
  }
}

fn fraction(number: F64) -> F64 { number - number.floor() }
