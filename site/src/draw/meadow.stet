// The ground and the scenery, which never change during a round.
import browser
import math { tau }
import random { Rng }
import ../play/point { Point }
import ./brush { Pen, at, box, dot, line, oval, shadow }
import ./layout { Layout }

pub fn draw(pen: Pen, layout: Layout) {
  var rng = random.new(layout.columns * layout.rows)
  pen.fill_style = "#a7b559"
  pen.fill_rect(0, 0, layout.width, layout.height)
  brush.measure_in_cells(pen, layout)
  for spot in scatter(layout, 1.7, edit rng) {
    tint = if rng.chance(0.5) { "rgb(226 208 104 / 0.14)" } else { "rgb(104 146 66 / 0.1)" }
    oval(pen, tint, spot.x, spot.y, 0.9 + rng.float(), 0.5 + 0.4 * rng.float())
  }

  for spot in scatter(layout, 0.7, edit rng) { at(pen, spot, () => tuft(pen, rng.chance(0.12))) }
  soil(pen, F64(layout.columns), F64(layout.rows), edit rng)
  for spot in scatter(layout, 1.45, edit rng) {
    if is_clear_of_play(layout, spot) { at(pen, spot, () => ornament(pen, edit rng)) }
  }
}

// Returns a jittered grid that covers the canvas, from back to front.
fn scatter(layout: Layout, spacing: F64, edit rng: Rng) -> List<Point> {
  (low, high) = layout.corners()
  var spots = List<Point>(), y = high.y
  while y > low.y - spacing {
    var x = low.x - spacing * rng.float()
    while x < high.x {
      spots.push(Point { x, y }.shifted(0.7 * spacing * rng.float(), 0.6 * spacing * rng.float()))
      x += spacing
    }

    y -= spacing
  }

  spots
}

fn is_clear_of_play(layout: Layout, spot: Point) -> Bool {
  is_on_track = -1.2 < spot.y - F64(layout.rows) < 1.2
  not is_on_track
    and not (-2.1 < spot.x < F64(layout.columns) + 2.1 and -2.7 < spot.y < F64(layout.rows) + 2.7)
}

fn soil(pen: Pen, width: F64, length: F64, edit rng: Rng) {
  box(pen, "#cdb877", width / 2.0, length + 0.55, 1000.0, 1.0)
  for rut in [0.42, 0.92] { box(pen, "#bda565", width / 2.0, length + rut, 1000.0, 0.07) }
  box(pen, "#6b462d", width / 2.0, length / 2.0, width + 0.5, length + 0.4, radius: 0.25)
  var y = 0.125
  while y < length {
    line(pen, "#5f3d27", 0.08, (-0.08, y), (width + 0.08, y))
    for _ in 0..7 {
      oval(pen, "#7e573a", width * rng.float(), y + 0.12, 0.035, 0.02)
    }

    y += 0.25
  }
}

fn tuft(pen: Pen, has_flower: Bool) {
  for lean in [-0.06, 0.0, 0.06] { line(pen, "#8ba047", 0.022, (lean / 2.0, 0.0), (lean, 0.1)) }
  if has_flower { dot(pen, brush.cream, 0.0, 0.13, 0.035) }
}

fn ornament(pen: Pen, edit rng: Rng) {
  size = 0.8 + 0.4 * rng.float()
  pen.scale(size, size)
  match rng.below(11) {
    0 => tree(pen, "#b9482a", "#d66535")
    1 => tree(pen, "#d08a26", "#e9ae3c")
    2 => tree(pen, "#5f8437", "#7b9e44")
    3 | 4 => pumpkin(pen)
    5 => hay_bale(pen)
    else => {}
  }
}

fn tree(pen: Pen, dark: Str, light: Str) {
  oval(pen, shadow, 0.1, 0.0, 0.5, 0.14)
  box(pen, "#6b462d", 0.0, 0.25, 0.14, 0.55)
  for i in 0..7 {
    angle = F64(i) * tau / 7.0
    dot(pen, dark, 0.33 * angle.cos(), 0.85 + 0.27 * angle.sin(), 0.28)
  }

  for (x, y) in [(-0.2, 0.9), (0.1, 0.85), (0.0, 1.08)] { dot(pen, light, x, y, 0.24) }
}

fn pumpkin(pen: Pen) {
  oval(pen, shadow, 0.04, 0.0, 0.24, 0.07)
  line(pen, "#4c6b2a", 0.05, (0.0, 0.26), (0.04, 0.35))
  oval(pen, "#d9701e", 0.0, 0.14, 0.22, 0.16)
  oval(pen, "#ec8a2b", 0.0, 0.14, 0.14, 0.16)
  oval(pen, "#f59f3f", 0.0, 0.14, 0.05, 0.16)
}

fn hay_bale(pen: Pen) {
  oval(pen, shadow, 0.05, 0.0, 0.38, 0.08)
  box(pen, "#d6ac4b", 0.0, 0.17, 0.62, 0.34, radius: 0.06)
  box(pen, "#ecca6a", 0.0, 0.3, 0.62, 0.14, radius: 0.06)
  for x in [-0.15, 0.15] { line(pen, "#a67c2e", 0.025, (x, 0.01), (x, 0.36)) }
}
