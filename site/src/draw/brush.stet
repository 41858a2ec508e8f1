// Simple shapes. They're all measured in cells, with y going up.
import browser
import math { tau }
import ../play/point { Point }
import ./layout { Layout }

pub type Pen = CanvasRenderingContext2D

pub const cream = "#fff6dc"
pub const gold = "#ffc933"
pub const ink = "#3a2616"
pub const shadow = "rgb(45 30 10 / 0.25)"

// Returns the pen of a new canvas that isn't on the page.
pub fn new_sheet(width: F64, height: F64) -> Pen {
  canvas = document.create_element("canvas")
  canvas.width = width.ceil()
  canvas.height = height.ceil()
  canvas.get_context("2d") else panic("this browser can't draw on a canvas")
}

pub fn measure_in_cells(pen: Pen, layout: Layout) {
  (x, y) = layout.pixel_of(Point { x: 0.0, y: 0.0 })
  pen.set_transform(layout.cell_size(), 0, 0, -layout.cell_size(), x, y)
  pen.line_cap = :round
  pen.line_join = :round
}

// Draws with the origin at a point, and then puts the pen back as it was.
pub fn at(pen: Pen, point: Point, draw: fn()) {
  pen.save()
  pen.translate(point.x, point.y)
  draw()
  pen.restore()
}

pub fn oval(pen: Pen, color: Str, x: F64, y: F64, across: F64, up: F64) {
  pen.fill_style = color
  pen.begin_path()
  pen.ellipse(x, y, across, up, 0, 0, tau)
  pen.fill()
}

pub fn dot(pen: Pen, color: Str, x: F64, y: F64, radius: F64) {
  oval(pen, color, x, y, radius, radius)
}

// x and y are the middle of the box.
pub fn box(pen: Pen, color: Str, x: F64, y: F64, width: F64, height: F64, radius: F64 = 0.03) {
  pen.fill_style = color
  pen.begin_path()
  pen.round_rect(x - width / 2.0, y - height / 2.0, width, height, radius)
  pen.fill()
}

pub fn line(pen: Pen, color: Str, width: F64, from: (F64, F64), to: (F64, F64)) {
  path(pen, color, width, [Point { x: from.0, y: from.1 }, Point { x: to.0, y: to.1 }])
}

pub fn path(pen: Pen, color: Str, width: F64, points: [Point]) {
  pen.stroke_style = color
  pen.line_width = width
  pen.begin_path()
  for point in points { pen.line_to(point.x, point.y) }
  pen.stroke()
}

// Browsers won't set type that's a fraction of a pixel high, so it's set large and scaled down.
pub fn label(pen: Pen, color: Str, text: Str, middle: Point, height: F64, outline: Str? = none) {
  at(pen, middle, () => {
    pen.scale(height / 100.0, -height / 100.0)
    pen.font = "bold 100px system-ui, sans-serif"
    pen.text_align = :center
    if outline is some(edge) {
      pen.stroke_style = edge
      pen.line_width = 22
      pen.stroke_text(text, 0, 36)
    }

    pen.fill_style = color
    pen.fill_text(text, 0, 36)
  })
}
