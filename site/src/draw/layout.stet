// Fits a whole field, with its gates and its picnic, in the middle of a canvas.
import ../play/point { Point }

// The room to leave around the field, in cells.
const side_margin = 1.45
const near_margin = 1.4
const far_margin = 2.6

// The width and the height are in pixels.
pub data Layout { columns: Int, rows: Int, width: F64, height: F64 }

pub fn Layout.cell_size(self) -> F64 {
  min(
    @width / (F64(@columns) + 2.0 * side_margin),
    @height / (F64(@rows) + near_margin + far_margin),
  )
}

pub fn Layout.pixel_of(self, point: Point) -> (F64, F64) {
  middle = @middle()
  (
    @width / 2.0 + (point.x - middle.x) * @cell_size(),
    @height / 2.0 - (point.y - middle.y) * @cell_size(),
  )
}

// The bottom left and top right corners of the canvas, as points of the field.
pub fn Layout.corners(self) -> (Point, Point) {
  (across, up) = (@width / @cell_size() / 2.0, @height / @cell_size() / 2.0)
  (@middle().shifted(-across, -up), @middle().shifted(across, up))
}

fn Layout.middle(self) -> Point {
  Point { x: F64(@columns) / 2.0, y: (F64(@rows) + far_margin - near_margin) / 2.0 }
}

expect Layout { columns: 6, rows: 6, width: 1000.0, height: 500.0 }.cell_size() == 50.0

expect Layout { columns: 6, rows: 6, width: 1000.0, height: 500.0 }.pixel_of(Point {
  x: 0.0,
  y: 0.0,
}) == (350.0, 430.0)
