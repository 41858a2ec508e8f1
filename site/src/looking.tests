// Helpers with which page tests read the canvas back.
import test_tabs { BrowserTab, TestColor, css }
import ./draw/layout { Layout }
import ./play/point { Point }
import ./rules/fields { Field }

pub type Easel { tab: BrowserTab, layout: Layout }

pub fn Easel.new(tab: BrowserTab, field: Field) -> Easel {
  frame = tab.bounding_box(css("canvas"))
  Easel {
    tab,
    layout: Layout {
      columns: field.columns,
      rows: field.rows,
      width: frame.width,
      height: frame.height,
    },
  }
}

pub fn Easel.color(self, point: Point) -> TestColor {
  (x, y) = @layout.pixel_of(point)
  @tab.color_at(css("canvas"), x, y)
}

// Sketches a row from left to right, with "-" or "|" for a green wall and "." for none.
pub fn Easel.row(self, row: Int) -> Text {
  var sketch = ""
  for place in 0..2 * @layout.columns - 1 {
    (mark, y) = if place % 2 == 0 { ("-", 1.0) } else { ("|", 0.5) }
    color = @color(Point { x: 0.5 + F64(place) / 2.0, y: F64(row) + y })
    sketch.add(if color.g > color.r + 10 and color.g > color.b + 30 { mark } else { "." })
  }

  sketch
}
