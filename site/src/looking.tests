// Helpers with which page tests read the canvas back.
import test_tabs { BrowserTab, TestColor, becomes_true, css, open_tab, wait }
import ./draw/layout { Layout }
import ./play/point { Point }
import ./rules/fields { Field }

pub type Easel { tab: BrowserTab, layout: Layout }

pub fn Easel.new(tab: BrowserTab, field: Field) -> Easel {
  frame = tab.bounding_box(css("canvas"))
  Easel {
    tab,
    layout: Layout {
      columns: field.columns,
      rows: field.rows,
      width: frame.width,
      height: frame.height,
    },
  }
}

pub fn Easel.color(self, point: Point) -> TestColor {
  (x, y) = @layout.pixel_of(point)
  @tab.color_at(css("canvas"), x, y)
}

fn Easel.is_green(self, point: Point) -> Bool {
  color = @color(point)
  color.g > color.r + 10 and color.g > color.b + 30
}

// Sketches a row from left to right, with "-" or "|" for a green wall and "." for none.
pub fn Easel.row(self, row: Int) -> Text {
  var sketch = ""
  for place in 0..2 * @layout.columns - 1 {
    (mark, y, along) = if place % 2 == 0 { ("-", 1.0, (1.0, 0.0)) } else { ("|", 0.5, (0.0, 1.0)) }
    middle = Point { x: 0.5 + F64(place) / 2.0, y: F64(row) + y }

    // A passing balloon can hide one point of a wall, but not all three.
    is_wall =
      [0.0, -0.2, 0.2].any(step => @is_green(middle.shifted(step * along.0, step * along.1)))
    sketch.add(if is_wall { mark } else { "." })
  }

  sketch
}

// Starts a field, at a low frame rate so that a whole round is quick to play.
pub fn open_field(field: Field) -> BrowserTab {
  tab = open_tab("/")
  tab.set_frame_rate(5)
  tab.click(css(".fields button", showing: field.title))
  tab
}

pub fn purse(tab: BrowserTab) -> Text { tab.texts(css(".purse")).join("") }

pub fn hurry_to_the_end(tab: BrowserTab) {
  tab.key_down("f")
  expect becomes_true(40s, () => tab.is_visible("All fields"))
  tab.key_up("f")
}

// Takes both of the coach's lessons. A perfect round also skips slot 1 of row 5, which leads the
// other two families to the Castillos and their way out.
pub fn play_first_field(is_perfect: Bool) -> BrowserTab {
  tab = open_field(:furrow)
  pauses = [13s, 7s, 22.6s]
  for pause in pauses[..if is_perfect { 3 } else { 2 }] {
    wait(pause)
    tab.press("space")
  }

  hurry_to_the_end(tab)
  tab
}
