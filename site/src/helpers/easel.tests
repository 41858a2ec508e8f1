// Reads back the canvas, or a picture that the page has saved.
import test_tabs { BrowserTab, TestColor, css }
import ../draw/layout { Layout }
import ../play/households { household }
import ../play/point { Point, middle_of, middle_of_slot }
import ../play/round { Round }
import ../rules/fields { Field }
import ../rules/maze { Slot }
import ./pictures { Picture }

type Surface = canvas(BrowserTab) | poster(Picture)

pub type Easel { surface: Surface, layout: Layout }

pub fn Easel.new(tab: BrowserTab, field: Field) -> Easel {
  frame = tab.bounding_box(css("canvas"))
  Easel {
    surface: :canvas(tab),
    layout: Layout {
      columns: field.columns,
      rows: field.rows,
      width: frame.width,
      height: frame.height,
    },
  }
}

pub fn Easel.of_poster(png: [u8], field: Field) -> Easel {
  Easel {
    surface: :poster(Picture(png)),
    layout: Layout { columns: field.columns, rows: field.rows, width: 1460.0, height: 1760.0 },
  }
}

pub fn Easel.color(self, point: Point) -> TestColor {
  (x, y) = @layout.pixel_of(point)
  match @surface {
    :canvas(tab) => tab.color_at(css("canvas"), x, y)
    // The field is inside the poster's margin, and below its title.
    :poster(picture) => picture.color_at(70.0 + x, 270.0 + y)
  }
}

fn Easel.is_green(self, point: Point) -> Bool {
  color = @color(point)
  color.g > color.r + 10 and color.g > color.b + 30
}

// A passing balloon can hide one point of a wall, but not all three.
fn Easel.mark(self, middle: Point, is_across: Bool) -> Text {
  is_wall = [0.0, -0.2, 0.2].any(step => {
    @is_green(if is_across { middle.shifted(step, 0.0) } else { middle.shifted(0.0, step) })
  })

  if not is_wall { "." } else if is_across { "-" } else { "|" }
}

// Sketches the near, left and right hedges. It looks along their outer sides, which no gate covers.
pub fn Easel.hedges(self) -> List<Text> {
  near =
    List.filled_by(@layout.columns, column => @mark(Point { x: F64(column) + 0.5, y: -0.1 }, true))
  sides = [-0.1, F64(@layout.columns) + 0.1].map(x => {
    List.filled_by(@layout.rows, row => @mark(Point { x, y: F64(row) + 0.5 }, false)).join("")
  })

  [near.join("")] + sides
}

// Sketches a row from left to right, with "-" or "|" for a green wall and "." for none.
pub fn Easel.row(self, row: Int) -> Text {
  var sketch = ""
  for place in 0..2 * @layout.columns - 1 {
    is_across = place % 2 == 0
    middle = Point { x: 0.5 + F64(place) / 2.0, y: F64(row) + if is_across { 1.0 } else { 0.5 } }
    sketch.add(@mark(middle, is_across))
  }

  sketch
}

// The places along a row, from left to right, whose middle has this color.
pub fn Easel.places_colored(self, row: Int, color: Str) -> List<Int> {
  List
    .filled_by(2 * @layout.columns - 1, place => place)
    .filter(place => hex(@color(middle_of_slot(Slot { row, place }))) == color)
}

// A marked wall is red toward both of its ends.
pub fn Easel.marked_places(self, row: Int) -> List<Int> {
  List.filled_by(2 * @layout.columns - 1, place => place).filter(place => {
    middle = middle_of_slot(Slot { row, place })
    [-0.33, 0.33].all(step => {
      end = if place % 2 == 0 { middle.shifted(step, 0.0) } else { middle.shifted(0.0, step) }
      hex(@color(end)) == "#e3001b"
    })
  })
}

// The color at every half cell of the first six rows.
pub fn Easel.glance(self) -> List<TestColor> {
  width = 2 * @layout.columns - 1
  List.filled_by(12 * width, i => @color(Point {
    x: F64(i % width + 1) / 2.0,
    y: F64(i / width + 1) / 2.0,
  }))
}

pub fn hex(color: TestColor) -> Text { "#{color.r.hex(2)}{color.g.hex(2)}{color.b.hex(2)}" }

// Looks at every cell of the first field and its headland, and at every side between two of them.
// A family's color has to be in its lane wherever it walked, and nowhere else.
pub fn Easel.expect_routes(self, round: Round) {
  for number, lane in [-0.1, 0.0, 0.1] {
    var stops = round.game.families[number].route.map(middle_of)
    expect stops.size >= 3

    // A family that got out went on along the track, as far as its blanket.
    if not round.game.families[number].is_trapped {
      stops.push(Point { x: F64(2 * number + 1), y: F64(@layout.rows) + 0.5 })
    }

    for up in 1..=2 * @layout.rows + 1 {
      for across in 1..2 * @layout.columns {
        point = Point { x: F64(across) / 2.0, y: F64(up) / 2.0 }
        is_corner = across % 2 == 0 and up % 2 == 0
        is_hidden = round.walkers.any(walker => walker.position.distance_to(point) < 0.7)
        if is_corner or is_hidden { continue }
        is_drawn = hex(@color(point.shifted(lane, lane))) == household(number).color
        expect (number, point, is_drawn) == (number, point, passes_over(stops, point))
      }
    }
  }
}

fn passes_over(stops: [Point], point: Point) -> Bool {
  for i in 1..stops.size {
    (from, to) = (stops[i - 1], stops[i])
    if from.distance_to(point) + point.distance_to(to) == from.distance_to(to) { return true }
  }

  false
}
