// Helpers with which page tests read back the canvas, or a picture that the page has saved.
import test_tabs { BrowserTab, TestColor, becomes_true, css, open_tab, wait }
import ./draw/layout { Layout }
import ./pictures { Picture }
import ./play/households { household }
import ./play/point { Point, middle_of, middle_of_slot }
import ./play/round { Round }
import ./rules/fields { Field }
import ./rules/maze { Slot }

type Surface = canvas(BrowserTab) | poster(Picture)

pub type Easel { surface: Surface, layout: Layout }

pub fn Easel.new(tab: BrowserTab, field: Field) -> Easel {
  frame = tab.bounding_box(css("canvas"))
  Easel {
    surface: :canvas(tab),
    layout: Layout {
      columns: field.columns,
      rows: field.rows,
      width: frame.width,
      height: frame.height,
    },
  }
}

pub fn Easel.of_poster(png: [u8], field: Field) -> Easel {
  Easel {
    surface: :poster(Picture(png)),
    layout: Layout { columns: field.columns, rows: field.rows, width: 1460.0, height: 1760.0 },
  }
}

pub fn Easel.color(self, point: Point) -> TestColor {
  (x, y) = @layout.pixel_of(point)
  match @surface {
    :canvas(tab) => tab.color_at(css("canvas"), x, y)
    // The field is inside the poster's margin, and below its title.
    :poster(picture) => picture.color_at(70.0 + x, 270.0 + y)
  }
}

fn Easel.is_green(self, point: Point) -> Bool {
  color = @color(point)
  color.g > color.r + 10 and color.g > color.b + 30
}

// A passing balloon can hide one point of a wall, but not all three.
fn Easel.mark(self, middle: Point, is_across: Bool) -> Text {
  is_wall = [0.0, -0.2, 0.2].any(step => {
    @is_green(if is_across { middle.shifted(step, 0.0) } else { middle.shifted(0.0, step) })
  })

  if not is_wall { "." } else if is_across { "-" } else { "|" }
}

// Sketches the near, left and right hedges. It looks along their outer sides, which no gate covers.
pub fn Easel.hedges(self) -> List<Text> {
  near =
    List.filled_by(@layout.columns, column => @mark(Point { x: F64(column) + 0.5, y: -0.1 }, true))
  sides = [-0.1, F64(@layout.columns) + 0.1].map(x => {
    List.filled_by(@layout.rows, row => @mark(Point { x, y: F64(row) + 0.5 }, false)).join("")
  })

  [near.join("")] + sides
}

// Sketches a row from left to right, with "-" or "|" for a green wall and "." for none.
pub fn Easel.row(self, row: Int) -> Text {
  var sketch = ""
  for place in 0..2 * @layout.columns - 1 {
    is_across = place % 2 == 0
    middle = Point { x: 0.5 + F64(place) / 2.0, y: F64(row) + if is_across { 1.0 } else { 0.5 } }
    sketch.add(@mark(middle, is_across))
  }

  sketch
}

// The places along a row, from left to right, whose middle has this color.
pub fn Easel.places_colored(self, row: Int, color: Str) -> List<Int> {
  List
    .filled_by(2 * @layout.columns - 1, place => place)
    .filter(place => hex(@color(middle_of_slot(Slot { row, place }))) == color)
}

// A marked wall is red toward both of its ends.
pub fn Easel.marked_places(self, row: Int) -> List<Int> {
  List.filled_by(2 * @layout.columns - 1, place => place).filter(place => {
    middle = middle_of_slot(Slot { row, place })
    [-0.33, 0.33].all(step => {
      end = if place % 2 == 0 { middle.shifted(step, 0.0) } else { middle.shifted(0.0, step) }
      hex(@color(end)) == "#e3001b"
    })
  })
}

// The color at every half cell of the first six rows.
pub fn Easel.glance(self) -> List<TestColor> {
  width = 2 * @layout.columns - 1
  List.filled_by(12 * width, i => @color(Point {
    x: F64(i % width + 1) / 2.0,
    y: F64(i / width + 1) / 2.0,
  }))
}

pub fn hex(color: TestColor) -> Text { "#{color.r.hex(2)}{color.g.hex(2)}{color.b.hex(2)}" }

// Looks at every cell of the first field and its headland, and at every side between two of them.
// A family's color has to be in its lane wherever it walked, and nowhere else.
pub fn Easel.expect_routes(self, round: Round) {
  for number, lane in [-0.1, 0.0, 0.1] {
    var stops = round.game.families[number].route.map(middle_of)
    expect stops.size >= 3

    // A family that got out went on along the track, as far as its blanket.
    if not round.game.families[number].is_trapped {
      stops.push(Point { x: F64(2 * number + 1), y: F64(@layout.rows) + 0.5 })
    }

    for up in 1..=2 * @layout.rows + 1 {
      for across in 1..2 * @layout.columns {
        point = Point { x: F64(across) / 2.0, y: F64(up) / 2.0 }
        is_corner = across % 2 == 0 and up % 2 == 0
        is_hidden = round.walkers.any(walker => walker.position.distance_to(point) < 0.7)
        if is_corner or is_hidden { continue }
        is_drawn = hex(@color(point.shifted(lane, lane))) == household(number).color
        expect (number, point, is_drawn) == (number, point, passes_over(stops, point))
      }
    }
  }
}

fn passes_over(stops: [Point], point: Point) -> Bool {
  for i in 1..stops.size {
    (from, to) = (stops[i - 1], stops[i])
    if from.distance_to(point) + point.distance_to(to) == from.distance_to(to) { return true }
  }

  false
}

// Starts a field, at a low frame rate so that a whole round is quick to play.
pub fn open_field(field: Field) -> BrowserTab {
  tab = open_menu()
  tab.click(css(".fields button", showing: field.title))
  tab
}

// A small canvas is quicker to paint, which suits a long round.
pub fn open_on_phone(field: Field) -> BrowserTab {
  tab = open_field(field)
  tab.resize(360, 640)
  tab
}

pub fn open_menu(browser: Str = "tab") -> BrowserTab {
  tab = open_tab("/", browser: browser)
  tab.set_frame_rate(5)
  tab
}

pub fn play_number(tab: BrowserTab, typed: Str) {
  tab.type("Wild Field number", typed)
  tab.click("Play this number")
}

// The times are the round's own, and `from` is what that is now.
pub fn press_at(tab: BrowserTab, times: [Duration], from: Duration = 0s) {
  var now = from
  for time in times {
    wait(time - now)
    tab.press("space")
    now = time
  }
}

pub fn purse(tab: BrowserTab) -> Text { tab.texts(css(".purse")).join("") }

// At 7 seconds in Pumpkin Patch, this is the wall that's about to seal the Abaras in.
pub fn is_last_chance_gold(tab: BrowserTab) -> Bool {
  hex(Easel(tab, :patch).color(Point { x: 2.0, y: 2.5 })) == "#ffc933"
}

// This and the next two functions wait out the second in which a round can't be given up.
pub fn open_pause_menu(tab: BrowserTab) {
  tab.click("Pause")
  wait(1s)
}

pub fn hurry_to_the_end(tab: BrowserTab) {
  tab.key_down("f")
  expect becomes_true(40s, () => tab.is_visible("All fields"))
  tab.key_up("f")
  wait(1s)
}

pub fn go_back_to(tab: BrowserTab, row: Int) {
  tab.press("r")
  for _ in 0..12 { tab.press("left") }
  for _ in 3..row { tab.press("right") }
  wait(1s)
}

pub fn retry_from(tab: BrowserTab, row: Int) {
  go_back_to(tab, row)
  tab.click("Retry from row {row}")
}

// Plays a Wild Field out, and reads the finished maze.
pub fn wild_walls(tab: BrowserTab) -> List<Text> {
  hurry_to_the_end(tab)
  easel = Easel(tab, :wild)
  List.filled_by(12, row => easel.row(row))
}

// Takes both of the coach's lessons. A perfect round also skips slot 1 of row 5, which leads the
// other two families to the Castillos and their way out.
fn pauses_before_presses(is_perfect: Bool) -> List<Duration> {
  if is_perfect { [13s, 7s, 22.6s] } else { [13s, 7s] }
}

// Stops after the last press.
pub fn start_first_field(is_perfect: Bool) -> BrowserTab {
  tab = open_field(:furrow)
  for pause in pauses_before_presses(is_perfect) {
    wait(pause)
    tab.press("space")
  }

  tab
}

pub fn play_first_field(is_perfect: Bool) -> BrowserTab {
  tab = start_first_field(is_perfect)
  hurry_to_the_end(tab)
  tab
}

// The same round without the page. It goes frame by frame, so that the families wander alike.
pub fn replay_first_field(is_perfect: Bool) -> Round {
  var round = Round(:furrow, 11)
  for pause in pauses_before_presses(is_perfect) {
    for _ in 0..pause.ms() / 200 { round.advance(0.2) }
    round.press()
  }

  while not round.is_over() { round.advance(0.2 * 3.5) }
  round
}
