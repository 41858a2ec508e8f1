import test_tabs { TestColor, becomes_true, role, wait }
import ../helpers/easel { Easel, hex }
import ../helpers/fit { expect_to_fit }
import ../helpers/known_rounds { harvest_presses }
import ../helpers/player { hurry_to_the_end, open_field, press_at, upright_phone }

with test_tabs

test "when two families stand in one cell, each one's balloon shows its letter" {
  set_time_limit(240s)
  var replay = Round(:harvest, 4)
  for frame in 1..=530 {
    replay.advance(0.2)
    if harvest_presses.has(200ms * frame) { replay.press() }
  }

  expect replay.walkers[1].position == replay.walkers[2].position
  tab = open_field(:harvest, screen: upright_phone)
  press_at(tab, harvest_presses[..12])
  wait(1.2s)
  tab.resize(1800, 1600)
  wait(200ms)
  expect tab.is_visible("Row 12 of 14")
  easel = Easel(tab, :harvest)
  for number, middle in balloons.places(replay) {
    for (x, y) in [(-0.12, 0.0), (0.12, 0.0), (0.0, -0.13), (0.0, 0.13)] {
      expect hex(easel.color(middle.shifted(x, y))) == household(number).color
    }

    across = List.filled_by(17, i => easel.color(middle.shifted(0.01 * F64(i - 8), 0.0)))
    expect across.any(color => min(color.r, min(color.g, color.b)) > 230)
  }
}

// The Abaras and the Holms have the two outermost lanes.
const outermost: List<TestColor> = [
  TestColor { r: 214, g: 51, b: 47, a: 255 },
  TestColor { r: 125, g: 84, b: 32, a: 255 },
]

fn is_leaf(color: TestColor) -> Bool { Int(color.g) > max(Int(color.r) + 10, Int(color.b) + 50) }

test "with eight families, no route in the saved picture touches the corn" {
  set_time_limit(400s)
  tab = open_field(:harvest, screen: upright_phone)
  press_at(tab, harvest_presses)
  hurry_to_the_end(tab)
  for label in ["3 of 3 stars", "Won without a retry"] { expect tab.is_visible(role(:img, label)) }
  expect_to_fit(tab, upright_phone)
  tab.click("Save the maze")
  expect becomes_true(10s, () => tab.downloads().size == 1)

  // A hundredth of a cell is about a pixel.
  easel = Easel.of_poster(tab.downloads()[0].body, :harvest)
  var seen = 0
  for i in 0..1100 * 1400 {
    point = Point { x: F64(i % 1100) / 100.0, y: F64(i / 1100) / 100.0 }
    if not outermost.has(easel.color(point)) { continue }
    seen += 1
    for (x, y) in [(-0.02, 0.0), (0.02, 0.0), (0.0, -0.02), (0.0, 0.02)] {
      expect (point, is_leaf(easel.color(point.shifted(x, y)))) == (point, false)
    }
  }

  expect seen > 10_000
}
