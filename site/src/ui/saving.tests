import test_tabs { TestColor, becomes_true }
import ../looking { Easel, hurry_to_the_end, open_field }
import ../play/households { household }
import ../play/point { middle_of }
import ../play/round { Round }
import ../rules/sketches { cell }

with test_tabs

test "the finished maze is saved as a picture" {
  set_time_limit(120s)
  tab = open_field(:patch)
  expect not tab.is_visible("Save the maze")
  hurry_to_the_end(tab)
  tab.click("Save the maze")
  tab.click("All fields")
  expect becomes_true(10s, () => tab.downloads().size == 1)
  file = tab.downloads()[0]
  expect file.name == "pumpkin-patch-maze.png" and file.body[1..4] == "PNG".bytes

  // A PNG's width and height are at these places, and a blank one would be far smaller.
  expect file.body.be32(16) == 1600 and file.body.be32(20) == 2242
  expect file.body.size > 500_000
}

fn hex(color: TestColor) -> Text { "#{color.r.hex(2)}{color.g.hex(2)}{color.b.hex(2)}" }

test "a family's route is drawn through every cell that it stood on, and no other" {
  set_time_limit(120s)
  tab = open_field(:patch)
  hurry_to_the_end(tab)
  var replay = Round(:patch, 3)
  replay.advance(100.0)
  easel = Easel(tab, :patch)
  for (number, lane) in [(0, -0.15), (1, -0.05)] {
    route = replay.game.families[number].route
    expect route.size >= 3
    for place in List.filled_by(28, i => cell(i / 7, i % 7)) {
      if replay.game.families.any(family => family.cell() == place) { continue }
      color = easel.color(middle_of(place).shifted(lane, lane))
      expect (hex(color) == household(number).color) == route.has(place)
    }
  }
}
