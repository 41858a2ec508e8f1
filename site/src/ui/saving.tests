import test_tabs { becomes_true, wait }
import ../helpers/easel { Easel, hex }
import ../helpers/known_rounds { play_first_field, replay_first_field }
import ../helpers/panel { heading, tally, trapped }
import ../helpers/pictures { Picture }
import ../helpers/player { hurry_to_the_end, open_field }
import ../play/households { household }
import ../play/point { middle_of }
import ../play/round { Round }
import ../rules/sketches { cell, sketch_of }

with test_tabs

test "the finished maze is saved as a picture" {
  set_time_limit(120s)
  tab = open_field(:patch)
  expect heading(tab) == "Pumpkin Patch" and not tab.is_visible("Save the maze")
  hurry_to_the_end(tab)
  expect tally(tab).starts_with("Pumpkin Patch: ")
  tab.click("Save the maze")
  tab.click("All fields")
  expect becomes_true(10s, () => tab.downloads().size == 1)
  file = tab.downloads()[0]
  expect file.name == "pumpkin-patch-maze.png" and file.body[1..4] == "PNG".bytes

  // A PNG's width and height are at these places, and a blank one would be far smaller.
  expect file.body.be32(16) == 1600 and file.body.be32(20) == 2242
  expect file.body.size > 500_000
}

test "the saved picture has every wall of the maze that was played, and everyone's route" {
  set_time_limit(120s)
  is_perfect = each(true, false)
  tab = play_first_field(is_perfect)
  tab.click("Save the maze")
  expect becomes_true(10s, () => tab.downloads().size == 1)
  (png, replay) = (tab.downloads()[0].body, replay_first_field(is_perfect))
  easel = Easel.of_poster(png, :furrow)
  for row in 0..7 { expect easel.row(row) == sketch_of(replay.game, row) }
  easel.expect_routes(replay)

  // The key has a swatch for each family.
  picture = Picture(png)
  swatches = [100.0, 587.0, 1073.0].map(x => hex(picture.color_at(x, 2100.0)))
  expect swatches == ["#d6332f", "#1f6fd0", "#8a45c9"]
}

test "a family's route is drawn through every cell that it stood on, and no other" {
  set_time_limit(120s)
  tab = open_field(:patch)
  hurry_to_the_end(tab)
  var replay = Round(:patch, 3)
  replay.advance(100.0)
  easel = Easel(tab, :patch)
  for (number, lane) in [(0, -0.15), (1, -0.05)] {
    route = replay.game.families[number].route
    expect route.size >= 3
    for place in List.filled_by(28, i => cell(i / 7, i % 7)) {
      if replay.game.families.any(family => family.cell() == place) { continue }
      color = easel.color(middle_of(place).shifted(lane, lane))
      expect (hex(color) == household(number).color) == route.has(place)
    }
  }
}

test "everyone's route is drawn step by step, whether they got out or not" {
  set_time_limit(120s)
  is_perfect = each(true, false)
  replay = replay_first_field(is_perfect)
  expect replay.game.free_count() == if is_perfect { 3 } else { 1 }
  Easel(play_first_field(is_perfect), :furrow).expect_routes(replay)
}

test "a picture that's saved at once shows the same maze as one that's saved later" {
  set_time_limit(120s)
  tab = open_field(:patch)
  tab.key_down("f")
  expect becomes_true(40s, () => trapped(tab).size == 4)
  tab.key_up("f")
  expect becomes_true(10s, () => tab.is_visible("Save the maze"))
  for saved in 1..=2 {
    tab.click("Save the maze")
    expect becomes_true(10s, () => tab.downloads().size == saved)
    wait(4s)
  }

  // This looks at the left half of each cell, since a balloon may be swaying in the right.
  easels = tab.downloads().map(file => Easel.of_poster(file.body, :patch))
  for place in List.filled_by(63, i => cell(i / 7, i % 7)) {
    for step in 0..5 {
      point = middle_of(place).shifted(-0.1 * F64(step), 0.0)
      expect (point, easels[0].color(point)) == (point, easels[1].color(point))
    }
  }
}
