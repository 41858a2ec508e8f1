import test_tabs { becomes_true, css, wait }
import ../helpers/panel { heading, honors, shows_rosette, tally }
import ../helpers/player { hurry_to_the_end, open_field, press_at }

with test_tabs

test "a round that loses everyone still ends, and can be tried again" {
  tab = open_field(:patch)
  hurry_to_the_end(tab)
  expect tab.is_visible("Lost in the corn") and tab.count(css(".earned")) == 0
  expect tab.is_visible("Pumpkin Patch: 0 of 4 families out, 0 openings, 0 reunions")
  tab.click("Try again")
  wait(6s)
  expect tab.is_visible("Row 3 of 9")
}

test "a Space that's still held when the round ends doesn't skip the results" {
  tab = open_field(:patch)
  tab.key_down("space")
  hurry_to_the_end(tab)
  tab.key_repeat("space")
  tab.key_up("space")
  expect tab.is_visible("Save the maze")
}

test "a press that comes just after the round ends doesn't throw the maze away" {
  tab = open_field(:patch)
  tab.key_down("f")
  expect becomes_true(40s, () => tab.is_visible("Save the maze"))
  tab.press("space")
  expect tab.is_visible("Save the maze")
}

test "two stars lead on to the next field" {
  set_time_limit(120s)
  tab = open_field(:furrow)
  press_at(tab, [13s, 20s, 40s])
  hurry_to_the_end(tab)
  expect heading(tab) == "Everyone got out!"
  expect tally(tab) == "First Furrow: 3 of 3 families out, 3 openings, 1 reunion"
  expect tab.count(css(".earned")) == 2 and not shows_rosette(tab)
  expect tab.texts(css(".controls button"))
    == ["Save the maze", "Next: Pumpkin Patch", "Play again", "All fields"]
  tab.click("All fields")
  expect honors(tab) == "2 0 0 0 0 0 0" and tab.texts(css("button"))[0] == "Play Pumpkin Patch"
}
