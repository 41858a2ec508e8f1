import test_tabs { BrowserTab, becomes_true, css, open_tab, wait }
import ../helpers/easel { Easel }
import ../helpers/panel { progress, purse, readings, standings, tally }
import ../helpers/player {
  go_back_to, hurry_to_the_end, open_field, press_at, retry_from, upright_phone, wild_walls,
}

with test_tabs

const nobody = "Nobody was trapped in this row."

// The last wall of row 4 has trapped the Abaras and Brennans, and the tractor is on row 5.
fn slip_in_row_4() -> BrowserTab {
  tab = open_field(:patch)
  press_at(tab, [7s])
  wait(18s)
  tab
}

test "looking back shows the start of each row, and the wall that trapped someone" {
  set_time_limit(240s)
  tab = slip_in_row_4()
  easel = Easel(tab, :patch)
  (panel, field) = (readings(tab), easel.glance())
  expect easel.places_colored(4, "#ffc933").size == 1
  tab.press("r")
  wait(200ms)
  expect readings(tab)
    == ["Row 4 of 9", "3 tokens", "The Abaras and Brennans were trapped in this row."]
  expect standings(tab)[..2] == ["In danger", "In danger"]
  expect easel.marked_places(3) == [0] and easel.places_colored(3, "#ffc933").is_empty()
  expect easel.row(4) == "............."

  tab.click("Earlier")
  wait(200ms)
  expect readings(tab) == ["Row 3 of 9", "2 tokens", nobody]
  expect easel.marked_places(2).is_empty() and easel.marked_places(3).is_empty()
  expect tab.is_disabled("Earlier") and tab.is_enabled("Later")

  for _ in 0..2 { tab.click("Later") }
  expect readings(tab) == ["Row 5 of 9", "3 tokens", nobody]
  expect standings(tab)[..2] == ["Trapped", "Trapped"]
  expect tab.is_enabled("Earlier") and tab.is_disabled("Later")

  wait(10s)
  expect easel.places_colored(4, "#ffc933").is_empty() and easel.glance() != field
  tab.press("escape")
  wait(200ms)
  expect tab.is_focused("Resume") and readings(tab) == panel and easel.glance() == field
}

test "the arrows stop at each end, even if that disables the button that has the focus" {
  set_time_limit(120s)
  tab = open_field(:patch, screen: upright_phone)
  press_at(tab, [7s])
  wait(6s)
  tab.press("p")
  tab.click("Go back")
  tab.click("Later")
  for (key, row) in [("right", 4), ("left", 3), ("left", 3), ("right", 4)] {
    tab.press(key)
    expect tab.is_visible("Row {row} of 9")
  }

  tab.click("Cancel")
  expect tab.is_visible("Resume")
}

test "while a player looks back, the round's own controls do nothing" {
  set_time_limit(120s)
  tab = open_field(:patch, screen: upright_phone)
  wait(7s)
  tab.key_down("f")
  tab.tap("Go back")
  tab.tap(css("canvas"))
  for key in ["space", "p", "r"] { tab.press(key) }
  tab.hide()
  tab.show()
  wait(2s)
  expect readings(tab) == ["Row 3 of 9", "2 tokens", nobody]
  tab.tap("Cancel")
  tab.tap("Resume")
  expect readings(tab) == ["Row 3 of 9", "2 tokens", "This row would seal in the Abaras!"]
}

test "going back lets go of the hurry, and isn't offered on the first screen" {
  tab = open_tab("/")
  tab.press("r")
  expect not tab.is_visible("Go back") and not tab.is_visible("Cancel")
  tab.click("Play First Furrow")
  tab.finger_down("Hold to hurry", 20.0, 20.0)
  for key in ["r", "escape", "p"] { tab.press(key) }
  expect tab.attribute("Hold to hurry", "aria-pressed") == "false"
}

test "from the results, a player can look back over every row, and then save the maze" {
  set_time_limit(240s)
  tab = open_field(:harvest, screen: upright_phone)
  hurry_to_the_end(tab)
  tab.click("Go back")
  wait(200ms)
  expect readings(tab)
    == ["Row 3 of 14", "2 tokens", "The Castillos and Dumonts were trapped in this row."]
  expect Easel(tab, :harvest).marked_places(2) == [17, 20]
  for _ in 3..14 { tab.click("Later") }
  expect tab.is_visible("Row 14 of 14") and tab.is_disabled("Later")
  tab.click("Cancel")
  expect tab.is_visible("Last Harvest: 0 of 8 families out, 0 openings, 0 reunions")
  tab.click("Save the maze")
  expect becomes_true(10s, () => tab.downloads().size == 1)
}

test "Retry has the focus, waits a second, and gives back an opening that wasn't yet sown" {
  set_time_limit(120s)
  tab = open_field(:patch)
  easel = Easel(tab, :patch)
  press_at(tab, [7s])
  wait(7s)
  plan = easel.row(3)
  press_at(tab, [15.7s], from: 14s)
  wait(200ms)
  expect purse(tab) == "2 tokens" and easel.row(3) != plan
  tab.press("r")
  expect readings(tab) == ["Row 4 of 9", "3 tokens", nobody] and tab.is_focused("Retry from row 4")
  for pause in [500ms, 450ms] {
    wait(pause)
    tab.press("space")
  }

  wait(1.05s)
  tab.tap(css("canvas"))
  expect tab.is_visible("Cancel") and purse(tab) == "3 tokens" and easel.row(3) == plan
  tab.press_in("Retry from row 4", "space")
  expect tab.is_visible("Pause") and not tab.is_visible("Wait until a wall turns gold.")
  wait(2s)
  expect purse(tab) == "3 tokens" and easel.row(3) == plan
}

// Row 4 starts at 12.28 seconds, and its last wall is sown 9.88 later.
test "a retry goes on at once, and can't go back to what was given up" {
  set_time_limit(240s)
  tab = slip_in_row_4()
  retry_from(tab, 4)
  wait(9.8s)
  expect standings(tab)[..2] == ["In danger", "In danger"]
  wait(200ms)
  expect standings(tab)[..2] == ["Trapped", "Trapped"]

  retry_from(tab, 4)
  go_back_to(tab, 5)
  expect readings(tab) == ["Row 4 of 9", "3 tokens", nobody] and tab.is_disabled("Later")
  expect Easel(tab, :patch).marked_places(3).is_empty() and tab.is_enabled("Earlier")
}

test "the tally counts retries, until the field starts from its beginning" {
  set_time_limit(240s)
  tab = open_field(:harvest, screen: upright_phone)
  lost = "Last Harvest: 0 of 8 families out, 0 openings, 0 reunions"
  hurry_to_the_end(tab)
  for (row, ending) in [(5, ", 1 retry"), (4, ", 2 retries"), (3, ""), (14, ", 1 retry")] {
    retry_from(tab, row)
    hurry_to_the_end(tab)
    expect tally(tab) == lost + ending
  }

  tab.click("Try again")
  hurry_to_the_end(tab)
  expect tally(tab) == lost
}

test "after a retry the coach gives a later lesson again, and waits through a look back" {
  set_time_limit(120s)
  lesson = "The gold wall keeps two groups apart. Skip it, and their reunion earns 2 tokens."
  tab = open_field(:furrow, screen: upright_phone)
  press_at(tab, [13s, 20s])
  expect becomes_true(20s, () => tab.is_visible("Row 5 of 7"))
  tab.press("r")
  expect readings(tab) == ["Row 4 of 7", "1 token", nobody]
  wait(1s)
  tab.press("enter")
  wait(12s)
  expect readings(tab) == ["Row 4 of 7", "1 token", lesson]

  go_back_to(tab, 3)
  expect tab.is_visible("Row 3 of 7")
  tab.click("Later")
  expect readings(tab) == ["Row 4 of 7", "1 token", nobody] and tab.is_disabled("Later")
  tab.click("Cancel")
  tab.click("Resume")
  wait(4s)
  expect readings(tab) == ["Row 4 of 7", "1 token", lesson]
}

test "the Wild Field has the same walls after a retry" {
  set_time_limit(240s)
  tab = open_field(:wild)
  first = wild_walls(tab)
  retry_from(tab, 4)
  expect wild_walls(tab) == first and tally(tab).ends_with(", 1 retry")
}

test "moving to another row doesn't make Retry wait again" {
  tab = open_field(:patch, screen: upright_phone, at: 13s)
  go_back_to(tab, 3)
  for key in ["right", "enter"] { tab.press(key) }
  expect tab.is_visible("Pause") and progress(tab) == "Row 4 of 9"
}
