import test_tabs { BrowserTab, becomes_true, css, open_tab, wait }
import ../looking { Easel, hurry_to_the_end, open_field, open_on_phone, press_at, purse }

with test_tabs

const nobody = "Nobody was trapped in this row."

// The row, the tokens and the line.
fn readings(tab: BrowserTab) -> List<Text> { tab.texts(css(".progress, .purse, .remark")) }

// The last wall of row 4 has trapped the Abaras and Brennans, and the tractor is on row 5.
fn slip_in_row_4() -> BrowserTab {
  tab = open_field(:patch)
  press_at(tab, [7s])
  wait(18s)
  tab
}

test "looking back shows the start of each row, and the wall that trapped someone" {
  set_time_limit(240s)
  tab = slip_in_row_4()
  easel = Easel(tab, :patch)
  (panel, field) = (readings(tab), easel.glance())
  expect easel.places_colored(4, "#ffc933").size == 1
  tab.press("r")
  wait(200ms)
  expect readings(tab)
    == ["Row 4 of 9", "3 tokens", "The Abaras and Brennans were trapped in this row."]
  expect tab.texts(css(".roster small"))[..2] == ["In danger", "In danger"]
  expect easel.marked_places(3) == [0] and easel.places_colored(3, "#ffc933").is_empty()
  expect easel.row(4) == "............."

  tab.click("Earlier")
  wait(200ms)
  expect readings(tab) == ["Row 3 of 9", "2 tokens", nobody]
  expect easel.marked_places(2).is_empty() and easel.marked_places(3).is_empty()
  expect tab.is_disabled("Earlier") and tab.is_enabled("Later")

  for _ in 0..2 { tab.click("Later") }
  expect readings(tab) == ["Row 5 of 9", "3 tokens", nobody]
  expect tab.texts(css(".roster small"))[..2] == ["Trapped", "Trapped"]
  expect tab.is_enabled("Earlier") and tab.is_disabled("Later")

  wait(10s)
  expect easel.places_colored(4, "#ffc933").is_empty() and easel.glance() != field
  tab.press("escape")
  wait(200ms)
  expect tab.is_focused("Resume") and readings(tab) == panel and easel.glance() == field
}

test "the arrows stop at each end, even if that disables the button that has the focus" {
  set_time_limit(120s)
  tab = open_on_phone(:patch)
  press_at(tab, [7s])
  wait(6s)
  tab.press("p")
  tab.click("Go back")
  tab.click("Later")
  for (key, row) in [("right", 4), ("left", 3), ("left", 3), ("right", 4)] {
    tab.press(key)
    expect tab.is_visible("Row {row} of 9")
  }

  tab.click("Cancel")
  expect tab.is_visible("Resume")
}

test "while a player looks back, the round's own controls do nothing" {
  set_time_limit(120s)
  tab = open_on_phone(:patch)
  wait(7s)
  tab.key_down("f")
  tab.tap("Go back")
  tab.tap(css("canvas"))
  for key in ["space", "p", "r"] { tab.press(key) }
  tab.hide()
  tab.show()
  wait(2s)
  expect readings(tab) == ["Row 3 of 9", "2 tokens", nobody]
  tab.tap("Cancel")
  tab.tap("Resume")
  expect readings(tab) == ["Row 3 of 9", "2 tokens", "This row would seal in the Abaras!"]
}

test "going back lets go of the hurry, and isn't offered on the first screen" {
  tab = open_tab("/")
  tab.press("r")
  expect not tab.is_visible("Go back") and not tab.is_visible("Cancel")
  tab.click("Play First Furrow")
  tab.finger_down("Hold to hurry", 20.0, 20.0)
  for key in ["r", "escape", "p"] { tab.press(key) }
  expect tab.attribute("Hold to hurry", "aria-pressed") == "false"
}

test "from the results, a player can look back over every row, and then save the maze" {
  set_time_limit(240s)
  tab = open_on_phone(:harvest)
  hurry_to_the_end(tab)
  tab.click("Go back")
  wait(200ms)
  expect readings(tab)
    == ["Row 3 of 14", "2 tokens", "The Castillos and Dumonts were trapped in this row."]
  expect Easel(tab, :harvest).marked_places(2) == [17, 20]
  for _ in 3..14 { tab.click("Later") }
  expect tab.is_visible("Row 14 of 14") and tab.is_disabled("Later")
  tab.click("Cancel")
  expect tab.is_visible("Last Harvest: 0 of 8 families out, 0 openings, 0 reunions")
  tab.click("Save the maze")
  expect becomes_true(10s, () => tab.downloads().size == 1)
}
