// The panel sometimes changes by itself, while a press that was meant for a wall is on its way.
// That press could land on any of the new buttons.
import test_tabs { BrowserTab, becomes_true, css, wait }
import ../looking { open_field, purse, start_first_field }

with test_tabs

// Unlike `click`, this doesn't wait for the button to be ready.
fn hit_button(tab: BrowserTab, number: Int) {
  tab.point_at(css(".controls button:nth-of-type({number})"), 20.0, 20.0)
  tab.pointer_down()
  tab.pointer_up()
}

test "for a moment after a round ends, no button gives up its maze" {
  set_time_limit(120s)
  tab = if each(true, false) { start_first_field(is_perfect: true) } else { open_field(:patch) }
  tab.key_down("f")
  expect becomes_true(40s, () => tab.is_visible("Save the maze"))
  tally = tab.texts(css(".tally"))
  wait(600ms)
  for number in 1..=tab.count(css(".controls button")) {
    hit_button(tab, number)
    expect tab.texts(css(".tally")) == tally
  }

  // The last button is All fields, which now has the focus.
  wait(400ms)
  tab.press("space")
  expect tab.is_visible("Ahead of the Corn")
}

test "for a moment after the page pauses itself, no button gives up the round" {
  tab = open_field(:patch)
  wait(5.4s)
  tab.press("space")
  tab.hide()
  tab.show()
  wait(600ms)
  for number in reverse 1..=tab.count(css(".controls button")) {
    hit_button(tab, number)
    expect purse(tab) == "1 token"
  }

  // The first button is Resume, which works at once.
  expect tab.is_visible("Pause")
}
