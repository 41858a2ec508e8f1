import test_tabs { BrowserTab, becomes_true, css, wait }
import ../helpers/easel { Easel }
import ../helpers/known_rounds { is_last_chance_gold, last_chance, start_first_field }
import ../helpers/panel { purse, tally, trapped }
import ../helpers/player { open_field, open_pause_menu }

with test_tabs

// Unlike `click`, this doesn't wait for the button to be ready.
fn hit_button(tab: BrowserTab, number: Int) {
  tab.point_at(css(".controls button:nth-of-type({number})"), 20.0, 20.0)
  tab.pointer_down()
  tab.pointer_up()
}

// The panel sometimes changes by itself, while a press that was meant for a wall is on its way.
// That press could land on any of the new buttons.
test "for a moment after a round ends, no button gives up its maze" {
  set_time_limit(120s)
  tab = if each(true, false) { start_first_field(is_perfect: true) } else { open_field(:patch) }
  tab.key_down("f")
  expect becomes_true(40s, () => tab.is_visible("Save the maze"))
  result = tally(tab)
  wait(600ms)
  for number in 1..=tab.count(css(".controls button")) {
    hit_button(tab, number)
    expect tally(tab) == result
  }

  // The last button is All fields, which now has the focus.
  wait(400ms)
  tab.press("space")
  expect tab.is_visible("Ahead of the Corn")
}

test "for a moment after the page pauses itself, no button gives up the round" {
  tab = open_field(:patch)
  wait(5.4s)
  tab.press("space")
  tab.hide()
  tab.show()
  wait(600ms)
  for number in reverse 1..=tab.count(css(".controls button")) {
    hit_button(tab, number)
    expect purse(tab) == "1 token"
  }

  // The first button is Resume, which works at once.
  expect tab.is_visible("Pause")
}

test "a tap on the field resumes, and leaves time to skip the wall that was gold" {
  set_time_limit(120s)
  tab = open_field(:patch, at: last_chance)
  tab.click("Pause")
  wait(10s)
  expect is_last_chance_gold(tab)
  tab.tap(css("canvas"))
  expect tab.is_visible("Pause") and purse(tab) == "2 tokens"
  wait(800ms)
  expect is_last_chance_gold(tab)
  tab.tap(css("canvas"))
  expect purse(tab) == "1 token"
  wait(1s)
  expect tab.is_visible("The Abaras and Brennans are reunited. You earn 2 tokens!")
  expect purse(tab) == "3 tokens"
}

test "a player who comes back to the tab has a second, even if they hurry" {
  set_time_limit(120s)
  tab = open_field(:patch, at: last_chance)
  tab.hide()
  wait(3s)
  tab.show()
  tab.click("Resume")
  tab.key_down("f")
  wait(800ms)
  expect trapped(tab).is_empty()
  wait(600ms)
  expect trapped(tab) == ["The Abaras"]
}

test "Space resumes when no button has the focus, and spends nothing while it's held" {
  set_time_limit(120s)
  tab = open_field(:patch, at: last_chance)
  tab.click("Pause")
  tab.click(css("h1"))
  expect not tab.is_focused("Resume")
  tab.key_down("space")
  expect tab.is_visible("Pause") and purse(tab) == "2 tokens"
  for _ in 0..8 {
    wait(200ms)
    tab.key_repeat("space")
  }

  tab.key_up("space")
  expect tab.is_visible("Pause") and purse(tab) == "2 tokens"
}

test "in a pause, Space works the button or the switch that has the focus, and nothing else" {
  set_time_limit(120s)
  tab = open_field(:patch)
  open_pause_menu(tab)
  tab.press_in("Sound", "space")
  tab.press_in("Slow tractor", "space")
  expect not tab.is_checked("Sound") and tab.is_checked("Slow tractor") and tab.is_visible("Resume")

  // P resumes wherever the focus is.
  tab.press("p")
  open_pause_menu(tab)
  tab.press_in("All fields", "space")
  expect tab.is_visible("Ahead of the Corn")
}

type WayBack = click_resume | space_on_resume | enter_on_resume | p_key | space_key | tap | click

fn come_back(tab: BrowserTab, way: WayBack) {
  match way {
    :click_resume => tab.click("Resume")
    :space_on_resume => tab.press_in("Resume", "space")
    :enter_on_resume => tab.press_in("Resume", "enter")
    :p_key => tab.press("p")
    :space_key => {
      tab.click(css(".purse"))
      tab.press("space")
    }
    :tap => tab.tap(css("canvas"))
    :click => tab.click(css("canvas"))
  }
}

type WayOut = click_pause | p_key | leave_tab

fn step_out(tab: BrowserTab, way: WayOut) {
  match way {
    :click_pause => tab.click("Pause")
    :p_key => tab.press("p")
    :leave_tab => {
      tab.hide()
      tab.show()
    }
  }

  expect tab.is_visible("Resume")
}

// The column has the time that the tractor takes to get from the last chance to the trapping.
table Gear | time_left: Duration {
  usual    | 240ms
  hurried  | 69ms
  slow     | 400ms
}

test "however a player pauses and resumes, the tractor stands for a second and then drives on" {
  set_time_limit(120s)
  gear = each(Gear.all)
  tab = open_field(:patch, at: last_chance)
  for i, way in WayBack.all {
    step_out(tab, WayOut.all[(i + Int(gear)) % 3])
    if tab.is_checked("Slow tractor") != (gear == :slow) { tab.click("Slow tractor") }

    // Each resume comes at another point between two frames, and every other second is cut short.
    wait(130ms)
    come_back(tab, way)
    if gear == :hurried { tab.key_down("f") }
    wait(if i % 2 == 0 { 1s } else { 600ms })
    expect (way, tab.is_visible("Pause"), purse(tab)) == (way, true, "2 tokens")
    expect (way, is_last_chance_gold(tab), trapped(tab).size) == (way, true, 0)
    if gear == :hurried { tab.key_up("f") }
  }

  // The tractor has just as far to go as it had before all that.
  tab.set_frame_rate(25)
  open_pause_menu(tab)
  tab.click("Resume")
  if gear == :hurried { tab.key_down("f") }
  wait(1s + gear.time_left - 50ms)
  expect trapped(tab).is_empty()
  wait(100ms)
  expect trapped(tab) == ["The Abaras"] and Easel(tab, :patch).row(2) == ".|-|..-|-.-|."
}

test "the second after a resume is no longer on a page that stalls" {
  tab = open_field(:patch, at: last_chance)
  tab.click("Pause")
  tab.set_frame_rate(1)
  tab.click("Resume")
  wait(1s)
  expect trapped(tab).is_empty()
  wait(1.3s)
  expect trapped(tab) == ["The Abaras"]
}

test "a round that's new or started over gets no extra second" {
  set_time_limit(120s)
  tab = open_field(:patch)
  tab.press("p")
  tab.press("p")
  open_pause_menu(tab)
  if each(true, false) {
    tab.click("Start over")
  } else {
    tab.click("All fields")
    tab.click(css(".fields button", showing: "Pumpkin Patch"))
  }

  wait(7s)
  expect trapped(tab).is_empty()
  wait(400ms)
  expect trapped(tab) == ["The Abaras"]
}
