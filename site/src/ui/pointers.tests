import random
import test_tabs { BrowserTab, css, wait }
import ../helpers/known_rounds { is_last_chance_gold, last_chance }
import ../helpers/panel { is_hurrying, progress, purse, readings, trapped }
import ../helpers/player { Screen, desktop, open_field, short_phone, sideways_phone, upright_phone }

with test_tabs

const phones = [upright_phone, sideways_phone]

// The other finger is number 1.
const thumb = 2

fn put_finger_on(tab: BrowserTab, target: Str, finger: Int = 1) {
  box = tab.bounding_box(target)
  tab.finger_down(target, box.width / 2.0, box.height / 2.0, finger: finger)
}

fn tap_with_finger(tab: BrowserTab, target: Str) {
  put_finger_on(tab, target)
  tab.finger_up()
}

test "Pause works while a thumb holds Hold to hurry" {
  set_time_limit(120s)
  screen = each(phones)
  tab = open_field(:patch, screen: screen, at: 1s)
  put_finger_on(tab, "Hold to hurry", finger: thumb)
  tap_with_finger(tab, "Pause")
  expect tab.is_visible("Resume")
  wait(2s)
  tab.finger_up(finger: thumb)
  wait(10s)
  expect tab.is_visible("Resume") and tab.is_visible("Row 3 of 9") and purse(tab) == "2 tokens"
  expect trapped(tab).is_empty()
  tab.tap("Resume")
  expect not is_hurrying(tab)
}

test "Go back works while a thumb holds Hold to hurry" {
  set_time_limit(120s)
  screen = each(phones)
  still: List<Text> = ["Row 3 of 9", "2 tokens", "Nobody was trapped in this row."]
  tab = open_field(:patch, screen: screen, at: 1s)
  put_finger_on(tab, "Hold to hurry", finger: thumb)
  tap_with_finger(tab, "Go back")
  expect readings(tab) == still
  wait(2s)
  tab.finger_up(finger: thumb)
  expect readings(tab) == still
  tab.tap("Cancel")
  expect tab.is_visible("Resume")
}

// Only the pause has Resume, and only looking back has Cancel. Play has neither.
fn ways_out(tab: BrowserTab) -> List<Text> {
  tab.texts(css("button")).filter(words => words is "Resume" | "Cancel")
}

test "a tap on Pause or Go back acts once, however it overlaps with a thumb that's playing" {
  set_time_limit(120s)
  screen = each(phones)
  rest = each(css(".hurry"), css(".skip"), css("canvas"))
  tab = open_field(:patch, screen: screen, at: 1s)
  for (button, next) in [("Pause", "Resume"), ("Go back", "Cancel")] {
    for lands_first in [1, thumb] {
      for lifts_first in [1, thumb] {
        for finger in [lands_first, 3 - lands_first] {
          put_finger_on(tab, if finger == thumb { rest[..] } else { button }, finger: finger)
        }

        for finger in [lifts_first, 3 - lifts_first] { tab.finger_up(finger: finger) }
        expect (lands_first, lifts_first, ways_out(tab)) == (lands_first, lifts_first, [next])
        for key in ["escape", "p"] { tab.press(key) }
        expect not is_hurrying(tab)
      }
    }
  }
}

test "every control acts once for a tap, while the thumb that was hurrying stays down" {
  set_time_limit(120s)
  screen = each(phones)
  tab = open_field(:patch, screen: screen)
  put_finger_on(tab, "Hold to hurry", finger: thumb)

  // That's far enough for the tractor to have turned onto row 5, where a wall is gold.
  wait(7.2s)
  tap_with_finger(tab, "Pause")
  tap_with_finger(tab, css("label", text: "Sound"))
  tap_with_finger(tab, "Slow tractor")
  expect not tab.is_checked("Sound") and tab.is_checked("Slow tractor")
  for (button, row) in [("Go back", 3), ("Later", 4), ("Later", 5), ("Earlier", 4), ("Cancel", 5)] {
    tap_with_finger(tab, button)
    expect (button, progress(tab)) == (button, "Row {row} of 9")
  }

  for button in ["Resume", "Skip the wall"] {
    tap_with_finger(tab, button)
    wait(600ms)
  }

  expect purse(tab) == "1 token"
  tap_with_finger(tab, "Go back")
  tap_with_finger(tab, "Retry from row 3")
  expect ways_out(tab) == ["Cancel"]
  wait(1s)
  tap_with_finger(tab, "Retry from row 3")
  expect ways_out(tab).is_empty() and tab.is_visible("Row 3 of 9") and purse(tab) == "2 tokens"
}

test "a finger that slides off a button doesn't press it, with a thumb down or not" {
  tab = open_field(:patch, screen: upright_phone, at: 1s)
  if each(true, false) { put_finger_on(tab, "Hold to hurry", finger: thumb) }
  for button in ["Pause", "Go back"] {
    put_finger_on(tab, button)
    tab.finger_move(button, 16.0, 80.0)
    tab.finger_up()
    expect ways_out(tab).is_empty()
  }
}

test "the thumb that was hurrying does nothing when it lifts, whatever is under it by then" {
  set_time_limit(240s)
  screen = each(phones)
  (key, button) = each(("p", "Pause"), ("r", "Go back"))
  is_by_key = each(true, false)
  tab = open_field(:patch, screen: screen, at: 1s)
  pedal = tab.bounding_box("Hold to hurry")
  for across in [0.1, 0.5, 0.9] {
    for down in [0.1, 0.5, 0.9] {
      tab.finger_down("Hold to hurry", across * pedal.width, down * pedal.height, finger: thumb)
      if is_by_key { tab.press(key) } else { tap_with_finger(tab, button) }
      wait(1s)
      before = (tab.screen(), tab.texts(css(":focus")))
      tab.finger_up(finger: thumb)
      expect ways_out(tab).size == 1 and (tab.screen(), tab.texts(css(":focus"))) == before
      for way_back in ["escape", "p"] { tab.press(way_back) }
    }
  }
}

const field = css("canvas")

// With a thumb still on Hold to hurry, the browser neither zooms nor takes the fingers over.
fn pause_at_last_chance(screen: Screen, is_thumb_down: Bool = false) -> BrowserTab {
  tab = open_field(:patch, screen: screen, at: last_chance)
  if is_thumb_down { put_finger_on(tab, "Hold to hurry", finger: 9) }
  tab.press("p")
  tab
}

fn expect_untouched(tab: BrowserTab) {
  wait(200ms)
  expect tab.is_visible("Resume") and purse(tab) == "2 tokens" and is_last_chance_gold(tab)
}

fn pinch(tab: BrowserTab, from: F64, to: F64) {
  for (finger, side) in [(1, -1.0), (2, 1.0)] {
    tab.finger_down(field, 180.0 + side * from, 150.0, finger: finger)
  }

  for (finger, side) in [(1, -1.0), (2, 1.0)] {
    tab.finger_move(field, 180.0 + side * to, 150.0, finger: finger)
  }

  for finger in [1, 2] { tab.finger_up(finger: finger) }
}

test "a pinch or a drag leaves a round paused, and then one tap resumes and another presses" {
  set_time_limit(120s)
  tab = pause_at_last_chance(upright_phone)
  pinch(tab, 30.0, 120.0)
  expect_untouched(tab)
  tab.finger_down(field, 250.0, 150.0)
  tab.finger_move(field, 100.0, 180.0)
  tab.finger_up()
  expect_untouched(tab)
  pinch(tab, 120.0, 30.0)
  expect_untouched(tab)

  tab.tap(field)
  expect tab.is_visible("Pause") and purse(tab) == "2 tokens"
  wait(500ms)
  tab.tap(field)
  expect purse(tab) == "1 token"
}

test "during play, a finger on the field presses as it lands" {
  tab = open_field(:patch, screen: upright_phone, at: last_chance)
  put_finger_on(tab, field)
  expect purse(tab) == "1 token"
  tab.finger_up()
  expect purse(tab) == "1 token"
}

test "whatever fingers do on a paused field, other than a tap by one, it stays as it is" {
  set_time_limit(240s)
  tab = pause_at_last_chance(upright_phone, is_thumb_down: each(true, false))
  var rng = random.new(each(0..2))
  for _ in 0..8 {
    var fingers = List.filled_by(1 + rng.below(3), i => i + 1)
    for finger in fingers {
      tab.finger_down(field, 90.0 * F64(finger), 150.0, finger: finger)
    }

    for finger in fingers {
      if fingers.size > 1 and rng.below(2) == 0 { continue }
      (x, distance) = (90.0 * F64(finger), [-100.0, -20.0, 20.0, 100.0][rng.below(4)])
      tab.finger_move(field, x, 150.0 + distance, finger: finger)
      if rng.below(2) == 0 { tab.finger_move(field, x, 150.0, finger: finger) }
    }

    rng.shuffle(edit fingers)
    for finger in fingers { tab.finger_up(finger: finger) }
    expect_untouched(tab)
  }
}

test "nor does a mouse's drag, an interrupted touch, or a pinch that's half on the panel resume" {
  set_time_limit(120s)
  tab = pause_at_last_chance(upright_phone)
  tab.point_at(field, 100.0, 150.0)
  tab.pointer_down()
  tab.point_at(field, 200.0, 150.0)
  tab.pointer_up()
  expect_untouched(tab)

  put_finger_on(tab, field)
  tab.cancel_touch()
  expect_untouched(tab)

  for (other, distance) in [(css(".purse"), 5.0), (css(".purse"), 80.0), (css(".primary"), 5.0)] {
    put_finger_on(tab, field)
    tab.finger_down(other, 20.0, 20.0, finger: 2)
    tab.finger_move(other, 20.0, 20.0 + distance, finger: 2)
    for finger in [2, 1] { tab.finger_up(finger: finger) }
    expect_untouched(tab)
  }
}

test "a finger that was on the field before the pause doesn't resume as it lifts" {
  tab = open_field(:patch, screen: upright_phone, at: 1s)
  for (before, after) in [("escape", "p"), ("r", "escape")] {
    tab.press(before)
    put_finger_on(tab, field)
    tab.press(after)
    tab.finger_up()
    expect tab.is_visible("Resume")
  }
}

test "a tap by one finger resumes, even if it wobbles or lingers, and spends nothing" {
  set_time_limit(120s)
  tab = pause_at_last_chance(upright_phone, is_thumb_down: each(true, false))
  for (wobble, time) in [(0.0, 0s), (6.0, 0s), (0.0, 800ms)] {
    tab.finger_down(field, 180.0, 150.0)
    tab.finger_move(field, 180.0 + wobble, 150.0)
    wait(time)
    tab.finger_up()
    expect tab.is_visible("Pause") and purse(tab) == "2 tokens"
    tab.press("p")
  }
}

// The point is the window's, whatever is there.
fn put_down(tab: BrowserTab, x: F64, y: F64, is_finger: Bool) {
  if is_finger { return tab.finger_down(css("main"), x, y) }
  tab.point_at(css("main"), x, y)
  tab.pointer_down()
}

fn lift_up(tab: BrowserTab, is_finger: Bool) {
  if is_finger { tab.finger_up() } else { tab.pointer_up() }
}

fn hit(tab: BrowserTab, x: F64, y: F64, is_finger: Bool) {
  put_down(tab, x, y, is_finger)
  lift_up(tab, is_finger)
}

const screens = [
  (desktop, false),
  (sideways_phone, true),
  (short_phone, true),
  (upright_phone, true),
]

test "a double click on Resume resumes, and spends nothing" {
  set_time_limit(120s)
  (screen, is_finger) = each(screens)
  tab = open_field(:patch, screen: screen, at: last_chance)
  for share in [1.0, 0.5, 0.0] {
    tab.press("p")
    box = tab.bounding_box("Resume")
    for _ in 0..2 {
      hit(tab, box.x + box.width / 2.0, box.y + 4.0 + share * (box.height - 8.0), is_finger)
      wait(150ms)
    }

    expect (share, tab.is_visible("Pause"), purse(tab)) == (share, true, "2 tokens")
  }
}

test "after one click on Resume, any other press works" {
  set_time_limit(120s)
  (screen, is_finger) = each(screens)
  tab = pause_at_last_chance(screen)
  box = tab.bounding_box("Resume")
  (x, y) = (box.x + 60.0, box.y + box.height - 4.0)
  hit(tab, x, y, is_finger)
  skip = tab.bounding_box("Skip the wall")
  match each(0..4) {
    0 => {
      // This is the same point, on a screen where Skip the wall has come under it.
      wait(700ms)
      hit(tab, x, max(y, skip.y + 4.0), is_finger)
    }
    1 => {
      wait(100ms)
      tab.press("space")
    }
    2 => {
      wait(100ms)
      hit(tab, x + 60.0, skip.y + skip.height / 2.0, is_finger)
    }
    else => tab.tap(field)
  }

  expect purse(tab) == "1 token"
}

test "a second click on Resume works no control, at any point of it and on any screen" {
  set_time_limit(240s)
  is_finger = each(true, false)
  tab = open_field(:patch, screen: upright_phone, at: last_chance)
  var rng = random.new(3)
  for _ in 0..20 {
    (width, height) = (320 + rng.below(1000), 280 + rng.below(600))
    tab.resize(width, height)
    tab.press("p")
    box = tab.bounding_box("Resume")
    x = box.x + 10.0 + rng.float() * (box.width - 20.0)
    y = box.y + 2.0 + rng.float() * (box.height - 4.0)
    hit(tab, x, y, is_finger)
    wait([0s, 150ms, 490ms][rng.below(3)])

    // A hand is never quite still, and the second click may end after the half second.
    put_down(tab, x + if is_finger { 18.0 } else { 3.0 }, y, is_finger)
    expect (width, height, is_hurrying(tab)) == (width, height, false)
    wait(100ms)
    lift_up(tab, is_finger)
    expect (width, height, tab.is_visible("Pause"), purse(tab)) == (width, height, true, "2 tokens")
  }

  expect is_last_chance_gold(tab)
}

test "a double tap on Resume spends nothing while a thumb is down too" {
  tab = open_field(:patch, screen: sideways_phone, at: last_chance)
  put_finger_on(tab, "Hold to hurry", finger: thumb)
  tap_with_finger(tab, "Pause")
  box = tab.bounding_box("Resume")
  for _ in 0..2 { hit(tab, box.x + 60.0, box.y + box.height - 4.0, true) }
  expect tab.is_visible("Pause") and purse(tab) == "2 tokens"
}

test "a mouse that moves 15 pixels on a paused field resumes, and one that moves 16 is dragging" {
  (distance, button) = each((15.0, "Pause"), (16.0, "Resume"))
  tab = pause_at_last_chance(desktop)
  tab.point_at(field, 400.0, 400.0)
  tab.pointer_down()
  tab.point_at(field, 400.0 + distance, 400.0)
  tab.pointer_up()
  expect tab.is_visible(button) and purse(tab) == "2 tokens"
}

test "a second click is at the same point of Resume within 8 pixels, or 24 for a finger" {
  set_time_limit(120s)
  (screen, is_finger, spread) = each((desktop, false, 8.0), (sideways_phone, true, 24.0))
  (distance, tokens) = each((spread, "2 tokens"), (spread + 1.0, "1 token"))
  tab = pause_at_last_chance(screen)
  box = tab.bounding_box("Resume")

  // A browser gives a click's place in whole pixels, so only from one of those is the limit exact.
  (x, y) = (box.x + 60.0, (box.y + box.height - 4.0).round())
  hit(tab, x, y, is_finger)
  wait(100ms)
  hit(tab, x + distance, y, is_finger)
  expect purse(tab) == tokens
}

test "a tap on Cancel counts even if the row on show changes while the finger is down" {
  tab = open_field(:patch, screen: upright_phone, at: 13s)
  tab.press("r")
  put_finger_on(tab, "Cancel")
  tab.press("right")
  expect progress(tab) == "Row 4 of 9"
  tab.finger_up()
  expect ways_out(tab) == ["Resume"]
}
