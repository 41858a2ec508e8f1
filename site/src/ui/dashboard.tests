// In Pumpkin Patch, the tractor starts on row 3 after 5 seconds, and passes a slot every 0.56.
// At 7 seconds it's at slot 3, which is the wall between the Abaras and the Brennans.
import random
import test_tabs { BrowserTab, TestColor, css, wait }
import ../helpers/easel { Easel }
import ../helpers/panel { is_hurrying, purse }
import ../helpers/player { open_field, open_pause_menu }
import ../play/point { Point }

with test_tabs

test "the tractor sows just what it showed" {
  tab = open_field(:patch)
  wait(1s)
  expect Easel(tab, :patch).row(2) == ".|-|..-|-.-|." and tab.is_visible("Row 3 of 9")
  wait(12s)
  expect Easel(tab, :patch).row(2) == ".|-|..-|-.-|." and tab.is_visible("Row 4 of 9")
}

test "each way of pressing skips one wall for one token, and a reunion earns two" {
  set_time_limit(120s)
  tab = open_field(:patch)
  wait(7s)
  expect purse(tab) == "2 tokens"
  match each(0..4) {
    0 => tab.press("space")
    1 => tab.click("Skip the wall")
    2 => tab.press_in("Skip the wall", "enter")
    else => tab.tap(css("canvas"))
  }

  expect purse(tab) == "1 token"
  wait(1s)
  expect purse(tab) == "3 tokens" and tab.count(css(".purse .token")) == 3
  expect Easel(tab, :patch).row(2).starts_with(".|-...")
}

test "a double press or a held key spends only one token" {
  tab = open_field(:patch)
  wait(5.8s)
  tab.press("space")
  tab.key_down("space")
  wait(600ms)
  tab.key_repeat("space")
  expect tab.count(css(".skip.ready")) == 1 and purse(tab) == "1 token"
}

test "a pause stops the tractor, and takes no presses" {
  tab = open_field(:patch)
  wait(7s)
  tab.press("p")
  tab.right_click(css("canvas"))
  wait(10s)
  expect purse(tab) == "2 tokens" and tab.is_visible("Row 3 of 9")
  tab.press_in("Resume", "space")
  expect tab.is_visible("Pause") and purse(tab) == "2 tokens"
  tab.press("space")
  expect purse(tab) == "1 token"
}

test "hurrying lasts only while it's held" {
  tab = open_field(:patch)
  if each(true, false) {
    tab.key_down("f")
    wait(4s)
    tab.key_up("f")
  } else {
    tab.finger_down("Hold to hurry", 20.0, 20.0)
    wait(4s)
    tab.cancel_touch()
  }

  expect tab.is_visible("Row 4 of 9")
  wait(6s)
  expect tab.is_visible("Row 4 of 9")
}

test "F goes on hurrying when the mouse crosses the button" {
  tab = open_field(:patch)
  tab.key_down("f")
  tab.hover("Hold to hurry")
  tab.hover("Skip the wall")
  wait(4s)
  expect tab.is_visible("Row 4 of 9")
}

test "Enter holds down the button that hurries" {
  tab = open_field(:patch)
  tab.focus("Hold to hurry")
  tab.key_down("enter")
  wait(4s)
  expect tab.is_visible("Row 4 of 9")
}

type Grip = f_key | enter_key | mouse | finger

fn take_hold(tab: BrowserTab, grip: Grip) {
  match grip {
    :f_key => tab.key_down("f")
    :enter_key => {
      tab.focus("Hold to hurry")
      tab.key_down("enter")
    }
    :mouse => {
      tab.hover("Hold to hurry")
      tab.pointer_down()
    }
    :finger => tab.finger_down("Hold to hurry", 20.0, 20.0)
  }
}

// Enter and the mouse move off the button before they're let go.
fn let_go(tab: BrowserTab, grip: Grip) {
  match grip {
    :f_key => tab.key_up("f")
    :enter_key => {
      tab.focus("Skip the wall")
      tab.key_up("enter")
    }
    :mouse => {
      tab.point_at(css(".purse"), 20.0, 20.0)
      tab.pointer_up()
    }
    :finger => tab.finger_up()
  }
}

test "the tractor hurries exactly while a key or a pointer is holding it" {
  set_time_limit(120s)
  tab = open_field(:patch)
  var held = Set<Grip>(), rng = random.new(each(0..3))
  for _ in 0..30 {
    // With at most two down at once, there are many moments when the last one lets go.
    grip = if held.size == 2 { held.keys()[rng.below(2)] } else { Grip.all[rng.below(4)] }
    if held.swap_remove(grip) {
      let_go(tab, grip)
    } else {
      held.add(grip)
      take_hold(tab, grip)
    }

    expect (held, is_hurrying(tab)) == (held, held.size > 0)
  }
}

test "a page that stalls loses time, so that no wall is sown unseen" {
  tab = open_field(:patch)
  wait(5.8s)
  tab.set_frame_rate(1)
  wait(10s)
  expect tab.is_visible("Row 3 of 9")
  tab.set_frame_rate(5)
  wait(10s)
  expect tab.is_visible("Row 4 of 9")
}

test "leaving the tab pauses the round, and lets go of a held key" {
  tab = open_field(:patch)
  tab.key_down("f")
  tab.hide()
  tab.show()
  tab.click("Resume")
  wait(6s)
  expect tab.is_visible("Row 3 of 9")
}

test "a paused round can be started over, or left" {
  tab = open_field(:patch)
  wait(7s)
  tab.press("space")
  open_pause_menu(tab)
  tab.click("Start over")
  expect purse(tab) == "2 tokens"
  tab.press("p")
  wait(1s)
  tab.click("All fields")
  expect tab.is_visible("Ahead of the Corn")
}

test "only the wall that a press would skip is gold" {
  tab = open_field(:patch)
  wait(7s)
  easel = Easel(tab, :patch)
  gold = TestColor { r: 255, g: 201, b: 51, a: 255 }
  expect easel.color(Point { x: 2.0, y: 2.5 }) == gold
  expect easel.color(Point { x: 4.0, y: 2.5 }) != gold
  tab.press("space")
  wait(200ms)
  expect easel.color(Point { x: 2.0, y: 2.5 }) != gold
}
