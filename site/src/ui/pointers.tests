import test_tabs { BrowserTab, css, wait }
import ../looking { open_field, purse }

with test_tabs

const thumb = 2

fn open_at(time: Duration, width: Int, height: Int) -> BrowserTab {
  tab = open_field(:patch)
  tab.resize(width, height)
  wait(time)
  tab
}

fn put_finger_on(tab: BrowserTab, target: Str, finger: Int = 1) {
  box = tab.bounding_box(target)
  tab.finger_down(target, box.width / 2.0, box.height / 2.0, finger: finger)
}

fn tap_with_finger(tab: BrowserTab, target: Str) {
  put_finger_on(tab, target)
  tab.finger_up()
}

fn is_hurrying(tab: BrowserTab) -> Bool { tab.attribute("Hold to hurry", "aria-pressed") == "true" }

test "Pause works while a thumb holds Hold to hurry" {
  set_time_limit(120s)
  (width, height) = each((360, 640), (800, 370))
  tab = open_at(1s, width, height)
  put_finger_on(tab, "Hold to hurry", finger: thumb)
  tap_with_finger(tab, "Pause")
  expect tab.is_visible("Resume")
  wait(2s)
  tab.finger_up(finger: thumb)
  wait(10s)
  expect tab.is_visible("Resume") and tab.is_visible("Row 3 of 9") and purse(tab) == "2 tokens"
  expect tab.count(css(".roster .tone-bad")) == 0
  tab.tap("Resume")
  expect not is_hurrying(tab)
}

test "Go back works while a thumb holds Hold to hurry" {
  set_time_limit(120s)
  (width, height) = each((360, 640), (800, 370))
  still: List<Text> = ["Row 3 of 9", "2 tokens", "Nobody was trapped in this row."]
  tab = open_at(1s, width, height)
  put_finger_on(tab, "Hold to hurry", finger: thumb)
  tap_with_finger(tab, "Go back")
  expect tab.texts(css(".progress, .purse, .remark")) == still
  wait(2s)
  tab.finger_up(finger: thumb)
  expect tab.texts(css(".progress, .purse, .remark")) == still
  tab.tap("Cancel")
  expect tab.is_visible("Resume")
}
