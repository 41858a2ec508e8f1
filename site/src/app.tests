import test_tabs { BrowserTab, becomes_true, css, open_tab, wait }
import ./helpers/easel { Easel }
import ./helpers/known_rounds { harvest_presses }
import ./helpers/panel { heading, line, standings, tally }
import ./helpers/player {
  Screen, go_back_to, hurry_to_the_end, open_field, open_menu, open_pause_menu, play_number,
  press_at, retry_from, short_phone,
}
import ./play/round { Round }
import ./rules/fields { Field }
import ./rules/rehearsal
import ./rules/sketches { sketch_of }
import ./rules/wild { WildNumber }

with test_tabs

test "the first screen shows a maze that's being planted" {
  tab = open_tab("/")
  wait(100ms)
  var shown = Round(:hollow, 44, is_demonstration: true)
  shown.advance(36.0)
  easel = Easel(tab, :hollow)
  for row in 0..5 { expect easel.row(row) == sketch_of(shown.game, row) }
}

test "a tap on the demonstration skips no wall" {
  tab = open_tab("/")
  tab.set_frame_rate(5)
  for _ in 0..20 {
    wait(600ms)
    tab.click(css("canvas"))
  }

  var shown = Round(:hollow, 44, is_demonstration: true)
  shown.advance(48.0)
  expect Easel(tab, :hollow).row(5) == sketch_of(shown.game, 5)
}

test "the field and the controls fit on a phone, either way up, and on a small laptop" {
  (width, height) = each((360, 640), (800, 370), (1366, 600))
  tab = open_field(:harvest)
  tab.resize(width, height)
  field = tab.bounding_box(css("canvas"))
  expect field.height >= 360.0 and not tab.overflows_horizontally(css("html, .panel"))
  for control in tab.bounding_boxes(css(".panel button")) {
    expect control.y + control.height <= F64(height) and not control.overlaps(field)
  }
}

fn expect_to_fit(tab: BrowserTab, height: Int) {
  field = tab.bounding_box(css("canvas"))
  expect field.height >= 300.0 and not tab.overflows_horizontally(css("html, .panel"))
  for part in tab.bounding_boxes(css(".panel :is(button, .remark, .tally)")) {
    expect part.y + part.height <= F64(height) and not part.overlaps(field)
  }
}

test "looking back, the pause and the results of a retry fit on those screens too" {
  set_time_limit(240s)
  (width, height) = each((360, 640), (800, 370), (1366, 600))
  tab = open_field(:harvest)
  tab.resize(width, height)
  hurry_to_the_end(tab)
  for row in [3, 14] {
    go_back_to(tab, row)
    expect_to_fit(tab, height)
    expect standings(tab).size == 8 and not tab.overflows_horizontally(css(".roster"))
    expect tab.is_visible(if row == 3 { "At the gate" } else { "Trapped" })
  }

  tab.tap("Retry from row 14")
  tab.tap("Pause")
  expect_to_fit(tab, height)
  tab.tap("Resume")
  hurry_to_the_end(tab)
  expect_to_fit(tab, height)
}

// The panel scrolls, so a part that's outside it can't be seen.
fn expect_in_panel(tab: BrowserTab, target: Str) {
  (part, panel) = (tab.bounding_box(target), tab.bounding_box(css(".panel")))
  expect panel.x <= part.x and part.x + part.width <= panel.x + panel.width
  expect panel.y <= part.y and part.y + part.height <= panel.y + panel.height
}

fn expect_whole_name(tab: BrowserTab, height: Int) {
  expect heading(tab) == "Wild Field 999999" and not tab.overflows_horizontally(css("h1"))
  expect_in_panel(tab, css("h1"))
  expect_to_fit(tab, height)
  name = tab.bounding_box(css("h1"))
  for button in tab.bounding_boxes(css("header button")) { expect not button.overlaps(name) }
}

test "the number's box, its message and the longest name fit on those screens" {
  set_time_limit(240s)
  (width, height) = each((360, 640), (800, 370), (1366, 600))
  tab = open_menu()
  tab.resize(width, height)
  play_number(tab, "corn")
  for part in ["input", "button", "p"] { expect_in_panel(tab, css("#number-box {part}")) }
  expect not tab.overflows_horizontally(css("html, .panel"))

  tab.type("Wild Field number", "999999")
  for button in ["Play this number", "Pause", "Go back", "Cancel", "Resume"] {
    tab.tap(button)
    expect_whole_name(tab, height)
  }

  hurry_to_the_end(tab)
  retry_from(tab, 12)
  hurry_to_the_end(tab)
  expect tally(tab).starts_with("Wild Field 999999: ") and tally(tab).ends_with(", 1 retry")
  expect_in_panel(tab, css(".tally"))
  expect_to_fit(tab, height)
}

const short_phones = [Screen { ..short_phone, has_touch: true }, short_phone]

// With no scroll, which the focus could otherwise have made.
fn expect_all_in_view(tab: BrowserTab, width: Int, height: Int) {
  parts = css("h1, .progress, .purse, .purse *, .remark, .roster li, button, canvas")
  for part in tab.bounding_boxes(parts) {
    is_in_view =
      0.0 <= part.x <= F64(width) - part.width and 0.0 <= part.y <= F64(height) - part.height
    expect (part, is_in_view) == (part, true)
  }

  expect not tab.overflows_horizontally(css("html, .panel, h1, .purse, .remark, button"))
}

test "looking back at Last Harvest is wholly in view on a short screen" {
  set_time_limit(120s)
  tab = open_field(:harvest, screen: each(short_phones))
  wait(20s)
  tab.tap("Go back")
  expect tab.texts(css("h1, .progress, .purse, .remark, button")) == [
    "Last Harvest",
    "Row 3 of 14",
    "Cancel",
    "2 tokens",
    "The Castillos and Dumonts were trapped in this row.",
    "Earlier",
    "Later",
    "Retry from row 3",
  ]
  expect tab.texts(css(".roster li")).size == 8
  expect_all_in_view(tab, 800, 280)
}

test "the longest name is wholly in view on a short screen" {
  set_time_limit(120s)
  tab = open_menu(screen: each(short_phones))
  tab.type("Wild Field number", "999999")
  for button in ["Play this number", "Pause", "Go back", "Cancel", "Resume"] {
    tab.tap(button)
    expect heading(tab) == "Wild Field 999999"
    expect_all_in_view(tab, 800, 280)
  }
}

test "every field is wholly in view on a short screen, with buttons as easy to hit" {
  set_time_limit(120s)
  tab = open_field(each(Field.all), screen: each(short_phones))
  for key in ["p", "r", "escape", "p"] {
    tab.resize(800, 370)
    tab.press(key)
    usual = tab.bounding_boxes(css("button"))
    tab.resize(800, 280)
    expect_all_in_view(tab, 800, 280)
    for i, button in tab.bounding_boxes(css("button")) {
      // A button that's wider than a thumb is only as easy to hit as it's tall.
      expect button.height >= usual[i].height and button.width >= min(usual[i].width, 100.0)
    }
  }
}

test "the longest lines are wholly in view on every screen from 280 high" {
  set_time_limit(400s)
  everyone = "The Abaras, Brennans, Castillos, Dumonts, Endos, Farouks, Guptas and Holms"
  tab = open_field(:harvest, screen: each(short_phones))

  // These keep all eight families free until row 13.
  press_at(tab, harvest_presses[..13])
  expect becomes_true(20s, () => tab.is_visible("{everyone} are trapped."))
  for height in [280, 300, 330, 369, 370] {
    tab.resize(800, height)
    for key in ["p", "r", "escape", "p"] {
      tab.press(key)
      ending = if key == "r" { "were trapped in this row." } else { "are trapped." }
      expect line(tab) == "{everyone} {ending}"
      expect_all_in_view(tab, 800, height)
    }
  }
}

test "Go back is more than a thumb's width from every button that's pressed in haste" {
  (width, height) = each((360, 640), (800, 370), (800, 280), (1280, 800))
  tab = open_field(:patch)
  tab.resize(width, height)
  back = tab.bounding_box("Go back")
  for other in tab.bounding_boxes(css(".skip, .hurry, [aria-label=Pause]")) {
    expect max(other.x - back.x - back.width, other.y - back.y - back.height) >= 100.0
  }
}

test "the demonstration holds still for someone who wants less motion" {
  tab = open_tab("/")
  tab.set_frame_rate(5)
  is_reduced = each(true, false)
  tab.set_reduced_motion(is_reduced)
  wait(200ms)
  before = Easel(tab, :hollow).row(6)
  wait(12s)
  expect (Easel(tab, :hollow).row(6) == before) == is_reduced
}

fn first_rows(tab: BrowserTab) -> List<Text> {
  wait(400ms)
  [Easel(tab, :wild).row(1), Easel(tab, :wild).row(2)]
}

test "the wild field is the same when it's started over, and new when it's chosen again" {
  tab = open_field(:wild)
  (first, name) = (first_rows(tab), heading(tab))
  open_pause_menu(tab)
  tab.click("Start over")
  expect first_rows(tab) == first and heading(tab) == name
  open_pause_menu(tab)
  tab.click("All fields")
  tab.click(css(".fields button", showing: "Wild Field"))
  expect first_rows(tab) != first and heading(tab) != name
}

type FixedLuck { number: WildNumber }

FixedLuck is Luck {
  fn draw_number(self) -> WildNumber { @number }
}

test "a wild field that can't be won is passed over" with Luck = FixedLuck { number: 7 } {
  expect not rehearsal.can_be_won(:wild, 7) and rehearsal.can_be_won(:wild, 1_000_007)
  tab = open_field(:wild)
  expect heading(tab) == "Wild Field 7"
  shown = first_rows(tab)
  for seed in [7, 8, 1_000_007] {
    game = Round(:wild, seed).game
    expect (shown == [sketch_of(game, 1), sketch_of(game, 2)]) == (seed == 1_000_007)
  }
}

test "the page survives random use" {
  set_time_limit(120s)
  open_field(:hollow).run_random_steps(40)
}
