// Works the page as a player would.
import test_tabs { BrowserTab, becomes_true, css, open_blank_tab, wait }
import ../rules/fields { Field }
import ./easel { Easel }

// Fingers work on any screen. With touch, the page also has a phone's styles, and shows no keys.
pub data Screen { width: Int, height: Int, has_touch: Bool = false }

pub const desktop = Screen { width: 1280, height: 800 }
pub const small_laptop = Screen { width: 1366, height: 600 }
pub const sideways_phone = Screen { width: 800, height: 370 }
pub const short_phone = Screen { width: 800, height: 280 }

// Its canvas is the quickest to paint, which suits a long round.
pub const upright_phone = Screen { width: 360, height: 640 }

// The frame rate is low, so that a whole round is quick to play.
pub fn open_menu(screen: Screen = desktop, browser: Str = "tab") -> BrowserTab {
  tab = open_blank_tab(browser: browser)
  if screen.has_touch { tab.add_touch_screen() }
  tab.visit("/")
  tab.set_frame_rate(5)
  tab.resize(screen.width, screen.height)
  tab
}

// Starts a field, and lets it run to a time of the round.
pub fn open_field(field: Field, screen: Screen = desktop, at: Duration = 0s) -> BrowserTab {
  tab = open_menu(screen: screen)
  tab.click(css(".fields button", showing: field.title))
  wait(at)
  tab
}

pub fn play_number(tab: BrowserTab, typed: Str) {
  tab.type("Wild Field number", typed)
  tab.click("Play this number")
}

// The times are the round's own, and `from` is what that is now.
pub fn press_at(tab: BrowserTab, times: [Duration], from: Duration = 0s) {
  var now = from
  for time in times {
    wait(time - now)
    tab.press("space")
    now = time
  }
}

// This and the next two functions wait out the second in which a round can't be given up.
pub fn open_pause_menu(tab: BrowserTab) {
  tab.click("Pause")
  wait(1s)
}

pub fn hurry_to_the_end(tab: BrowserTab) {
  tab.key_down("f")
  expect becomes_true(40s, () => tab.is_visible("All fields"))
  tab.key_up("f")
  wait(1s)
}

// A row's number is the one that the page shows.
pub fn go_back_to(tab: BrowserTab, row_number: Int) {
  tab.press("r")
  for _ in 0..12 { tab.press("left") }
  for _ in 3..row_number { tab.press("right") }
  wait(1s)
}

pub fn retry_from(tab: BrowserTab, row_number: Int) {
  go_back_to(tab, row_number)
  tab.click("Retry from row {row_number}")
}

// Plays a Wild Field out, and reads the finished maze.
pub fn wild_walls(tab: BrowserTab) -> List<Text> {
  hurry_to_the_end(tab)
  easel = Easel(tab, :wild)
  List.filled_by(12, row => easel.row(row))
}
