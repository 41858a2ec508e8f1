import test_tabs { BrowserTab, css, open_tab, wait }
import ./helpers/easel { Easel }
import ./helpers/panel { heading }
import ./helpers/player { open_field, open_pause_menu }
import ./play/round { Round }
import ./rules/rehearsal
import ./rules/sketches { sketch_of }
import ./rules/wild { WildNumber }

with test_tabs

test "the first screen shows a maze that's being planted" {
  tab = open_tab("/")
  wait(100ms)
  var shown = Round(:hollow, 44, is_demonstration: true)
  shown.advance(36.0)
  easel = Easel(tab, :hollow)
  for row in 0..5 { expect easel.row(row) == sketch_of(shown.game, row) }
}

test "a tap on the demonstration skips no wall" {
  tab = open_tab("/")
  tab.set_frame_rate(5)
  for _ in 0..20 {
    wait(600ms)
    tab.click(css("canvas"))
  }

  var shown = Round(:hollow, 44, is_demonstration: true)
  shown.advance(48.0)
  expect Easel(tab, :hollow).row(5) == sketch_of(shown.game, 5)
}

test "the demonstration holds still for someone who wants less motion" {
  tab = open_tab("/")
  tab.set_frame_rate(5)
  is_reduced = each(true, false)
  tab.set_reduced_motion(is_reduced)
  wait(200ms)
  before = Easel(tab, :hollow).row(6)
  wait(12s)
  expect (Easel(tab, :hollow).row(6) == before) == is_reduced
}

fn first_rows(tab: BrowserTab) -> List<Text> {
  wait(400ms)
  [Easel(tab, :wild).row(1), Easel(tab, :wild).row(2)]
}

test "the wild field is the same when it's started over, and new when it's chosen again" {
  tab = open_field(:wild)
  (first, name) = (first_rows(tab), heading(tab))
  open_pause_menu(tab)
  tab.click("Start over")
  expect first_rows(tab) == first and heading(tab) == name
  open_pause_menu(tab)
  tab.click("All fields")
  tab.click(css(".fields button", showing: "Wild Field"))
  expect first_rows(tab) != first and heading(tab) != name
}

type FixedLuck { number: WildNumber }

FixedLuck is Luck {
  fn draw_number(self) -> WildNumber { @number }
}

test "a wild field that can't be won is passed over" with Luck = FixedLuck { number: 7 } {
  expect not rehearsal.can_be_won(:wild, 7) and rehearsal.can_be_won(:wild, 1_000_007)
  tab = open_field(:wild)
  expect heading(tab) == "Wild Field 7"
  shown = first_rows(tab)
  for seed in [7, 8, 1_000_007] {
    game = Round(:wild, seed).game
    expect (shown == [sketch_of(game, 1), sketch_of(game, 2)]) == (seed == 1_000_007)
  }
}

test "the page survives random use" {
  set_time_limit(120s)
  open_field(:hollow).run_random_steps(40)
}
