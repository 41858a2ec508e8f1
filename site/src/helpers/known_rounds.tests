// Rounds whose course is known, for the tests that need a certain moment or a certain result.
import test_tabs { BrowserTab, wait }
import ../play/point { Point }
import ../play/round { Round }
import ./easel { Easel, hex }
import ./player { hurry_to_the_end, open_field }

// At 7 seconds in Pumpkin Patch, this is the wall that's about to seal the Abaras in.
pub fn is_last_chance_gold(tab: BrowserTab) -> Bool {
  hex(Easel(tab, :patch).color(Point { x: 2.0, y: 2.5 })) == "#ffc933"
}

// Takes both of the coach's lessons. A perfect round also skips slot 1 of row 5, which leads the
// other two families to the Castillos and their way out.
fn pauses_before_presses(is_perfect: Bool) -> List<Duration> {
  if is_perfect { [13s, 7s, 22.6s] } else { [13s, 7s] }
}

// Stops after the last press.
pub fn start_first_field(is_perfect: Bool) -> BrowserTab {
  tab = open_field(:furrow)
  for pause in pauses_before_presses(is_perfect) {
    wait(pause)
    tab.press("space")
  }

  tab
}

pub fn play_first_field(is_perfect: Bool) -> BrowserTab {
  tab = start_first_field(is_perfect)
  hurry_to_the_end(tab)
  tab
}

// The same round without the page. It goes frame by frame, so that the families wander alike.
pub fn replay_first_field(is_perfect: Bool) -> Round {
  var round = Round(:furrow, 11)
  for pause in pauses_before_presses(is_perfect) {
    for _ in 0..pause.ms() / 200 { round.advance(0.2) }
    round.press()
  }

  while not round.is_over() { round.advance(0.2 * 3.5) }
  round
}
