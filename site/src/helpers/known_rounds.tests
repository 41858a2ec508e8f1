// Rounds whose course is known, for the tests that need a certain moment or a certain result.
import test_tabs { BrowserTab, wait }
import ../play/point { Point }
import ../play/round { Round }
import ../rules/fields { Field }
import ./easel { Easel, hex }
import ./player { hurry_to_the_end, open_field }

// At this time in Pumpkin Patch, the gold wall is a quarter of a second from sealing the Abaras in.
pub const last_chance = 7s

pub fn is_last_chance_gold(tab: BrowserTab) -> Bool {
  hex(Easel(tab, :patch).color(Point { x: 2.0, y: 2.5 })) == "#ffc933"
}

// Takes both of the coach's lessons. A perfect round also skips slot 1 of row 6, which leads the
// other two families to the Castillos and their way out.
fn pauses_before_presses(is_perfect: Bool) -> List<Duration> {
  if is_perfect { [13s, 7s, 22.6s] } else { [13s, 7s] }
}

// Stops after the last press.
pub fn start_first_field(is_perfect: Bool) -> BrowserTab {
  tab = open_field(:furrow)
  for pause in pauses_before_presses(is_perfect) {
    wait(pause)
    tab.press("space")
  }

  tab
}

pub fn play_first_field(is_perfect: Bool) -> BrowserTab {
  tab = start_first_field(is_perfect)
  hurry_to_the_end(tab)
  tab
}

// The same round without the page. It goes frame by frame, so that the families wander alike.
pub fn replay_first_field(is_perfect: Bool) -> Round {
  var round = Round(:furrow, 11)
  for pause in pauses_before_presses(is_perfect) {
    for _ in 0..pause.ms() / 200 { round.advance(0.2) }
    round.press()
  }

  while not round.is_over() { round.advance(0.2 * 3.5) }
  round
}

// These win Last Harvest.
pub const harvest_presses: List<Duration> = [
  7.6s,
  9.6s,
  12s,
  23.8s,
  45.8s,
  52s,
  61.4s,
  64.6s,
  78.8s,
  82.2s,
  93.6s,
  104.6s,
  107s,
  122.8s,
  126.6s,
]

// Plays the round that has just started to its results, pressing just after the demonstration
// would.
pub fn play_as_demonstrated(tab: BrowserTab, field: Field, seed: Int) {
  var shown = Round(field, seed, is_demonstration: true), waited = 0.0
  shown.advance(200.0)
  for news in shown.news.items.filter(item => item.what is :opened(_)) {
    while waited < news.at + 0.25 {
      wait(200ms)
      waited += 0.2
    }

    tab.press("space")
  }

  hurry_to_the_end(tab)
}
