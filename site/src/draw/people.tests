import test_tabs { wait }
import ../looking { Easel, hex, open_on_phone, press_at }

with test_tabs

// These win Last Harvest.
const presses: List<Duration> = [
  7.6s,
  9.6s,
  12s,
  23.8s,
  45.8s,
  52s,
  61.4s,
  64.6s,
  78.8s,
  82.2s,
  93.6s,
  104.6s,
  107s,
  122.8s,
  126.6s,
]

test "when two families stand in one cell, each one's balloon shows its letter" {
  set_time_limit(240s)
  var replay = Round(:harvest, 4)
  for frame in 1..=530 {
    replay.advance(0.2)
    if presses.has(200ms * frame) { replay.press() }
  }

  expect replay.walkers[1].position == replay.walkers[2].position
  tab = open_on_phone(:harvest)
  press_at(tab, presses[..12])
  wait(1.2s)
  tab.resize(1800, 1600)
  wait(200ms)
  expect tab.is_visible("Row 12 of 14")
  easel = Easel(tab, :harvest)
  for number, middle in balloons.places(replay) {
    for (x, y) in [(-0.12, 0.0), (0.12, 0.0), (0.0, -0.13), (0.0, 0.13)] {
      expect hex(easel.color(middle.shifted(x, y))) == household(number).color
    }

    across = List.filled_by(17, i => easel.color(middle.shifted(0.01 * F64(i - 8), 0.0)))
    expect across.any(color => min(color.r, min(color.g, color.b)) > 230)
  }
}
