// In Pumpkin Patch, the tractor starts on row 3 after 5 seconds, and passes a slot every 0.56.
// That row is ".|-|..-|-.-|.".
import test_tabs { BrowserTab, TestColor, css, wait }
import ../helpers/easel { Easel, hex }
import ../helpers/panel { purse }
import ../helpers/player { open_field }

with test_tabs

// The places in row 3 that are gold. The button has to be lit exactly when there's one.
fn gold_places(tab: BrowserTab) -> List<Int> {
  easel = Easel(tab, :patch)
  places = List.filled_by(13, place => place).filter(place => {
    easel.color(middle_of_slot(Slot { row: 2, place }))
      == TestColor { r: 255, g: 201, b: 51, a: 255 }
  })

  expect tab.count(css(".skip.ready")) == places.size
  places
}

test "a wall is gold while the tractor passes it or the gap before it, and never in a turn" {
  set_time_limit(120s)
  tab = open_field(:patch)
  wait(4.8s)
  expect gold_places(tab).is_empty()
  var seen = List<List<Int>>()
  for _ in 0..13 {
    wait(560ms)
    seen.push(gold_places(tab))
  }

  expect seen == [[1], [1], [2], [3], [], [6], [6], [7], [8], [10], [10], [11], []]
}

test "a press over a gap skips the gold wall after it" {
  tab = open_field(:patch)
  wait(5.4s)
  expect gold_places(tab) == [1]
  tab.press("space")
  expect purse(tab) == "1 token"
  wait(8s)
  expect Easel(tab, :patch).row(2) == "..-|..-|-.-|."
}

test "no wall is gold without a token" {
  tab = open_field(:patch)
  wait(8.7s)
  tab.press("space")
  wait(1.1s)
  is_spent = each(true, false)
  if is_spent { tab.press("space") }
  wait(1.1s)
  if is_spent {
    expect purse(tab) == "0 tokens" and gold_places(tab).is_empty()
  } else {
    expect purse(tab) == "1 token" and gold_places(tab) == [10]
  }
}

test "a row that runs leftward is sown as it was shown, with stakes where a wall was skipped" {
  tab = open_field(:hill)
  wait(15s)
  easel = Easel(tab, :hill)
  expect easel.row(3) == ".|-.-.-|.|....-|."
  wait(5s)
  expect easel.row(3) == ".|-.-.-|......-|." and hex(easel.color(Point { x: 5.0, y: 3.5 })) == gold
  tab.press("space")
  wait(6s)
  expect tab.is_visible("Row 5 of 11") and easel.row(3) == ".|-.-.-|......-|."
  for y in [3.22, 3.78] { expect hex(easel.color(Point { x: 5.0, y })) == gold }
}
