import test_tabs { BrowserTab, becomes_true, css, open_blank_tab, wait }
import ../helpers/known_rounds { play_as_demonstrated, play_first_field, start_first_field }
import ../helpers/player { hurry_to_the_end, open_field }

with test_tabs

fn ratings(tab: BrowserTab) -> Int { tab.count(css(".rating .earned")) }

test "a perfect round earns three stars, which outlast a reload and a worse round" {
  set_time_limit(120s)
  tab = play_first_field(is_perfect: true)
  expect tab.is_visible("All out, all together!") and tab.count(css(".earned")) == 3
  expect tab.is_visible("First Furrow: 3 of 3 families out, 3 openings, 2 reunions")
  expect tab.texts(css(".roster small")) == ["Out", "Out", "Out"]
  tab.click("Next: Pumpkin Patch")
  expect tab.is_visible("Row 3 of 9")
  tab.close()

  again = play_first_field(is_perfect: false)
  expect again.is_visible("Some got out") and again.count(css(".earned")) == 1
  expect again.texts(css(".roster small")) == ["Trapped", "Trapped", "Out"]
  again.reload()
  expect ratings(again) == 3 and again.is_visible("Play Pumpkin Patch")
}

test "each field's record is the stars that were earned in it" {
  set_time_limit(120s)
  play_first_field(is_perfect: false).close()
  tab = open_field(:patch)
  play_as_demonstrated(tab, :patch, 3)
  tab.click("All fields")
  records = List.filled_by(7, i => tab.count(css(".fields li:nth-child({i + 1}) .earned")))
  expect records == [1, 3, 0, 0, 0, 0, 0] and tab.is_visible("Play First Furrow")
}

test "a round that loses everyone still ends, and can be tried again" {
  tab = open_field(:patch)
  hurry_to_the_end(tab)
  expect tab.is_visible("Lost in the corn") and tab.count(css(".earned")) == 0
  expect tab.is_visible("Pumpkin Patch: 0 of 4 families out, 0 openings, 0 reunions")
  tab.click("Try again")
  wait(6s)
  expect tab.is_visible("Row 3 of 9")
}

test "records that can't be read are ignored" {
  tab = open_blank_tab()
  tab.store(:local, "records", each("nonsense", `{"stars":{"furrow":9}}`))
  tab.visit("/")
  expect ratings(tab) == 0 and tab.is_visible("Play First Furrow")
}

test "a Space that's still held when the round ends doesn't skip the results" {
  tab = open_field(:patch)
  tab.key_down("space")
  hurry_to_the_end(tab)
  tab.key_repeat("space")
  tab.key_up("space")
  expect tab.is_visible("Save the maze")
}

test "the stars are kept if the player leaves while the families walk to the picnic" {
  set_time_limit(120s)
  tab = start_first_field(is_perfect: true)
  tab.key_down("f")
  expect becomes_true(40s, () => tab.is_visible("The maze is finished. Off to the picnic!"))
  tab.reload()
  expect ratings(tab) == 3
}

test "a press that comes just after the round ends doesn't throw the maze away" {
  tab = open_field(:patch)
  tab.key_down("f")
  expect becomes_true(40s, () => tab.is_visible("Save the maze"))
  tab.press("space")
  expect tab.is_visible("Save the maze")
}
