import test_tabs { BrowserTab, becomes_true, css, open_blank_tab, wait }
import ../helpers/easel { Easel }
import ../helpers/known_rounds { play_as_demonstrated, play_first_field, start_first_field }
import ../helpers/panel { heading, honors, shows_rosette, standings }
import ../helpers/player {
  hurry_to_the_end, open_field, open_menu, open_pause_menu, play_number, press_at, retry_from,
  upright_phone,
}

with test_tabs

const winning_tally = "Pumpkin Patch: 4 of 4 families out, 5 openings, 3 reunions"

fn win_with_a_retry() -> BrowserTab {
  tab = open_field(:patch, screen: upright_phone)
  press_at(tab, [7s])
  wait(18s)
  retry_from(tab, 4)
  press_at(tab, [21.6s, 49.9s, 50.7s, 56.4s], from: 12.28s)
  hurry_to_the_end(tab)
  expect tab.is_visible("{winning_tally}, 1 retry") and not shows_rosette(tab)
  tab
}

// Reads the finished maze, and then checks the list of fields, before and after a reload.
fn leave_with(tab: BrowserTab, wanted: Str) -> List<Text> {
  tab.resize(1280, 800)
  wait(200ms)
  easel = Easel(tab, :patch)
  walls = List.filled_by(9, row => easel.row(row))
  tab.click("All fields")
  expect honors(tab) == wanted
  tab.reload()
  expect honors(tab) == wanted
  tab.close()
  walls
}

test "three stars earn a rosette only with no retry, and a later retry doesn't lose it" {
  set_time_limit(400s)
  walls = leave_with(win_with_a_retry(), "0 3 0 0 0 0 0")

  tab = open_field(:patch, screen: upright_phone)
  press_at(tab, [7s, 21.6s, 49.9s, 50.7s, 56.4s])
  wait(3.6s)
  for button in ["Go back", "Cancel", "Resume"] { tab.click(button) }
  hurry_to_the_end(tab)
  expect tab.is_visible(winning_tally) and shows_rosette(tab)
  expect leave_with(tab, "0 3R 0 0 0 0 0") == walls

  expect leave_with(win_with_a_retry(), "0 3R 0 0 0 0 0") == walls
}

test "three stars from before there were retries count as a rosette, whatever is saved later" {
  set_time_limit(240s)
  before = open_blank_tab()
  before.store(:local, "records", `{"stars":{"hollow":3,"hill":2}}`)
  before.visit("/")
  expect honors(before) == "0 0 3R 2 0 0 0"
  before.close()

  tab = open_field(:hollow, screen: upright_phone)
  hurry_to_the_end(tab)
  retry_from(tab, 10)
  hurry_to_the_end(tab)
  expect not shows_rosette(tab)
  tab.reload()
  expect honors(tab) == "0 0 3R 2 0 0 0"
}

test "a slow tractor and a retry from row 3 still earn a rosette, which is kept at the last wall" {
  set_time_limit(240s)
  tab = open_field(:patch, screen: upright_phone)
  wait(13s)
  retry_from(tab, 4)
  for control in ["Pause", "Slow tractor"] { tab.click(control) }
  retry_from(tab, 3)
  press_at(tab, [7s, 21.6s, 49.9s, 50.7s, 56.4s].map(time => time * 10 / 6))
  tab.key_down("f")
  expect becomes_true(40s, () => tab.is_visible("The maze is finished. Off to the picnic!"))
  tab.reload()
  expect honors(tab) == "0 3R 0 0 0 0 0"
}

test "a won number can be played again or left for a new one, and all share one record" {
  set_time_limit(400s)
  tab = open_menu(screen: upright_phone)
  play_number(tab, "4821")
  play_as_demonstrated(tab, :wild, 4821)
  expect tab.is_visible("All out, all together!") and shows_rosette(tab)
  button = each("Play again", "Next: Wild Field")
  tab.click(button)
  name = heading(tab)
  expect name.starts_with("Wild Field ") and (name == "Wild Field 4821") == (button == "Play again")

  open_pause_menu(tab)
  tab.click("All fields")
  play_number(tab, "42")
  hurry_to_the_end(tab)
  expect tab.is_visible("Lost in the corn")
  tab.reload()
  expect tab.count(css(".fields li")) == 7 and honors(tab) == "0 0 0 0 0 0 3R"
  expect tab.texts(css(".fields li:last-child :is(strong, small)")) == ["Wild Field", "Always new"]
}

test "a perfect round earns three stars, which outlast a reload and a worse round" {
  set_time_limit(120s)
  tab = play_first_field(is_perfect: true)
  expect tab.is_visible("All out, all together!") and tab.count(css(".earned")) == 3
  expect tab.is_visible("First Furrow: 3 of 3 families out, 3 openings, 2 reunions")
  expect standings(tab) == ["Out", "Out", "Out"]
  tab.click("Next: Pumpkin Patch")
  expect tab.is_visible("Row 3 of 9")
  tab.close()

  again = play_first_field(is_perfect: false)
  expect again.is_visible("Some got out") and again.count(css(".earned")) == 1
  expect standings(again) == ["Trapped", "Trapped", "Out"]
  again.reload()
  expect honors(again) == "3R 0 0 0 0 0 0" and again.is_visible("Play Pumpkin Patch")
}

test "each field's record is the stars that were earned in it" {
  set_time_limit(120s)
  play_first_field(is_perfect: false).close()
  tab = open_field(:patch)
  play_as_demonstrated(tab, :patch, 3)
  tab.click("All fields")
  expect honors(tab) == "1 3R 0 0 0 0 0" and tab.is_visible("Play First Furrow")
}

test "records that can't be read are ignored" {
  tab = open_blank_tab()
  tab.store(:local, "records", each("nonsense", `{"stars":{"furrow":9}}`))
  tab.visit("/")
  expect honors(tab) == "0 0 0 0 0 0 0" and tab.is_visible("Play First Furrow")
}

test "the stars are kept if the player leaves while the families walk to the picnic" {
  set_time_limit(120s)
  tab = start_first_field(is_perfect: true)
  tab.key_down("f")
  expect becomes_true(40s, () => tab.is_visible("The maze is finished. Off to the picnic!"))
  tab.reload()
  expect honors(tab) == "3R 0 0 0 0 0 0"
}

test "the list adds up both kinds of record, and then suggests the Wild Field" {
  tab = open_blank_tab()
  tab.store(:local, "records", `{"stars":{"furrow":3,"patch":2,"hollow":2,"hill":2,"acre":2}}`)
  tab.store(:local, "retried-records", `{"stars":{"harvest":3}}`)
  tab.visit("/")
  expect tab.texts(css("button"))[0] == "Play Wild Field" and honors(tab) == "3R 2 2 2 2 3 0"
}
