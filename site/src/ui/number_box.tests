import test_tabs { BrowserTab, becomes_true, css, wait }
import ../helpers/panel { heading, purse, tally }
import ../helpers/player {
  open_field, open_menu, open_pause_menu, play_number, retry_from, wild_walls,
}
import ../rules/rehearsal
import ../rules/sketches { sketch_of }

with test_tabs

const box = "Wild Field number"
const refusal = "Type a number from 0 to 999999."

fn expect_beginning_of(tab: BrowserTab, name: Str) {
  expect heading(tab) == name and tab.is_visible("Row 3 of 12") and purse(tab) == "2 tokens"
}

// What a seed gives with no presses, away from any browser.
fn walls_of(seed: Int) -> List<Text> {
  game = rehearsal.rehearse(:wild, seed, _ => false)
  List.filled_by(12, row => sketch_of(game, row))
}

test "a typed number names its round and its picture, and gives the same maze after a reload" {
  set_time_limit(400s)
  tab = open_menu()
  play_number(tab, "4821")
  for button in ["Pause", "Go back", "Cancel", "Resume"] {
    expect_beginning_of(tab, "Wild Field 4821")
    tab.click(button)
  }

  first = wild_walls(tab)
  expect first == walls_of(4821) and tally(tab).starts_with("Wild Field 4821: ")
  tab.click("Save the maze")
  expect becomes_true(10s, () => tab.downloads().size == 1)
  expect tab.downloads()[0].name == "wild-field-4821-maze.png"

  tab.reload()
  tab.type(box, " 004821 ")
  tab.press("enter")
  expect_beginning_of(tab, "Wild Field 4821")
  expect wild_walls(tab) == first

  tab.click("All fields")
  play_number(tab, "42")
  other = wild_walls(tab)
  expect other != first and other == walls_of(42)
}

test "the number of a field from the list brings it back in a fresh browser" {
  set_time_limit(400s)
  tab = open_field(:wild)
  name = heading(tab)
  first = wild_walls(tab)
  tab.close()

  fresh = open_menu(browser: "friend")
  play_number(fresh, name.strip_prefix("Wild Field ") else panic("the heading has no number"))
  expect_beginning_of(fresh, name)
  expect wild_walls(fresh) == first
}

test "a number whose own seed can't be won keeps its name, and gets a field that can be" {
  set_time_limit(240s)
  tab = open_menu()
  play_number(tab, "7")
  expect_beginning_of(tab, "Wild Field 7")
  expect wild_walls(tab) == walls_of(1_000_007) and tally(tab).starts_with("Wild Field 7: ")
  tab.click("Try again")
  expect_beginning_of(tab, "Wild Field 7")
}

test "a retry and Start over keep the number" {
  set_time_limit(400s)
  tab = open_menu()
  play_number(tab, "73052")
  first = wild_walls(tab)
  retry_from(tab, 4)
  expect heading(tab) == "Wild Field 73052" and tab.is_visible("Row 4 of 12")
  open_pause_menu(tab)
  tab.click("Start over")
  expect_beginning_of(tab, "Wild Field 73052")
  expect wild_walls(tab) == first
}

test "what isn't a number starts nothing, and stays with a message until it's changed" {
  tab = open_menu()
  expect tab.attribute(box, "inputmode") == "numeric"
  is_clicked = each(true, false)
  for typed in ["", "corn", "-42", "4.5", "4,821", "48 21", "1000000"] {
    tab.type(box, typed)
    expect not tab.is_visible(refusal)
    if is_clicked { tab.click("Play this number") } else { tab.press_in(box, "enter") }
    wait(400ms)
    expect heading(tab) == "Ahead of the Corn" and tab.value(box) == typed
    expect tab.texts(css("form [role=alert]")) == [refusal] and tab.is_visible(refusal)
  }

  // Neither moving about in the box nor leaving it is a change.
  for key in ["left", "tab"] { tab.press_in(box, key) }
  expect tab.is_visible(refusal)
  tab.type(box, "0")
  expect not tab.is_visible(refusal)
  tab.press("enter")
  expect_beginning_of(tab, "Wild Field 0")

  // The box has gone with the focus in it, and the keys still reach the round.
  tab.press("p")
  expect tab.is_visible("Resume")
}
