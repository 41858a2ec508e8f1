// The line of words in the panel. Its timing is tested with no page in play/narration.tests.
import test_tabs { css, wait }
import ../helpers/panel { line, purse }
import ../helpers/player { open_field, press_at }

with test_tabs

test "a press that's too early, or has no token, is explained and costs nothing" {
  tab = open_field(:patch)
  tab.press("space")
  expect line(tab) == "Wait until a wall turns gold." and purse(tab) == "2 tokens"
  for pause in [5.8s, 700ms, 500ms] {
    wait(pause)
    tab.press("space")
  }

  expect line(tab) == "You have no tokens left." and purse(tab) == "0 tokens"
}

// This is the first round that README.md describes.
test "the first field waits for a newcomer to press" {
  tab = open_field(:furrow)
  wait(20s)
  expect line(tab).starts_with("The gold wall would seal") and tab.is_visible("Row 3 of 7")
  tab.press("space")
  wait(20s)
  expect line(tab).starts_with("The gold wall keeps two groups apart") and purse(tab) == "1 token"
  tab.press("space")
  wait(1s)
  expect purse(tab) == "2 tokens"
  expect line(tab) == "The Abaras and Brennans are reunited. You earn 2 tokens!"
}

test "a player with no tokens isn't told to wait for a gold wall" {
  tab = open_field(:patch)

  // The last press comes while the tractor turns onto the next row.
  for pause in [8.7s, 1.1s, 3s] {
    wait(pause)
    tab.press("space")
  }

  expect purse(tab) == "0 tokens" and line(tab) == "You have no tokens left."
}

test "a press that's refused just after a trapping leaves that news up" {
  tab = open_field(:patch)
  wait(7.45s)
  tab.press("space")
  for pause in [150ms, 3.4s] {
    wait(pause)
    expect line(tab) == "The Abaras are trapped." and purse(tab) == "2 tokens"
  }
}

test "a press that skips a wall just after a trapping leaves that news up" {
  tab = open_field(:harvest)
  wait(12.4s)
  expect tab.count(css(".skip.ready")) == 1
  tab.press("space")
  for pause in [200ms, 3.4s] {
    wait(pause)
    expect purse(tab) == "1 token" and line(tab) == "The Castillos are trapped."
  }
}

test "in a field with colors, the line explains them whenever there's no news" {
  colors = "Each color shows where a group can walk. Keep a way out for every one."
  tab = open_field(:hollow, at: 5s)
  expect line(tab) == colors
  wait(7s)
  expect line(tab) == "The Brennans are trapped."
  wait(5s)
  expect line(tab) == colors
}

test "in a field with no help, the line says to trace the passages, until the tokens run out" {
  tab = open_field(:hill, at: 5s)
  expect line(tab) == "Trace the passages. Will everyone still have a way out?"
  press_at(tab, [5.4s, 6.4s], from: 5s)
  expect purse(tab) == "0 tokens" and line(tab) == "You skipped a wall, for one token."
  wait(2s)
  expect line(tab) == "You have no tokens. Only a lucky reunion can earn more."
}
