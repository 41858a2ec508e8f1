import test_tabs { wait }
import ../helpers/panel { line, standings }
import ../helpers/player { open_field }

with test_tabs

test "a family is warned of, and is called trapped only once the last wall is sown" {
  tab = open_field(:patch)
  wait(7s)
  expect standings(tab) == ["In danger", "Alone", "At the gate", "At the gate"]
  expect line(tab) == "This row would seal in the Abaras!"
  wait(600ms)
  expect standings(tab) == ["Trapped", "Alone", "At the gate", "At the gate"]
  expect line(tab) == "The Abaras are trapped."
}

test "a reunion is announced, and puts the families in one group" {
  tab = open_field(:patch)
  wait(7s)
  tab.press("space")
  wait(1s)
  expect standings(tab) == ["Group of 2", "Group of 2", "At the gate", "At the gate"]
  expect line(tab) == "The Abaras and Brennans are reunited. You earn 2 tokens!"
}
