import test_tabs { TestColor, wait }
import ../helpers/easel { Easel }
import ../helpers/player { open_field }
import ../play/point { Point }

with test_tabs

test "a family that's waiting is drawn outside its gate, in its color" {
  tab = open_field(:patch)
  wait(200ms)
  coat = Easel(tab, :patch).color(Point { x: -1.1, y: 4.48 })
  expect coat == TestColor { r: 138, g: 69, b: 201, a: 255 }
}

test "the tractor is drawn beside the wall that the coach has stopped it at" {
  tab = open_field(:furrow)
  wait(13s)
  hood = Easel(tab, :furrow).color(Point { x: 5.85, y: 3.58 })
  expect hood == TestColor { r: 207, g: 59, b: 38, a: 255 }
}

test "a still shows the planned wall that's under the tractor" {
  tab = open_field(:hollow)
  tab.press("r")
  wait(200ms)
  expect Easel(tab, :hollow).color(Point { x: 0.26, y: 2.98 })
    == TestColor { r: 181, g: 221, b: 124, a: 255 }
}
