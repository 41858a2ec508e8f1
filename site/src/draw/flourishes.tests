import test_tabs { TestColor, wait }
import ../helpers/easel { Easel }
import ../helpers/player { open_field }

test "a reunion lights up the passage that made it, for a moment" with test_tabs {
  tab = open_field(:patch)
  wait(7s)
  tab.press("space")
  wait(1s)
  (opening, lit) = (Point { x: 2.0, y: 2.5 }, TestColor { r: 255, g: 246, b: 220, a: 255 })
  expect Easel(tab, :patch).color(opening) == lit
  wait(3s)
  expect Easel(tab, :patch).color(opening) != lit
}
