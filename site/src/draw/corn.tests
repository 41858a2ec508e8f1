import test_tabs
import ../helpers/easel { Easel }
import ../helpers/player { hurry_to_the_end, open_field }

test "the hedge has a break at each gate, and nowhere else" with test_tabs {
  tab = open_field(:patch)
  hurry_to_the_end(tab)
  expect Easel(tab, :patch).hedges() == ["-.---.-", "||||.||||", "||||||.||"]
}
