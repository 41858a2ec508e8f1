import test_tabs { css, open_tab, wait }

with test_tabs

test "the page paints a field" {
  tab = open_tab("/")
  wait(100ms)
  expect tab.color_at(css("canvas"), 400.0, 400.0).a == 255
}
