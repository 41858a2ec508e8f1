// What it means for the page to fit a screen.
import test_tabs { BoundingBox, BrowserTab, css }
import ./player { Screen }

const round_parts = "h1, .progress, .tally, .purse, .purse *, .remark, .roster li, button"

// The field and the panel share the window, and the parts are wholly in view in the panel, with no
// scroll. The field is 300 pixels high, unless the window is shorter.
pub fn expect_to_fit(tab: BrowserTab, screen: Screen, parts: Str = round_parts) {
  window = BoundingBox { x: 0.0, y: 0.0, width: F64(screen.width), height: F64(screen.height) }
  (field, panel) = (tab.bounding_box(css("canvas")), tab.bounding_box(css(".panel")))
  expect is_inside(field, window) and is_inside(panel, window) and not panel.overlaps(field)
  expect field.height >= min(300.0, window.height)

  boxes = tab.bounding_boxes(css(parts))
  expect not boxes.is_empty()
  for box in boxes { expect (box, is_inside(box, panel)) == (box, true) }
  expect not tab.overflows_horizontally(css("html, .panel, h1, .purse, .remark, .roster, button"))
}

fn is_inside(box: BoundingBox, frame: BoundingBox) -> Bool {
  frame.x <= box.x <= frame.x + frame.width - box.width
    and frame.y <= box.y <= frame.y + frame.height - box.height
}
