import test_tabs { TestColor, wait }
import ../helpers/easel { Easel, hex }
import ../helpers/player { open_field }

with test_tabs

const straw = TestColor { r: 240, g: 219, b: 164, a: 255 }
const dusk_color = TestColor { r: 164, g: 155, b: 176, a: 255 }

test "each group's passages have its color, until a reunion joins them or corn seals them" {
  tab = open_field(:patch)
  wait(200ms)
  easel = Easel(tab, :patch)
  (nobodys, abaras, brennans) =
    (Point { x: 0.5, y: 0.5 }, Point { x: 1.5, y: 0.25 }, Point { x: 3.5, y: 0.5 })
  (reddish, bluish) = (easel.color(abaras), easel.color(brennans))
  expect easel.color(nobodys) == straw
  expect reddish.r > reddish.g + 50 and bluish.b > bluish.r

  wait(6.8s)
  is_pressed = each(true, false)
  if is_pressed { tab.press("space") }
  wait(4s)
  if is_pressed {
    expect easel.color(brennans) == reddish
  } else {
    // The Abaras are now standing in their first cell, so this looks at the next.
    expect easel.color(brennans) == bluish and easel.color(abaras.shifted(0.0, 1.25)) == dusk_color
  }
}

test "the later fields have no colors" {
  tab = open_field(:hill)
  wait(200ms)
  expect Easel(tab, :hill).color(Point { x: 1.5, y: 0.5 }) == straw
}

test "a sealed passage goes dark in the later fields too" {
  tab = open_field(:hill)
  wait(20s)
  easel = Easel(tab, :hill)
  expect easel.color(Point { x: 2.5, y: 0.5 }) == dusk_color
  expect easel.color(Point { x: 1.5, y: 0.5 }) == straw
}

test "an arrow in a group's color marks each place where it can get to the bare soil" {
  tab = open_field(:patch)
  wait(200ms)
  easel = Easel(tab, :patch)
  seen = List.filled_by(7, column => hex(easel.color(middle_of(Cell { row: 2, column }))))
  (tractor, soil) = ("#cf3b26", "#8a6240")
  expect seen == [tractor, household(0).tint, household(1).tint, soil, soil, soil, soil]
}

test "a warning floats over the family that's in danger, and not over the other" {
  tab = open_field(:patch)
  wait(200ms)
  easel = Easel(tab, :patch)
  badge = TestColor { r: 255, g: 201, b: 51, a: 255 }
  for (x, is_in_danger) in [(1.45, true), (5.45, false)] {
    above = List.filled_by(6, i => easel.color(Point { x, y: -0.1 * F64(i) }))
    expect above.has(badge) == is_in_danger
  }
}
