// How the page is laid out on screens of each size. The sizes are at the end of style.css.
import test_tabs { becomes_true, css, wait }
import ./helpers/fit { expect_to_fit }
import ./helpers/known_rounds { harvest_presses }
import ./helpers/panel { heading, line, shows_rosette, standings, tally }
import ./helpers/player {
  Screen, desktop, go_back_to, hurry_to_the_end, open_field, open_menu, play_number, press_at,
  retry_from, short_phone, sideways_phone, small_laptop, upright_phone,
}
import ./rules/fields { Field }

with test_tabs

const small_screens = [upright_phone, sideways_phone, small_laptop]
const short_phones = [Screen { ..short_phone, has_touch: true }, short_phone]

test "the field and the controls fit on a phone, either way up, and on a small laptop" {
  screen = each(small_screens)
  tab = open_field(:harvest, screen: screen)
  expect_to_fit(tab, screen)
  expect tab.bounding_box(css("canvas")).height >= 360.0
}

test "looking back, the pause and the results of a retry fit on phones and a small laptop" {
  set_time_limit(240s)
  screen = each(small_screens)
  tab = open_field(:harvest, screen: screen)
  hurry_to_the_end(tab)
  for row in [3, 14] {
    go_back_to(tab, row)
    expect_to_fit(tab, screen)
    expect standings(tab).size == 8
    expect tab.is_visible(if row == 3 { "At the gate" } else { "Trapped" })
  }

  tab.tap("Retry from row 14")
  tab.tap("Pause")
  expect_to_fit(tab, screen)
  tab.tap("Resume")
  hurry_to_the_end(tab)
  expect_to_fit(tab, screen)
}

test "the number's box, its message and the longest name fit on phones and a small laptop" {
  set_time_limit(240s)
  screen = each(small_screens)
  tab = open_menu(screen: screen)
  play_number(tab, "corn")
  for part in ["input", "button", "p"] { expect_to_fit(tab, screen, parts: "#number-box {part}") }

  tab.type("Wild Field number", "999999")
  for button in ["Play this number", "Pause", "Go back", "Cancel", "Resume"] {
    tab.tap(button)
    expect heading(tab) == "Wild Field 999999"
    expect_to_fit(tab, screen)
    name = tab.bounding_box(css("h1"))
    for other in tab.bounding_boxes(css("header button")) { expect not other.overlaps(name) }
  }

  hurry_to_the_end(tab)
  retry_from(tab, 12)
  hurry_to_the_end(tab)
  expect tally(tab).starts_with("Wild Field 999999: ") and tally(tab).ends_with(", 1 retry")
  expect_to_fit(tab, screen)
}

test "looking back at Last Harvest fits on a short screen" {
  set_time_limit(120s)
  tab = open_field(:harvest, screen: each(short_phones))
  wait(20s)
  tab.tap("Go back")
  expect tab.texts(css("h1, .progress, .purse, .remark, button")) == [
    "Last Harvest",
    "Row 3 of 14",
    "Cancel",
    "2 tokens",
    "The Castillos and Dumonts were trapped in this row.",
    "Earlier",
    "Later",
    "Retry from row 3",
  ]
  expect tab.texts(css(".roster li")).size == 8
  expect_to_fit(tab, short_phone)
}

test "the longest name fits on a short screen" {
  set_time_limit(120s)
  tab = open_menu(screen: each(short_phones))
  tab.type("Wild Field number", "999999")
  for button in ["Play this number", "Pause", "Go back", "Cancel", "Resume"] {
    tab.tap(button)
    expect heading(tab) == "Wild Field 999999"
    expect_to_fit(tab, short_phone)
  }
}

test "every field fits on a short screen, with buttons as easy to hit" {
  set_time_limit(120s)
  tab = open_field(each(Field.all), screen: each(short_phones))
  for key in ["p", "r", "escape", "p"] {
    tab.resize(800, 370)
    tab.press(key)
    usual = tab.bounding_boxes(css("button"))
    tab.resize(800, 280)
    expect_to_fit(tab, short_phone)
    for i, button in tab.bounding_boxes(css("button")) {
      // A button that's wider than a thumb is only as easy to hit as it's tall.
      expect button.height >= usual[i].height and button.width >= min(usual[i].width, 100.0)
    }
  }
}

test "the longest lines fit on every screen from 280 high" {
  set_time_limit(400s)
  everyone = "The Abaras, Brennans, Castillos, Dumonts, Endos, Farouks, Guptas and Holms"
  tab = open_field(:harvest, screen: each(short_phones))

  // These keep all eight families free until row 13.
  press_at(tab, harvest_presses[..13])
  expect becomes_true(20s, () => tab.is_visible("{everyone} are trapped."))
  for height in [280, 300, 330, 369, 370] {
    tab.resize(800, height)
    for key in ["p", "r", "escape", "p"] {
      tab.press(key)
      ending = if key == "r" { "were trapped in this row." } else { "are trapped." }
      expect line(tab) == "{everyone} {ending}"
      expect_to_fit(tab, Screen { width: 800, height })
    }
  }
}

test "Go back is more than a thumb's width from every button that's pressed in haste" {
  tab = open_field(:patch, screen: each(upright_phone, sideways_phone, short_phone, desktop))
  back = tab.bounding_box("Go back")
  for other in tab.bounding_boxes(css(".skip, .hurry, [aria-label=Pause]")) {
    expect max(other.x - back.x - back.width, other.y - back.y - back.height) >= 100.0
  }
}

test "on each side of each limit, the panel has its place, its width and a roster or none" {
  set_time_limit(120s)
  tab = open_field(:harvest)
  for (width, height, place, panel_width, families) in [
    (800, 521, "left", 384.0, 8),
    (861, 1000, "left", 384.0, 8),
    (800, 520, "left", 304.0, 0),
    (800, 370, "left", 304.0, 0),
    (800, 369, "left", 431.0, 0),
    (800, 280, "left", 512.0, 0),
    (860, 1000, "below", 860.0, 0),
  ] {
    tab.resize(width, height)
    (panel, field) = (tab.bounding_box(css(".panel")), tab.bounding_box(css("canvas")))
    is_placed = if place == "left" {
      field.x == panel.x + panel.width
    } else {
      panel.y == field.y + field.height
    }

    expect (width, height, is_placed, panel.width, standings(tab).size)
      == (width, height, true, panel_width, families)
  }
}

test "the results fit on a short screen, with three stars and a rosette or with one star" {
  set_time_limit(120s)
  (presses, headline, stars) = each((3, "All out, all together!", 3), (2, "Some got out", 1))
  tab = open_field(:furrow, screen: Screen { ..short_phone, has_touch: true })
  press_at(tab, [13s, 20s, 42.6s][..presses])
  hurry_to_the_end(tab)
  expect heading(tab) == headline and tab.count(css(".earned")) == stars
  expect shows_rosette(tab) == (stars == 3)
  expect_to_fit(tab, short_phone, parts: ".panel *")
}
