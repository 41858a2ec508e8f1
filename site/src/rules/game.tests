import ./sketches { cell, plan_sketch, sow_the_plan }

fn two_families(sketch: Str, tokens: Size = 1) -> Game {
  var game = Game(Maze(3, 3), [cell(0, 0), cell(0, 2)], tokens)
  plan_sketch(edit game, sketch)
  game
}

test "a family that's walled in is trapped, and its neighbor isn't" {
  var game = two_families("-|-|.")
  sow_the_plan(edit game)
  expect game.families.map(family => family.is_trapped) == [true, false]
}

test "a press leaves out one wall for one token, however often it's repeated" {
  var game = two_families("-|-|.", tokens: 3)
  expect game.press()
  expect not game.press()
  sow_the_plan(edit game)
  expect game.maze.sown == [:opening, :corn, :corn, :corn, :gap]
  expect game.tokens == 2 and game.openings() == 1 and game.free_count() == 2
}

test "a press does nothing without a token, or with no wall in reach" {
  var broke = two_families("-|-|.", tokens: 0), early = two_families("..-|.")
  expect not broke.press() and not early.press()
  _ = early.sow()
  expect early.press()
  expect early.plan == [:gap, :opening, :corn, :gap]
}

test "a reunion pays once, though a second passage joins the same families" {
  var game = two_families("..-..")
  expect game.group_count() == 2
  sow_the_plan(edit game)
  expect game.tokens == 3 and game.leaders() == [0, 0]
  plan_sketch(edit game, "..-..")
  sow_the_plan(edit game)
  expect game.tokens == 3 and game.reunions == 1
}

test "a family walks through a gap, but not through corn or where corn may yet be sown" {
  var game = two_families(".|-|.")
  expect not game.walk(0, cell(1, 0))
  sow_the_plan(edit game)
  expect not game.walk(0, cell(0, 1))
  expect game.walk(0, cell(1, 0))
  expect game.families[0].route == [cell(0, 0), cell(1, 0)]
}

test "a new row goes after what's left of the plan, and keeps an opening that was paid for" {
  var game = two_families(".|-|.")
  expect game.press()
  game.add_to_plan([true, false, false])
  expect game.plan == [:gap, :opening, :corn, :corn, :gap, :corn, :gap, :gap]
}

test "families are one group if a passage connects them, whoever stands between them" {
  var game = Game(Maze(3, 3), [cell(0, 0), cell(0, 1), cell(0, 2)], 0)
  plan_sketch(edit game, ".|-|.")
  sow_the_plan(edit game)

  // Two of them can get to the bare soil, but that isn't a passage yet.
  expect game.leaders() == [0, 1, 2] and game.group_count() == 3
  plan_sketch(edit game, "-.-..")
  sow_the_plan(edit game)
  expect game.leaders() == [0, 1, 0] and game.group_count() == 2
}
