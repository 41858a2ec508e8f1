import ../helpers/half_careful { press_half_carefully }
import ../rules/maze { Cell }
import ../rules/rehearsal
import ../rules/wild
import ./newsreel { news_seconds }
import ./point { Point, middle_of_slot }

fn play_out(edit round: Round, check: fn(Round)) {
  while not round.is_over() {
    round.advance(0.1)
    expect round.seconds < 400.0
    check(round)
  }
}

test "a press during the turn costs nothing" {
  var round = Round(:patch, 3)
  round.press()
  expect round.game.tokens == 2 and round.news.items.last()?.what == :out_of_reach
}

test "the first wall of a row can't be skipped until the tractor has turned" {
  var round = Round(:hollow, 2)
  round.advance(4.9)
  round.press()
  expect round.gold_wall() is none and round.game.plan[0] == :corn and round.game.tokens == 2
  round.advance(0.2)
  expect round.gold_wall() == Slot { row: 2, place: 0 }
  round.press()
  expect round.game.plan[0] == :opening and round.game.tokens == 1
}

test "with a token in hand, each wall is gold for at least a whole pass before it's sown" {
  field = each(Field.all)
  var round = Round(field, field.seed else 8), seconds_gold = Map<Slot, F64>()
  round.taught = [:rescue, :reunion]
  first_turn = round.game.maze.sown.size

  // The tractor speeds up once everyone is trapped.
  while round.game.free_count() > 0 {
    round.advance(0.02)
    if round.gold_wall() is some(slot) { seconds_gold.get_or_insert(slot, 0.0) += 0.02 }
  }

  for turn, sowing in round.game.maze.sown {
    if turn < first_turn or sowing != :corn { continue }
    expect (seconds_gold.get(round.game.maze.slot_of(turn)) else 0.0) > field.pace - 0.03
  }
}

test "a press leaves out the very wall that was marked, and a second press says nothing" {
  var round = Round(:patch, 3)
  while round.target() is none { round.advance(0.1) }
  marked = round.target() else panic("no wall is marked")
  round.press()
  round.press()
  expect round.news.items.map(news => news.what) == [:opened(marked)]
  round.advance(1.2)
  expect round.game.maze.at(marked) == :opening and round.game.openings() == 1
}

test "a demonstration earns three stars, and doing nothing earns none" {
  var shown = Round(:patch, 3, is_demonstration: true), idle = Round(:patch, 3)
  play_out(edit shown, _ => {})
  play_out(edit idle, _ => {})
  expect shown.stars() == 3 and idle.stars() == 0
  expect idle.game.maze.is_finished() and idle.seconds < shown.seconds
}

// A rehearsal has no clock, no turns and no walking, so it could win where a player can't.
fn play_carefully(field: Field, seed: Int) -> Round {
  var round = Round(field, seed)
  while not round.is_over() {
    round.advance(0.3)
    expect round.seconds < 400.0
    if round.lesson is not none or advice.should_press(round.game) { round.press() }
  }

  round
}

test "each set field can be won in real time, by the player's own presses" {
  field = each(Field.all)
  if field.seed is some(seed) { expect play_carefully(field, seed).stars() == 3 }
}

test "a wild field that's won in rehearsal can be won in real time" {
  drawn = 41_666 * each(0..25)
  expect play_carefully(:wild, wild.fair_seed(drawn)).stars() == 3
}

test "a number and its openings give one maze, whatever the frame rate and however late each press" {
  set_time_limit(120s)
  seed = wild.fair_seed(each(7, 4821))
  wanted = rehearsal.rehearse(:wild, seed, game => advice.should_press(game)).maze
  (frame, is_late) = each((0.017, false), (0.1, true), (0.4, false))
  var round = Round(:wild, seed)
  while not round.game.maze.is_finished() {
    round.advance(frame)
    turn = wanted.turn_of(round.gold_wall() else continue)
    is_due = not is_late or turn == round.game.maze.sown.size
    if is_due and wanted.sown[turn] == :opening { round.press() }
  }

  expect round.game.maze == wanted and round.game.openings() >= 5
}

test "the tractor never jumps, and is beside the wall that it marks" {
  var round = Round(:patch, 3, is_demonstration: true)
  var last = round.tractor.pose(round.game.maze).position
  while not round.game.maze.is_finished() {
    round.advance(0.05)
    now = round.tractor.pose(round.game.maze).position
    expect now.distance_to(last) < 0.06
    if round.target() is some(slot) { expect (middle_of_slot(slot).x - now.x).abs() <= 0.75 }
    last = now
  }
}

fn is_in_corn(game: Game, point: Point) -> Bool {
  for turn, sowing in game.maze.sown {
    if sowing == :corn and middle_of_slot(game.maze.slot_of(turn)).distance_to(point) < 0.49 {
      return true
    }
  }

  false
}

test "no family is ever shown in the corn, even between cells" {
  var round = Round(each(:patch, :hill), each(1..4), is_demonstration: each(true, false))
  play_out(edit round, now => {
    for walker in now.walkers { expect not is_in_corn(now.game, walker.position) }
  })
}

fn cell_under(point: Point) -> Cell {
  (some(row), some(column)) =
    (point.y.floor().to_int(), point.x.floor().to_int()) else panic("the point is nowhere")
  Cell { row, column }
}

// The claims are about the game's routes, and would let a family be shown anywhere.
test "however a player presses, a family is seen to cross only its gate, a passage or the track" {
  seed = each(0..4)
  var round = Round(each(Field.all), seed), rng = random.new(seed)
  while not round.is_over() {
    before = round.walkers.map(walker => cell_under(walker.position))
    round.advance(0.1)
    expect round.seconds < 400.0
    for number, from in before {
      (maze, to) = (round.game.maze, cell_under(round.walkers[number].position))
      is_entering = not maze.has(from) and to == round.game.families[number].gate()
      is_out = min(from.row, to.row) >= maze.rows
      expect to == from or maze.joins(from, to) or is_entering or is_out
    }

    press_half_carefully(edit round, edit rng, slips: 0.003)
  }
}

test "the coach waits for a rescue and then for a reunion, and after that for nothing" {
  var round = Round(:furrow, 11)
  for lesson in [Lesson.rescue, Lesson.reunion] {
    round.advance(100.0)
    expect round.lesson == lesson and round.game.free_count() == 3
    round.press()
  }

  round.advance(1.0)
  expect round.game.reunions == 1 and round.game.free_count() == 3
  play_out(edit round, now => { expect now.lesson is none })
}

test "the outlook that a round keeps is never out of date" {
  var round = Round(:patch, 3, is_demonstration: each(true, false))
  play_out(edit round, now => {
    expect now.outlooks.map(outlook => outlook.is_threatened) == advice.threatened(now.game)
    expect now.outlooks.map(outlook => outlook.leader) == now.game.leaders()
  })
}

test "the news names each trapped family once, as soon as it's trapped" {
  var round = Round(each(:patch, :hill), each(1..4))
  play_out(edit round, now => {
    var named = List<Int>()
    for news in now.news.items {
      if news.what is :trapped(numbers, _) { named.extend(numbers) }
    }

    for number, family in now.game.families {
      expect named.count(other => other == number) == if family.is_trapped { 1 } else { 0 }
    }
  })

  expect round.game.free_count() == 0
}

test "a round earns two stars if it ends in two groups, and one if anyone is trapped" {
  var apart = Round(:hill, 1, is_demonstration: true)
  play_out(edit apart, _ => {})
  expect apart.game.free_count() == 6 and apart.game.group_count() == 2 and apart.stars() == 2
  expect not apart.earns_rosette()

  var late = Round(:patch, 3)
  late.advance(8.0)
  late.is_demonstration = true
  play_out(edit late, _ => {})
  expect late.game.free_count() == 3 and late.stars() == 1
}

test "however a player presses, the round ends with everyone either out or trapped" {
  seed = each(0..15)
  var round = Round(each(Field.all), seed), rng = random.new(seed)
  for _ in 0..30 {
    round.advance(F64(seed) * rng.float())
    round.press()
  }

  // The coach may wait for up to two more presses.
  for _ in 0..3 {
    if round.lesson is not none { round.press() }
    if not round.is_over() { round.advance(200.0) }
  }

  expect round.is_over()
  for number, family in round.game.families {
    expect family.is_trapped != (round.walkers[number].whereabouts == :out)
  }
}

test "once a round is over, nothing that its picture shows is still changing" {
  seed = each(0..8)
  var round = Round(each(:patch, :hill, :harvest), seed, is_demonstration: true)

  // The player is careful for a while, and then gives up.
  round.advance(10.0 * F64(seed))
  round.is_demonstration = false
  play_out(edit round, _ => {})

  var later = copy round
  later.advance(10.0)
  expect later.game == round.game and later.news == round.news
  expect later.walkers.map(walker => walker.position)
    == round.walkers.map(walker => walker.position)
  for news in round.news.items { expect round.seconds - news.at >= news_seconds }
}

test "only the first two fields warn of danger" {
  field = each(Field.all)
  round = Round(field, 1)
  expect round.outlooks.any(outlook => outlook.is_threatened)
  expect round.families_where(number => round.warns_of(number)).is_empty() == (Int(field) >= 2)
}

test "while the tractor stands, the families walk on and the news ages" {
  var round = Round(:patch, 3)
  round.press()
  before = copy round
  round.advance(2.0, is_driving: false)
  expect round.tractor == before.tractor and round.walkers[0].position != before.walkers[0].position
  expect before.news_on_show() == :out_of_reach and round.news_on_show() is none
}
