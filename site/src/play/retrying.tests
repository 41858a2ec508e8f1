import random
import ../helpers/half_careful { press_half_carefully }

// Plays to the last wall, and returns the whole round as it was just after each new plan appeared.
// The tractor and the families take turns, so that nobody has moved on by then.
fn play_and_keep_starts(edit round: Round, edit rng: Rng) -> List<Round> {
  var starts: List<Round> = [round]
  while not round.game.maze.is_finished() {
    press_half_carefully(edit round, edit rng)
    round.advance(0.2, is_driving: false)
    was_passing = round.tractor.leg == :passing
    round.drive(0.2)
    if was_passing and round.tractor.leg == :turning {
      starts.push(Round { ..round, tractor: Tractor { leg: :turning } })
    }
  }

  starts
}

// They have to go on alike too, which depends on what the families will choose.
fn expect_alike(take a: Round, take b: Round) {
  for _ in 0..2 {
    expect a.game == b.game and a.walkers == b.walkers and a.tractor == b.tractor
    expect a.seconds == b.seconds and a.news == b.news
    expect a.lesson == b.lesson and a.taught == b.taught and a.outlooks == b.outlooks
    a.advance(4.0)
    b.advance(4.0)
  }
}

test "retry after retry, each is the whole round as it was when its row started" {
  set_time_limit(120s)
  (field, seed) = (each(Field.all), each(0..2))
  var round = Round(field, seed), rng = random.new(seed), starts = List<Round>()
  for retries, next in [4, 2, 3] {
    starts.append(play_and_keep_starts(edit round, edit rng))
    expect starts.size == field.rows - 2 and not round.can_go_back_to(field.rows)
    for i, start in starts {
      retry = round.retry_from(2 + i)
      expect retry.retries == if i == 0 { 0 } else { retries + 1 }
      expect_alike(retry, start)
    }

    round = round.retry_from(2 + next)
    starts.truncate(next)
    for row in 0..field.rows { expect round.can_go_back_to(row) == (2 <= row <= 2 + next) }
  }
}

test "after a retry from any row, the same openings lead to the same maze" {
  set_time_limit(120s)
  var first = Round(:wild, 8, is_demonstration: each(true, false))
  first.advance(200.0)
  for row in 2..12 {
    var again = first.retry_from(row)
    while not again.game.maze.is_finished() { again.advance(0.33) }
    expect again.game.maze == first.game.maze and again.game.tokens == first.game.tokens
  }
}

test "a retry goes on from when its row started, with the whole turn ahead" {
  var round = Round(:patch, 3)
  round.advance(25.0)
  (row, started, turn) = each((2, 0.0, 5.0), (3, 12.28, 2.6))
  var again = round.retry_from(row)
  expect (again.seconds - started).abs() < 0.05
  again.advance(turn - 0.01)
  expect again.tractor.leg != :passing
  again.advance(0.02)
  expect again.tractor.leg == :passing
}
