import random
import ../rules/advice
import ../rules/fields { Field }

fn line(round: Round) -> Text { commentary(round).text }

fn is_trapping(words: Str) -> Bool { words.ends_with("are trapped.") }

// A plain model of the line. It has the last news that the player was told, and when.
type Told { words: Text, at: F64 }

fn Told.is_due(self, round: Round) -> Bool {
  age = round.seconds - @at
  if round.lesson is not none { return false }
  if @words.starts_with("Wait") or @words.starts_with("You skipped") { return age < 1.5 }
  is_anyone_warned = List.filled_by(round.field.families, i => round.warns_of(i)).has(true)
  age < if is_anyone_warned { 2.0 } else { 5.0 }
}

fn expect_line(round: Round, told: Told?) {
  if told is some(last) and last.is_due(round) {
    expect line(round) == last.words
  } else if round.lesson is not none {
    expect line(round).starts_with("The gold wall")
  } else {
    expect line(round) == small_talk(round) or line(round).starts_with("This row would seal in")
  }
}

// Returns how many presses had something to report while a trapping was on show.
fn play_sloppily(field: Field, seed: Int) -> Int {
  var round = Round(field, seed), rng = random.new(seed), untold = 0
  var told: Told? = none
  while not round.game.maze.is_finished() {
    heard = round.news.items.size
    is_busy = is_trapping(line(round))
    is_tempted = is_busy or round.lesson is not none or advice.should_press(round.game)
    is_press = rng.chance(if is_tempted { 0.15 } else { 0.01 })
    if is_press { round.press() } else { round.advance(0.1) }
    for news in round.news.items[heard..] {
      if is_press and is_busy {
        untold += 1
      } else {
        told = Told { words: describe(news.what).text, at: news.at }
      }
    }

    if is_press and is_busy { expect is_trapping(line(round)) }
    expect_line(round, told)
  }

  untold
}

test "however a player presses, a trapping stays up for its time, and any other press is told" {
  set_time_limit(120s)
  field = each(Field.all)
  expect List.filled_by(8, seed => play_sloppily(field, seed)).sum() > 0
}

test "a press in a trapping's last moment isn't told afterward, but the next press is" {
  var round = Round(:patch, 3)
  while not is_trapping(line(round)) { round.advance(0.01) }
  round.advance(4.9)
  round.press()
  expect round.news.items.size == 2 and line(round) == "The Abaras are trapped."
  round.advance(0.2)
  expect line(round) == "This row would seal in the Brennans!"
  round.press()
  expect line(round) == "Wait until a wall turns gold."
}

test "only a Wild Field's name has a number, with no commas or leading zeros" {
  names = [0, 4821, 999_999, 1_000_007].map(seed => name(Round(:wild, seed)))
  expect names == ["Wild Field 0", "Wild Field 4821", "Wild Field 999999", "Wild Field 7"]
  for field in Field.all {
    if field.seed is some(seed) { expect name(Round(field, seed)) == field.title }
  }
}
