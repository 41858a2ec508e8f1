import codec
import sha256
import ./advice
import ./game { Game }
import ./rehearsal { rehearse }
import ./sketches { sketch_of }

test "a seed that can't be won is passed over, for one that no other number has" {
  expect not can_be_won(:wild, 7)
  expect [7, 8, 33].map(number => fair_seed(number)) == [1_000_007, 8, 3_000_033]
  expect [1_000_007, 8, 3_000_033].map(number_of) == [7, 8, 33]
}

fn fingerprint(game: Game) -> Text {
  walls = List.filled_by(12, row => sketch_of(game, row)).join("\n")
  codec.hex(sha256.sha256(walls.bytes)[..4])
}

// Players keep these numbers. If this fails, then a change to the planter, the advice, the
// rehearsal or the random numbers has given their fields other walls, so undo that and leave these
// as they are.
test "a number has the maze that it always had, with no openings and with a careful player's" {
  (number, idle, careful) = each(
    (0, "31fe1f6c", "edcd4658"),
    (7, "94cf57a0", "fbad3b30"),
    (33, "0214992f", "3613db13"),
    (42, "9d4c531d", "c9221919"),
    (4821, "f92727b2", "f267d7ec"),
    (73052, "634df992", "70752102"),
    (999999, "cca5a809", "aaf21d69"),
  )
  seed = fair_seed(number)
  expect fingerprint(rehearse(:wild, seed, _ => false)) == idle
  expect fingerprint(rehearse(:wild, seed, game => advice.should_press(game))) == careful
}

test "spaces at either end and leading zeros are ignored" {
  typed = each("4821", " 004821 ", "0004821", "\t4821\u{a0}", "{"0".repeat(10_000)}4821")
  expect parse_number(typed) == 4821
  expect parse_number("0") == 0 and parse_number("000000") == 0
  expect parse_number("999999") == 999_999
}

test "nothing else is a number" {
  for typed in ["", " ", "+42", "-0", "4.0", "1e3", "0x1f", "4_821", "0 1", "４２", "01000000"] {
    expect (typed, parse_number(typed)) == (typed, none)
  }

  expect parse_number("9".repeat(10_000)) is none
}
