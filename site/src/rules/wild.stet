// A Wild Field's number, and the seed that it stands for.
import unicode
import ./rehearsal { can_be_won }

pub const number_count = 1_000_000

pub type WildNumber = Int where 0 <= it < number_count

// A seed that can't be won is passed over for the next that ends in the same six digits, so every
// number has a fair field of its own. Most seeds can be won, so this seldom tries more than two.
pub fn fair_seed(number: WildNumber) -> Int {
  claim can_be_won(:wild, result)

  // The round shows the number that was asked for, and so no two numbers share a seed.
  claim number_of(result) == number

  var seed: Int = number
  while not can_be_won(:wild, seed) { seed += number_count }
  seed
}

pub fn number_of(seed: Int) -> WildNumber { seed.floor_mod(number_count) }

// Spaces at either end and leading zeros are ignored.
pub fn parse_number(typed: Str) -> WildNumber? {
  spec digits = unicode.trim(typed).bytes
  spec is_number = not digits.is_empty() and every byte in digits { '0' <= byte <= '9' }
  claim (result is not none) == (is_number and value_of_digits(digits, 10) <= 999_999)
  claim if result is some(number) { number == value_of_digits(digits, 10) }

  WildNumber.of(try unicode.trim(typed).bytes.parse_digits(10))
}

// Every number can be typed just as a round shows it.
pub proof fn reads_back(number: WildNumber) { claim parse_number("{number}") == number }
