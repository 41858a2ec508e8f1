// A Wild Field's number, and the seed that it stands for.
import unicode
import ./rehearsal { can_be_won }

pub const number_count = 1_000_000

pub type WildNumber = Int where 0 <= it < number_count

// A seed that can't be won is passed over for the next that ends in the same six digits, so every
// number has a fair field of its own. Most seeds can be won, so this seldom tries more than two.
pub fn fair_seed(number: WildNumber) -> Int {
  claim can_be_won(:wild, result)

  var seed: Int = number
  while not can_be_won(:wild, seed) { seed += number_count }
  seed
}

pub fn number_of(seed: Int) -> WildNumber { seed.floor_mod(number_count) }

// Spaces at either end and leading zeros are ignored.
pub fn parse_number(typed: Str) -> WildNumber? {
  WildNumber.of(try unicode.trim(typed).bytes.parse_digits(10))
}
