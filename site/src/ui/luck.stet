import ../rules/wild { WildNumber, number_count }

// Where a new Wild Field's number comes from. It's a port so that a test can choose an unlucky one.
pub port Luck {
  draw_number() -> WildNumber
}

pub data RandomLuck {}

pub RandomLuck is Luck {
  fn draw_number(self) -> WildNumber { Random.below(number_count) }
}
