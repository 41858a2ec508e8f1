// Where a Wild Field's seed comes from. It's a port so that a test can choose an unlucky one.
pub port Luck {
  draw_seed() -> Int
}

pub data RandomLuck {}

pub RandomLuck is Luck {
  fn draw_seed(self) -> Int { Random.below(1_000_000) }
}
