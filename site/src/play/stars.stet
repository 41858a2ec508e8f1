// What a round earns.
part of round

pub type Stars = Int where 0 <= it <= 3

// One star is for getting anyone out, two for everyone, and three if they're all reunited too.
pub fn Round.stars(self) -> Stars {
  spec is_anyone_free = any family in @game.families { reaches_edge(@game.maze, family.cell()) }
  spec is_everyone_free = every family in @game.families { reaches_edge(@game.maze, family.cell()) }
  claim (result == 1) == (is_anyone_free and not is_everyone_free)
  claim (result >= 2) == is_everyone_free
  claim (result == 3) == (is_everyone_free and @game.is_one_group())

  if @game.free_count() < @game.families.size { return min(@game.free_count(), 1) }
  if @outlooks.all(outlook => outlook.leader == 0) { 3 } else { 2 }
}

pub fn Round.earns_rosette(self) -> Bool { @stars() == 3 and @retries == 0 }
