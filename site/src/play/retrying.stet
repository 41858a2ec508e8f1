// The starts of rows that a round keeps, and how a round goes on from one.
part of round

// This is all that a retry restores, from the moment when a row's plan first appeared. Neither it
// nor Round has defaults, so the compiler asks for a new field in the three functions below.
type RowStart {
  game: Game,
  walkers: List<Walker>,
  rng: Rng,
  seconds: F64,
  news: Newsreel,
  taught: List<Lesson>,
}

fn first_start(field: Field, seed: Int) -> RowStart {
  var game = planter.start_game(field, seed)
  game.add_to_plan(planter.plan_row(game, field, seed))
  walkers = List.filled_by(field.families, number => Walker(number, game.families[number].gate()))
  RowStart { game, walkers, rng: random.new(seed), seconds: 0.0, news: Newsreel(), taught: [] }
}

fn Round.start_row(edit self) {
  proved require @lesson is none and @game.plan.is_empty()
  claim @row_starts.size == old @row_starts.size + 1
  claim identical(@row_starts[@row_starts.size - 1].game, @game)

  @game.add_to_plan(planter.plan_row(@game, @field, @seed))
  @outlooks = survey(@game)
  @row_starts.push(RowStart {
    game: @game,
    walkers: @walkers,
    rng: @rng,
    seconds: @seconds,
    news: @news,
    taught: @taught,
  })
}

// Every round is made here, whether it's new or a retry. It's at the last of its starts.
fn round_from(
  take row_starts: List<RowStart>,
  field: Field,
  seed: Int,
  is_demonstration: Bool,
  retries: Size,
) -> Round {
  proved require row_starts.size >= 1
    and are_past_of(row_starts, row_starts[row_starts.size - 1].game)

  RowStart { game, walkers, rng, seconds, news, taught } = row_starts[row_starts.size - 1]
  Round {
    field,
    seed,
    game,
    walkers,
    outlooks: survey(game),
    tractor: Tractor { leg: if row_starts.size == 1 { :starting } else { :turning } },
    seconds,
    last_sown_at: seconds,
    news,
    lesson: none,
    taught,
    is_demonstration,
    rng,
    row_starts,
    retries,
  }
}

pub fn Round.can_go_back_to(self, row: Int) -> Bool {
  head_start <= row < head_start + @row_starts.size
}

// A new round, which goes on from the start of one of this round's rows.
pub fn Round.retry_from(self, row: Int) -> Round {
  require @can_go_back_to(row)
  claim result.is_retry_of(self, row)

  retries = if row == head_start { 0 } else { @retries + 1 }
  round_from(@row_starts[..=row - head_start], @field, @seed, @is_demonstration, retries)
}

// Whether this has the maze, plan, tokens, trappings and routes that the other had at the start of
// the row, and can go back to the same starts as far as that, and to no others.
pub spec fn Round.is_retry_of(self, other: Round, row: Int) -> Bool {
  other.can_go_back_to(row)
    and identical(@game, other.row_starts[row - head_start].game)
    and identical(@row_starts[..], other.row_starts[..=row - head_start])
    and @field == other.field
    and @seed == other.seed
    and @retries == if row == head_start { 0 } else { other.retries + 1 }
}

// Whether these are the starts of all the rows that have led to the game.
spec fn are_past_of(starts: [RowStart], game: Game) -> Bool {
  width = game.maze.slots_per_row()

  // They're its own past, in order, with nothing that was given up.
  is_own_past = every i, later in starts {
    game.grew_from(later.game) and every j in 0..i { later.game.grew_from(starts[j].game) }
  }

  // Each has the rows before its own planted, and just its own row planned.
  are_in_place = every i, start in starts {
    start.game.maze.sown.size == (head_start + i) * width and start.game.plan.size == width
  }

  // There's one for every row that has been planned since the head start.
  are_all = game.maze.sown.size + game.plan.size == (head_start + starts.size) * width
  is_own_past and are_in_place and are_all
}

spec fn Round.keeps_past_of(self, earlier: Round) -> Bool {
  @retries == earlier.retries
    and @field == earlier.field
    and @seed == earlier.seed
    and @row_starts.size >= earlier.row_starts.size
    and every i, start in earlier.row_starts { identical(@row_starts[i], start) }
}
