// A round is a game as it unfolds in time. It can change the game only through the game's own
// rules. Its parts have the starts of rows that a retry goes back to, and the stars.
import random { Rng }
import ../rules/advice
import ../rules/fields { Field, head_start }
import ../rules/game { Game, Reunion, is_in_reach }
import ../rules/maze { Maze, Slot }
import ../rules/passages { reaches_edge, way_between }
import ../rules/planter
import ../rules/wild { WildNumber }
import ./coach { Lesson }
import ./newsreel { Happening, News, Newsreel }
import ./outlook { Outlook, are_current, survey }
import ./tractor { Leg, Tractor }
import ./walkers { Walker }

part retrying, stars

const longest_tick = 0.04

// With nobody left to save, the tractor finishes the maze this many times faster.
const hopeless_speedup = 14.0

// A field that changes during play belongs in RowStart too, unless it can be worked out from that.
pub type Round {
  pub readonly field: Field,
  pub readonly seed: Int,
  pub readonly game: Game,
  pub readonly walkers: List<Walker>,
  pub readonly outlooks: List<Outlook>,
  pub readonly tractor: Tractor,
  pub readonly seconds: F64,
  pub readonly last_sown_at: F64,
  pub readonly news: Newsreel,
  // While there's a lesson, the tractor waits beside its wall for a press.
  pub readonly lesson: Lesson?,
  taught: List<Lesson>,
  // A demonstration makes its own presses.
  is_demonstration: Bool,
  rng: Rng,
  // There's one for each row that has started, after the head start.
  row_starts: List<RowStart>,
  // How many retries have led here since the field last started from its beginning.
  pub readonly retries: Size,
}
  // The colors, the roster and the stars go by the outlooks, which are never out of date.
  claim are_current(@outlooks, @game)
  // The coach never waits for a press that would be refused.
  claim if @lesson is not none {
    @tractor.leg == :passing and @game.tokens > 0 and @game.plan.first() == :corn
  }
  // The starts that are kept are this round's own, and it has one for every row so far.
  claim are_past_of(@row_starts, @game)
  // None of them ever changes, and nor does the count of retries.
  claim every method { @keeps_past_of(old self) }
  // Neither a press nor the passing of time undoes anything.
  claim every method {
    @game.grew_from(old @game) and @is_demonstration == old @is_demonstration
  }
  // Without a press from the player, the tractor sows just what it showed, and no token is spent.
  claim every method except [press] { @is_demonstration or @game.kept_to_plan(old @game) }
  // Only a trapping or a reunion is told as time passes, so a press's words never turn up later.
  claim every method except [press] {
    @is_demonstration
      or identical(@news.bulletin, old @news.bulletin)
      or @news.bulletin?.what is some(:trapped(_, _) | :reunited(_, _))
  }

pub fn Round.new(field: Field, seed: Int, is_demonstration: Bool = false) -> Round {
  claim result.field == field and result.seed == seed
  claim result.is_demonstration == is_demonstration and result.retries == 0
  claim result.row_starts.size == 1 and identical(result.row_starts[0].game, result.game)

  round_from([first_start(field, seed)], field, seed, is_demonstration, 0)
}

// The claims about the page need to know that there's such a thing as a round.
pub spec fn example() -> Round {
  var game = Game(Maze(1, 2), [], 0)
  game.add_to_plan([false, false])
  Round {
    field: :furrow,
    seed: 0,
    game,
    walkers: [],
    outlooks: [],
    tractor: Tractor {},
    seconds: 0.0,
    last_sown_at: 0.0,
    news: Newsreel(),
    lesson: none,
    taught: [],
    is_demonstration: false,
    rng: random.new(0),
    row_starts: [],
    retries: 0,
  }
}

// It's read from the seed, so whatever keeps the field keeps its number. A set field has none.
pub fn Round.wild_number(self) -> WildNumber? {
  if @field == :wild { wild.number_of(@seed) } else { none }
}

// A round ends once the field is at rest, since its picture can be saved from then on.
pub fn Round.is_over(self) -> Bool {
  @tractor.leg == :gone
    and @walkers.count(walker => walker.whereabouts == :out and not walker.is_moving())
      == @game.free_count()
    and @news.is_acted_out(@seconds)
}

// Whether the player is told that the plan would seal this family in.
pub fn Round.warns_of(self, number: Int) -> Bool {
  @field.help is :coach | :warnings and @outlooks[number].is_threatened
}

pub fn Round.in_danger(self) -> List<Int> { @families_where(number => @warns_of(number)) }

// The news that the player is being told now. A lesson comes before any news.
pub fn Round.news_on_show(self) -> Happening? {
  if @lesson is not none { return none }
  @news.on_show(@seconds, @in_danger().is_empty())
}

// Where an item of the plan will be sown.
pub fn Round.slot_in_plan(self, at: Size) -> Slot {
  claim @game.maze.turn_of(result) == @game.maze.sown.size + at
  claim 0 <= result.place < @game.maze.slots_per_row()

  @game.maze.slot_of(@game.maze.sown.size + at)
}

// The wall that's in the tractor's reach. It can't reach any while it's turning.
fn Round.target(self) -> Slot? {
  if @tractor.leg != :passing { return none }
  @slot_in_plan(try @game.target())
}

// The wall that a press would leave out. The canvas and the button both go by this.
pub fn Round.gold_wall(self) -> Slot? {
  spec can_press = @tractor.leg == :passing and @game.tokens > 0
  claim (result is not none)
    == (can_press and any at in 0..@game.plan.size { is_in_reach(@game.plan, at) })
  claim every at in 0..@game.plan.size {
    (result == @slot_in_plan(at)) == (can_press and is_in_reach(@game.plan, at))
  }

  if @game.tokens > 0 { @target() } else { none }
}

pub fn Round.press(edit self) {
  spec gold = old @gold_wall()

  // The gold wall is left out, and no other, for one token.
  claim @game.plan.size == old @game.plan.size
  claim every at, before in old @game.plan {
    @game.plan[at] == if gold == old @slot_in_plan(at) { :opening } else { before }
  }

  claim if gold is none {
    identical(@game, old @game)
  } else {
    @game.tokens == old @game.tokens - 1
  }

  claim identical(@game.maze, old @game.maze) and @game.families == old @game.families

  // Once the tractor has turned onto a row, a token always buys the wall that's next to be sown.
  claim if old @tractor.leg == :passing
      and old @game.tokens > 0
      and old @game.plan.first() == :corn {
    @game.plan.first() == :opening
  }

  // Whatever the player is told about a press is true.
  claim every i in old @news.items.size..@news.items.size {
    match @news.items[i].what {
      :opened(slot) => gold == slot
      :out_of_tokens => old @game.tokens == 0
      :out_of_reach => gold is none and old @game.tokens > 0
      else => false
    }
  }

  // What a press reports is put into words at once, unless that would hide the news of a trapping.
  claim if @news.items.size == old @news.items.size or old @news_on_show() is some(:trapped(_, _)) {
    identical(@news.bulletin, old @news.bulletin)
  } else {
    identical(@news.bulletin, @news.items.last())
  }

  claim identical(@seconds, old @seconds)

  // This comes first, since the press may end a lesson or a warning that had replaced the news.
  on_show = @news_on_show()
  if @target() is some(slot) {
    if @lesson.take() is some(learned) { @taught.push(learned) }
    what: Happening = if @game.press() { :opened(slot) } else { :out_of_tokens }
    @news.report_press(News { what, at: @seconds }, on_show)
    @outlooks = survey(@game)
  } else if not @game.maze.is_finished() and not @game.plan.has(:opening) {
    what: Happening = if @game.tokens == 0 { :out_of_tokens } else { :out_of_reach }
    @news.report_press(News { what, at: @seconds }, on_show)
  }
}

// The families walk and the news ages even while the tractor stands.
pub fn Round.advance(edit self, seconds: F64, is_driving: Bool = true) {
  claim is_driving or @has_stood_since(old self)

  var left = seconds
  while left > 0.0 {
    invariant @game.grew_from(old @game) and @is_demonstration == old @is_demonstration
    invariant is_driving or @has_stood_since(old self)

    tick = min(left, longest_tick)
    left -= tick
    @seconds += tick
    if is_driving {
      @drive(if @game.free_count() == 0 { tick * hopeless_speedup } else { tick })
    }

    @move_families(tick)
  }
}

// Whether the tractor is where it was, and the maze, the plan and the tokens are as they were.
pub spec fn Round.has_stood_since(self, earlier: Round) -> Bool {
  identical(@tractor, earlier.tractor)
    and identical(@game.maze, earlier.game.maze)
    and @game.plan == earlier.game.plan
    and @game.tokens == earlier.game.tokens
}

fn Round.move_families(edit self, seconds: F64) {
  claim @game.only_walked_since(old @game)

  for edit walker in @walkers { walker.advance(seconds, edit @game, edit @rng) }

  proof outlook.walking_changes_nothing(@outlooks, old @game, @game)
}

fn Round.drive(edit self, seconds: F64) {
  var spent = @tractor.progress * @leg_seconds() + seconds
  while @lesson is none and spent >= @leg_seconds() {
    spent -= @leg_seconds()
    @tractor.leg = @finish_leg()
    if @target() is not none { @consider_wall() }
  }

  @tractor.progress = min(spent / @leg_seconds(), if @lesson is none { 1.0 } else { 0.5 })
}

fn Round.consider_wall(edit self) {
  proved require @tractor.leg == :passing

  if @is_demonstration {
    if advice.should_press(@game) { @press() }
  } else if @field.help == :coach
      and coach.lesson_at(@game) is some(next)
      and not @taught.has(next) {
    @lesson = next
  }
}

fn Round.leg_seconds(self) -> F64 { @tractor.leg.seconds(@field.pace) }

// Returns the leg that comes next.
fn Round.finish_leg(edit self) -> Leg {
  proved require @lesson is none

  // What's kept is the game as it is when the turn onto a row begins.
  claim if result == :turning { identical(@row_starts.last()?.game, some(@game)) }

  if @game.maze.is_finished() { return :gone }
  if @tractor.leg == :passing { @sow() }
  if @game.maze.is_finished() { return :leaving }
  if not @game.plan.is_empty() { return :passing }
  @start_row()
  :turning
}

fn Round.sow(edit self) {
  proved require @lesson is none and @tractor.leg == :passing

  @last_sown_at = @seconds
  (slot, were_trapped) = (@slot_in_plan(0), @trapped_families())
  reunion = @game.sow()
  @outlooks = survey(@game)
  if reunion is some(pair) { @bring_together(pair) }
  newly_trapped = @trapped_families().filter(number => not were_trapped.has(number))
  if not newly_trapped.is_empty() {
    @news.report(News { what: :trapped(newly_trapped, slot), at: @seconds })
  }
}

fn Round.trapped_families(self) -> List<Int> {
  @families_where(number => @game.families[number].is_trapped)
}

pub fn Round.families_where(self, is_wanted: fn(Int) -> Bool) -> List<Int> {
  List.filled_by(@game.families.size, number => number).filter(is_wanted)
}

// The two families run toward each other, and stop side by side.
fn Round.bring_together(edit self, pair: Reunion) {
  (start, end) = (@game.families[pair.first].cell(), @game.families[pair.second].cell())
  var way = way_between(@game.maze, start, end) else panic("reunited families are connected")
  way.insert(0, start)
  half = way.size / 2
  @walkers[pair.first].run_along(way[1..half])
  @walkers[pair.second].run_along(way[half..way.size - 1].reversed())
  @news.report(News { what: :reunited(pair, way), at: @seconds })
}
