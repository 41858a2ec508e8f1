// The state of the page, and everything that the player can do to it.
import ../play/round { Round }
import ../play/still { Still, first_row_to_show }
import ../rules/fields { Field }
import ../rules/rehearsal
import ../rules/wild { WildNumber }
import ./luck { Luck }
import ./records
import ./settings
import ./sound

const hurried_speed = 3.5
const slow_speed = 0.6
const time_to_come_back = 1s

pub type Phase =
  | choosing
  | playing
  | paused
  | over
  // The row is the one on show. Cancel returns to the results or to a pause.
  | looking_back(row: Int, is_from_results: Bool)

// It's the same for every row that's looked at. The style sheet knows a phase by it.
pub table name_of(phase: Phase) -> Literal {
  :choosing           => "choosing"
  :playing            => "playing"
  :paused             => "paused"
  :over               => "over"
  :looking_back(_, _) => "looking_back"
}

// Several of these can be holding to hurry at once, and each lets go by itself.
pub type Holder = key(code: Text) | pointer(id: Int)

pub var phase = Phase.choosing
pub var round = demonstration()
var holders = Set<Holder>()

// After a resume, the tractor stands until this time.
var stands_until = MonotonicTime.distant_past()

pub live looked_at: Still? = if @phase is :looking_back(row, _) { Still(@round, row) } else { none }

pub live shown = @looked_at?.round else @round

pub live is_hurrying = not @holders.is_empty()
live speed = if @is_hurrying { hurried_speed } else if settings.is_slow { slow_speed } else { 1.0 }

// The last wall settles the stars and the rosette, and from then on no way to leave loses them.
tested claim if @phase != :choosing and @round.game.maze.is_finished() {
  records.best(@round.field) >= @round.stars()
    and (records.has_rosette(@round.field) or not @round.earns_rosette())
}

// It starts part of the way in, so that the first screen has a maze with several groups to show.
fn demonstration() -> Round {
  var sample = Round(:hollow, 44, is_demonstration: true)
  sample.advance(36.0)
  sample
}

pub fn start(field: Field) {
  // A field gets its own seed, or else one that has been played through and won.
  claim before Round.new(chosen, seed, _) {
    chosen == field
      and if field == :wild { rehearsal.can_be_won(field, seed) } else { field.seed == seed }
  }

  // The number that a new Wild Field shows is one that leads to its seed.
  claim if field == :wild {
    @round.wild_number() is some(shown) and @round.seed == wild.fair_seed(shown)
  }

  if field == :wild { return start_wild(Luck.draw_number()) }
  begin(Round(field, field.seed else panic("a set field has a seed")))
}

pub fn start_wild(number: WildNumber) {
  claim @round.wild_number() == number and @round.seed == wild.fair_seed(number)

  begin(Round(:wild, wild.fair_seed(number)))
}

pub fn start_over() {
  claim @round.field == old @round.field and @round.seed == old @round.seed

  begin(Round(@round.field, @round.seed))
}

pub fn retry() {
  claim if old @phase is :looking_back(row, _) {
    @round.is_retry_of(old @round, row) and @phase == :playing
  }

  if @phase is :looking_back(row, _) { begin(@round.retry_from(row)) }
}

fn begin(take fresh: Round) {
  @round = fresh
  @phase = :playing
  @holders.clear()
  @stands_until = MonotonicTime.distant_past()
}

pub fn leave() {
  @round = demonstration()
  @phase = :choosing
}

pub fn press() {
  claim if old @phase != :playing { identical(@round, old @round) }

  // A finger that lands on the field may be starting a pinch, so that alone never ends a pause.
  claim if old @phase != :playing { @phase == old @phase }

  if @phase != :playing { return }
  heard = @round.news.items.size
  @round.press()
  announce_news(heard)
}

pub fn hurry(holder: Holder) {
  if @phase == :playing { @holders.add(holder) }
}

pub fn let_go(holder: Holder) { _ = @holders.swap_remove(holder) }

pub fn pause() {
  claim identical(@round, old @round)

  if @phase == :playing { @phase = :paused }
  @holders.clear()
}

pub fn resume() {
  claim identical(@round, old @round)

  if @phase != :paused { return }
  @phase = :playing
  @stands_until = Clock.monotonic() + time_to_come_back
}

pub fn go_back() {
  claim identical(@round, old @round)

  if @phase is :choosing | :looking_back(_, _) { return }
  pause()
  @phase = :looking_back(first_row_to_show(@round), @phase == :over)
}

pub fn can_step(rows: Int) -> Bool {
  @phase is :looking_back(row, _) and @round.can_go_back_to(row + rows)
}

pub fn step(rows: Int) {
  claim identical(@round, old @round)

  if @phase is :looking_back(row, is_from_results) and can_step(rows) {
    @phase = :looking_back(row + rows, is_from_results)
  }
}

pub fn stop_looking() {
  claim identical(@round, old @round)

  if @phase is :looking_back(_, is_from_results) {
    @phase = if is_from_results { :over } else { :paused }
  }
}

pub fn advance(seconds: F64) {
  claim if old @phase is :paused | :looking_back(_, _) { identical(@round, old @round) }

  match @phase {
    :choosing if Window.matches_media("(prefers-reduced-motion: reduce)") => {}
    :choosing => {
      @round.advance(seconds)
      if @round.is_over() { @round = demonstration() }
    }
    :playing => play_on(seconds)
    :paused | :looking_back(_, _) => {}
    :over => @round.advance(seconds)
  }
}

fn play_on(seconds: F64) {
  (heard, was_planting) = (@round.news.items.size, not @round.game.maze.is_finished())
  pass_frame(seconds, Clock.monotonic())
  if was_planting and @round.game.maze.is_finished() { records.keep(@round) }
  announce_news(heard)
  if @round.is_over() { finish() }
}

// The tractor drives for just the part of a frame that's after its time to stand. That goes by the
// clock, so neither its speed nor a stall can change it.
fn pass_frame(seconds: F64, now: MonotonicTime) {
  claim if now <= old @stands_until { @round.has_stood_since(old @round) }

  driving = if now <= @stands_until {
    0.0
  } else {
    min(seconds, (now - @stands_until).float_seconds())
  }

  @round.advance((seconds - driving) * @speed, is_driving: false)
  if driving > 0.0 { @round.advance(driving * @speed) }
}

fn announce_news(heard: Size) {
  for news in @round.news.items[heard..] { sound.announce(news.what) }
}

fn finish() {
  @phase = :over
  sound.fanfare(@round.stars())
}

task pause_when_unwatched {
  loop {
    await Window.wait_for(["blur", "visibilitychange"])
    pause()
  }
}
