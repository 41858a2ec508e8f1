// What's beside the finished maze.
import ../play/narration
import ../rules/fields { Field }
import ./going_back { GoBackButton }
import ./leaving { LeaveButton }
import ./rating { Rosette, Star, rosette_label }
import ./roster { Roster }
import ./saving { SaveButton }
import ./session

const goals: List<Text> = ["Someone out", "Everyone out", "All together"]

pub view Results() {
  live field = session.round.field
  live stars = session.round.stars()

  <header>
    <GoBackButton/>
    <hgroup>
      <h1>{narration.headline(session.round)}</h1>
      <p class="tally">{narration.tally(session.round)}</p>
    </hgroup>
  </header>
  <div class="goals" role="img" aria-label="{@stars} of 3 stars">
    for i, goal in goals key i {
      <div><Star is_earned={i < @stars}/><small>{goal}</small></div>
    }
  </div>
  if session.round.earns_rosette() {
    <p class="prize"><Rosette/><span aria-hidden="true">{rosette_label}</span></p>
  }
  <Roster/>
  <div class="controls">
    <SaveButton/>
    if @stars >= 2 {
      next = @field.next() else Field.wild
      <LeaveButton class="primary big" autofocus on.leave={session.start(next)}>
        "Next: {next.title}"
      </LeaveButton>
      <LeaveButton on.leave={session.start_over()}>"Play again"</LeaveButton>
    } else {
      <LeaveButton class="primary big" autofocus on.leave={session.start_over()}>
        "Try again"
      </LeaveButton>
    }
    <LeaveButton on.leave={session.leave()}>"All fields"</LeaveButton>
  </div>
}
