// The state of the page, and everything that the player can do to it.
import ../play/round { Round }
import ../rules/fields { Field }

pub var round = demonstration()

// It starts part of the way in, so that the first screen has a maze to show.
fn demonstration() -> Round {
  var shown = Round(:hollow, Field.hollow.seed else panic("it has a seed"), is_demonstration: true)
  shown.advance(36.0)
  shown
}

pub fn advance(seconds: F64) {
  @round.advance(seconds)
  if @round.is_over() { @round = demonstration() }
}
