// A player for rounds with no page, who makes some of the right presses and a few wrong ones.
import random { Rng }
import ../play/round { Round }
import ../rules/advice

// Care is the chance of taking the advice now, and slips is that of pressing for no reason. The
// coach is always obeyed, since it would wait forever.
pub fn press_half_carefully(edit round: Round, edit rng: Rng, care: F64 = 0.5, slips: F64 = 0.01) {
  is_careful = rng.chance(care) and advice.should_press(round.game)
  if is_careful or round.lesson is not none or rng.chance(slips) { round.press() }
}
