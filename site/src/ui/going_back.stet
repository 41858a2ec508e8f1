// The controls for looking back.
import widgets/shortcuts { KeyCaps }
import ./session

// This goes in the panel's first corner, which is the furthest from the pedals and from Pause.
pub view GoBackButton() {
  <button class="go-back" aria-label="Go back" aria-keyshortcuts="R" on.click={session.go_back()}>
    "Go back" <KeyCaps keys="r"/>
  </button>
}

pub view CancelButton() {
  <button aria-keyshortcuts="Escape" on.click={session.stop_looking()}>"Cancel"</button>
}

pub view RowChooser() {
  <StepButton step={-1} aria-keyshortcuts="ArrowLeft">"Earlier"</StepButton>
  <StepButton step={1} aria-keyshortcuts="ArrowRight">"Later"</StepButton>
}

view StepButton(step: Int, children: view(), ...button) {
  <button disabled={not session.can_step(step)} on.click={session.step(step)} ...>
    children()
  </button>
}
