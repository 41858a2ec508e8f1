// The controls for looking back, and for retrying.
import widgets/shortcuts { KeyCaps }
import ./leaving { LeaveButton }
import ./session

// This goes in the panel's first corner, which is the furthest from the pedals and from Pause.
pub view GoBackButton() {
  <button class="go-back" aria-label="Go back" aria-keyshortcuts="R" on.click={session.go_back()}>
    "Go back" <KeyCaps keys="r"/>
  </button>
}

pub view CancelButton() {
  <button aria-keyshortcuts="Escape" on.click={session.stop_looking()}>"Cancel"</button>
}

pub view RowChooser(row: Int) {
  <StepButton step={-1} aria-keyshortcuts="ArrowLeft">"Earlier"</StepButton>
  <StepButton step={1} aria-keyshortcuts="ArrowRight">"Later"</StepButton>
  <LeaveButton class="primary big" autofocus on.leave={session.retry()}>
    "Retry from row {row + 1}"
  </LeaveButton>
}

view StepButton(step: Int, children: view(), ...button) {
  <button disabled={not session.can_step(step)} on.click={session.step(step)} ...>
    children()
  </button>
}
