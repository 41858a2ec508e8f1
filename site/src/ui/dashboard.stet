// What's beside the field during a round.
import icons { Icon }
import widgets/shortcuts { KeyCaps }
import ../play/narration
import ./going_back { CancelButton, GoBackButton, RowChooser }
import ./leaving { LeaveButton }
import ./pointers
import ./roster { Roster }
import ./session
import ./settings { Switches }

pub view Dashboard() {
  live field = session.round.field
  live row_number = min(session.shown.game.maze.finished_rows() + 1, @field.rows)
  live remark = if session.looked_at is some(still) {
    narration.hindsight(still)
  } else {
    narration.commentary(session.round)
  }

  <header>
    if session.phase is not :looking_back(_, _) { <GoBackButton/> }
    <hgroup>
      <h1>{narration.name(session.round)}</h1>
      <p class="progress">"Row {@row_number} of {@field.rows}"</p>
    </hgroup>
    if session.phase == :playing {
      <button class="icon" aria-label="Pause" aria-keyshortcuts="P" on.click={session.pause()}>
        <Icon name={icons.pause}/>
      </button>
    } else if session.phase is :looking_back(_, _) {
      <CancelButton/>
    }
  </header>
  <Purse tokens={session.shown.game.tokens}/>
  <p role="status" class="remark tone-{@remark.tone.name}">{@remark.text}</p>
  <Roster/>
  <div class="controls">
    match session.phase {
      :paused => <PauseMenu/>
      :looking_back(row, _) => <RowChooser row={row}/>
      else => <Pedals/>
    }
  </div>
}

view Purse(tokens: Int) {
  <div class="purse">
    <strong>{tokens.with_noun("token", "tokens")}</strong>
    for i in 0..tokens key i { <span class="token"></span> }
  </div>
}

// Timing matters, so a pointer acts as it goes down. A click that has no count is a keyboard's.
view Pedals() {
  <button
    class="skip big"
    class.ready={session.round.gold_wall() is not none}
    aria-label="Skip the wall"
    on.pointerdown={if pointers.is_meant(event) { session.press() }}
    on.click={if event.click_count == 0 { session.press() }}
  >
    "Skip the wall" <KeyCaps keys="space"/>
  </button>
  <button
    class="hurry"
    aria-label="Hold to hurry"
    aria-pressed={session.is_hurrying}
    on.keydown.enter={session.hurry(:key(event.code))}
    on.pointerdown={if pointers.is_meant(event) { session.hurry(:pointer(event.id)) }}
    on.pointerup={session.let_go(:pointer(event.id))}
    on.pointerleave={session.let_go(:pointer(event.id))}
    on.pointercancel={session.let_go(:pointer(event.id))}
  >
    "Hold to hurry" <KeyCaps keys="f"/>
  </button>
}

view PauseMenu() {
  <button
    class="primary big"
    autofocus
    on.click={
      pointers.ignore_repeat_of(event)
      session.resume()
    }
  >
    "Resume"
  </button>
  <LeaveButton on.leave={session.start_over()}>"Start over"</LeaveButton>
  <LeaveButton on.leave={session.leave()}>"All fields"</LeaveButton>
  <Switches/>
}
