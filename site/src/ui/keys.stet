// The keyboard.
import browser
import widgets/shortcuts { Command }
import ./session

type Order = press | hurry | pause | resume | go_back | earlier | later | cancel

const go_back = Command { id: Order.go_back, label: "Go back", keys: "r" }

const while_playing: List<Command<Order>> = [
  Command { id: Order.press, label: "Skip the gold wall", keys: "space" },
  Command { id: Order.hurry, label: "Hold to hurry", keys: "f" },
  Command { id: Order.pause, label: "Pause", keys: "p" },
  go_back,
]

const while_paused: List<Command<Order>> = [
  Command { id: Order.resume, label: "Resume", keys: "p" },
  Command { id: Order.resume, label: "Resume", keys: "space" },
  go_back,
]

const at_the_results: List<Command<Order>> = [go_back]

const while_looking_back: List<Command<Order>> = [
  Command { id: Order.earlier, label: "Earlier", keys: "left" },
  Command { id: Order.later, label: "Later", keys: "right" },
  Command { id: Order.cancel, label: "Cancel", keys: "escape" },
]

var listener = shortcuts.Listener()

pub fn key_down(event: KeyEvent) {
  // A held key would click whichever button has the focus, and so spend tokens or skip the results.
  if event.repeat and event.key is "Enter" | " " { event.prevent_default() }
  commands = match session.phase {
    :playing => while_playing
    // Space is left to the button or the switch that has the focus, which is Resume at first.
    :paused if event.key == " " and is_control_focused() => return
    :paused => while_paused
    :over => at_the_results
    :looking_back(_, _) => while_looking_back
    :choosing => return
  }

  order = @listener.press(in_latin(event), commands) else return
  if event.repeat { return }
  match order {
    :press => session.press()
    :hurry => session.hurry(:key(event.code))
    :pause => session.pause()
    :resume => session.resume()
    :go_back => session.go_back()
    :earlier => session.step(-1)
    :later => session.step(1)
    :cancel => session.stop_looking()
  }
}

// A letter of another alphabet counts as the key in its place on a US keyboard. Alphabetic includes
// the vowel signs that Indian layouts have in those places.
fn in_latin(event: KeyEvent) -> KeyEvent {
  place = event.code.strip_prefix("Key") else return event
  if not RegExp(`^(?!\p{Script=Latin})\p{Alphabetic}`, "u").test(event.key) { return event }
  KeyEvent { ..event, key: place.lower_ascii() }
}

fn is_control_focused() -> Bool {
  Window.find("button, input", "").any(((_, has_focus)) => has_focus)
}

pub fn key_up(event: KeyEvent) { session.let_go(:key(event.code)) }
