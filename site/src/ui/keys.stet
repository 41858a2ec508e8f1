// The keyboard.
import widgets/shortcuts { Command }
import ./session

type Order = press | hurry | pause | resume

const while_playing: List<Command<Order>> = [
  Command { id: Order.press, label: "Skip the gold wall", keys: "space" },
  Command { id: Order.hurry, label: "Hold to hurry", keys: "f" },
  Command { id: Order.pause, label: "Pause", keys: "p" },
]

const while_paused: List<Command<Order>> = [
  Command { id: Order.resume, label: "Resume", keys: "p" },
  Command { id: Order.resume, label: "Resume", keys: "space" },
]

var listener = shortcuts.Listener()

pub fn key_down(event: KeyEvent) {
  // A held key would click whichever button has the focus, and so spend tokens or skip the results.
  if event.repeat and event.key is "Enter" | " " { event.prevent_default() }
  commands = match session.phase {
    :playing => while_playing
    // Space is left to the button or the switch that has the focus, which is Resume at first.
    :paused if event.key == " " and is_control_focused() => return
    :paused => while_paused
    else => return
  }

  order = @listener.press(event, commands) else return
  if event.repeat { return }
  match order {
    :press => session.press()
    :hurry => session.hurry(:key(event.code))
    :pause => session.pause()
    :resume => session.resume()
  }
}

fn is_control_focused() -> Bool {
  Window.find("button, input", "").any(((_, has_focus)) => has_focus)
}

pub fn key_up(event: KeyEvent) { session.let_go(:key(event.code)) }
