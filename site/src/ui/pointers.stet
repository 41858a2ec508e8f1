// Tells which fingers are taps, since a browser's clicks don't. It sends none for a finger that
// shares the screen with another, and it aims one at whatever has come under a finger meanwhile.
import browser
import ../play/point { Point }
import ./session { Phase }

// A pointer that goes further than this many pixels from where it landed is dragging.
const longest_wobble = 15.0

// A pointer that's down. Its target, point and phase are from when it landed.
type Contact {
  target: Element,
  point: Point,
  phase: Phase,
  has_company: Bool = false,
  is_gesture: Bool = false,
}

var contacts = Map<Int, Contact>()

// Whether the browser's click for the latest pointer is kept from every control.
var drops_click = false

pub fn watch() {
  window.on_pointerdown(event => land(event), capture: true)
  window.on_pointermove(event => move(event))
  window.on_pointerup(event => lift(event))
  window.on_pointercancel(event => _ = @contacts.swap_remove(event.pointer_id))
  window.on_click(event => screen_click(event), capture: true)
}

fn land(event: browser.PointerEvent) {
  @drops_click = false

  // Otherwise the finger would move the focus as it lifts, to whatever is under it by then.
  if event.pointer_type == "touch" and session.phase == :playing { event.prevent_default() }

  // No other finger is down, even if the page never heard one lift.
  if event.is_primary { @contacts.clear() }
  if event.button != 0 { return }
  target = event.target_element else return
  var contact = Contact { target, point: point_of(event), phase: session.phase }
  for _, edit other in @contacts {
    (contact.has_company, other.has_company) = (true, true)

    // A finger that landed during play is playing. Any two others may be starting a pinch.
    if contact.phase != :playing and other.phase != :playing {
      (contact.is_gesture, other.is_gesture) = (true, true)
    }
  }

  @contacts[event.pointer_id] = contact
}

fn move(event: browser.PointerEvent) {
  if edit @contacts.get(event.pointer_id) is some(contact)
      and contact.point.distance_to(point_of(event)) > longest_wobble {
    contact.is_gesture = true
  }
}

// Whether a pointer that's lifting has made a tap. One that's left over from another screen wasn't
// aimed at anything on this one.
pub fn is_tap(id: Int) -> Bool {
  @contacts.get(id) is some(contact) and not contact.is_gesture and contact.phase == session.phase
}

// This runs after the handlers of the element that's under the pointer.
fn lift(event: browser.PointerEvent) {
  was_tap = is_tap(event.pointer_id)
  contact = @contacts.swap_remove(event.pointer_id) else return
  @drops_click = contact.has_company or contact.phase != session.phase
  if contact.has_company and was_tap { send_click(contact) }
}

action send_click(contact: Contact) {
  overlap if running

  Point { x, y } = contact.point
  click = MouseEvent("click", bubbles: true, cancelable: true, detail: 1, client_x: x, client_y: y)
  _ = await contact.target.dispatch_event(click)
}

// A click that has no count is a keyboard's, and one that isn't trusted is the page's own.
fn screen_click(event: MouseEvent) {
  if not @drops_click or event.detail == 0 or not event.is_trusted { return }
  @drops_click = false
  event.prevent_default()
  event.stop_propagation()
}

fn point_of(event: MouseEvent) -> Point { Point { x: event.client_x, y: event.client_y } }
