// Tells what a finger or a mouse meant, since a browser's clicks don't. It sends none for a finger
// that shares the screen with another, and it aims one at whatever has come under the pointer.
import browser
import ../play/point { Point }
import ./session { Phase }

// A pointer that goes further than this many pixels from where it landed is dragging.
const longest_wobble = 15.0

// How long after the first click of a double click the second may land, and how many pixels away.
const double_click_ms = 500.0
const mouse_spread = 8.0
const finger_spread = 24.0

// A pointer that's down. Its target, point and phase are from when it landed.
type Contact {
  target: Element,
  point: Point,
  phase: Phase,
  has_company: Bool = false,
  is_gesture: Bool = false,
}

// Its time is the event's own, so a page that stalls between two clicks still sees them as a pair.
type Click { point: Point, time_stamp: F64 }

var contacts = Map<Int, Contact>()
var first_click: Click? = none

// Whether the browser's click for the latest pointer is kept from every control.
var drops_click = false

// A pointer is followed from `land`, and these hear it even outside the page.
pub fn watch() {
  window.on_pointermove(event => move(event))
  window.on_pointerup(event => lift(event))
  window.on_pointercancel(event => _ = @contacts.swap_remove(event.pointer_id))
  window.on_click(event => screen_click(event), capture: true)
}

// For a button that gives way to the round's controls. If this click turns out to be the first of
// two, the second doesn't work them. A click that has no count is a keyboard's.
pub fn ignore_repeat_of(click: PointerEvent) {
  if click.click_count == 0 { return }
  @first_click = Click { point: point_of(click), time_stamp: click.time_stamp }
}

fn is_repeat(event: PointerEvent) -> Bool {
  first = @first_click else return false
  spread = if event.touch or event.pen { finger_spread } else { mouse_spread }
  session.phase == :playing
    and event.time_stamp - first.time_stamp <= double_click_ms
    and first.point.distance_to(point_of(event)) <= spread
}

// Whether a pointer that's landing may work the control that's under it.
pub fn is_meant(event: PointerEvent) -> Bool { event.button == 0 and not is_repeat(event) }

pub fn land(event: PointerEvent) {
  @drops_click = is_repeat(event)

  // Otherwise the finger would move the focus as it lifts, to whatever is under it by then.
  if event.touch and session.phase == :playing { event.prevent_default() }

  // The first finger is alone, even if the page never heard an earlier one lift.
  original = browser.event_of(event.handle)?.as<browser.PointerEvent>() else return
  if original.is_primary { @contacts.clear() }
  if not is_meant(event) { return }
  target = original.target_element else return
  var contact = Contact { target, point: point_of(event), phase: session.phase }
  for _, edit other in @contacts {
    (contact.has_company, other.has_company) = (true, true)

    // A finger that landed during play is playing. Any two others may be starting a pinch.
    if contact.phase != :playing and other.phase != :playing {
      (contact.is_gesture, other.is_gesture) = (true, true)
    }
  }

  @contacts[event.id] = contact
}

fn move(event: browser.PointerEvent) {
  point = Point { x: event.client_x, y: event.client_y }
  if edit @contacts.get(event.pointer_id) is some(contact)
      and contact.point.distance_to(point) > longest_wobble {
    contact.is_gesture = true
  }
}

// Whether a pointer that's lifting has made a tap. One that's left over from another screen wasn't
// aimed at anything on this one.
pub fn is_tap(id: Int) -> Bool {
  @contacts.get(id) is some(contact) and not contact.is_gesture and contact.phase == session.phase
}

// This runs after the handlers of the element that's under the pointer.
fn lift(event: browser.PointerEvent) {
  was_tap = is_tap(event.pointer_id)
  contact = @contacts.swap_remove(event.pointer_id) else return
  @drops_click = contact.has_company or contact.phase != session.phase
  if contact.has_company and was_tap { send_click(contact) }
}

action send_click(contact: Contact) {
  overlap if running

  Point { x, y } = contact.point
  click = MouseEvent("click", bubbles: true, cancelable: true, detail: 1, client_x: x, client_y: y)
  _ = await contact.target.dispatch_event(click)
}

// This lets through a keyboard's clicks, and the page's own, which aren't trusted.
fn screen_click(event: MouseEvent) {
  if not @drops_click or event.detail == 0 or not event.is_trusted { return }
  @drops_click = false
  event.prevent_default()
  event.stop_propagation()
}

fn point_of(event: PointerEvent) -> Point { Point { x: event.client_x, y: event.client_y } }
