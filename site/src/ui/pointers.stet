// Tells what a finger or a mouse meant, since a browser's clicks don't. It sends none for a finger
// that shares the screen with another, and it aims one at whatever has come under the pointer.
//
// A pointer lands, moves and lifts, and then the browser may send its click. The functions for
// those come in that order below.
import browser
import ./contacts { Contact, Contacts, Pixel }
import ./session

// How long after the first click of a double click the second may land, and how many pixels away.
const double_click_ms = 500.0
const mouse_spread = 8.0
const finger_spread = 24.0

// Its time is the event's own, so a page that stalls between two clicks still sees them as a pair.
type Click { place: Pixel, time_stamp: F64 }

// Why the browser's click for a pointer must reach no control.
type ClickFault =
  // It's the second of a double click, and another control has come under it.
  | repeated
  // The pointer landed in an earlier phase, on something that has gone.
  | left_over
  // The pointer had company. The page sends such a tap's click itself, and it mustn't act twice.
  | accompanied

var down = Contacts()
var first_click: Click? = none

// This is about the pointer that last landed or lifted.
var click_fault: ClickFault? = none

// Whether a pointer that's landing may work the control that's under it.
pub fn is_meant(event: PointerEvent) -> Bool { event.button == 0 and not is_repeat(event) }

// Whether a pointer that's lifting has made a tap.
pub fn is_tap(id: Int) -> Bool {
  @down.get(id) is some(contact) and contact.is_tap(session.phase)
}

// For a button that gives way to the round's controls. If this click turns out to be the first of
// two, the second doesn't work them. A click that has no count is a keyboard's.
pub fn ignore_repeat_of(click: PointerEvent) {
  if click.click_count == 0 { return }
  @first_click = Click { place: place_of(click), time_stamp: click.time_stamp }
}

fn is_repeat(event: PointerEvent) -> Bool {
  first = @first_click else return false
  spread = if event.touch or event.pen { finger_spread } else { mouse_spread }
  session.phase == :playing
    and event.time_stamp - first.time_stamp <= double_click_ms
    and first.place.distance_to(place_of(event)) <= spread
}

fn place_of(event: PointerEvent) -> Pixel { Pixel { x: event.client_x, y: event.client_y } }

// These listen on the window, to follow a pointer even outside the page, and so they get the
// browser's own events. `land` is a handler in app.stet instead, and gets Stet's PointerEvent. It
// needs the event's time, which a page test simulates only for a handler.
pub fn watch() {
  window.on_pointermove(event => move(event))
  window.on_pointerup(event => lift(event))
  window.on_pointercancel(event => _ = @down.remove(event.pointer_id))
  window.on_click(event => drop_if_faulty(event), capture: true)
}

// This and `lift` run after the handlers of the element that's under the pointer.
pub fn land(event: PointerEvent) {
  @click_fault = if is_repeat(event) { :repeated } else { none }
  hold_focus(event)
  original = browser.event_of(event.handle)?.as<browser.PointerEvent>() else return
  forget_lost_fingers(original)
  if is_meant(event) and original.target_element is some(target) {
    @down.add(event.id, Contact { target, place: place_of(event), phase: session.phase })
  }
}

// Otherwise a finger would move the focus as it lifts, to whatever is under it by then.
fn hold_focus(event: PointerEvent) {
  if event.touch and session.phase == :playing { event.prevent_default() }
}

// The first finger is alone, even if the page never heard an earlier one lift.
fn forget_lost_fingers(landing: browser.PointerEvent) {
  if landing.is_primary { @down = Contacts() }
}

fn move(event: browser.PointerEvent) {
  @down.move(event.pointer_id, Pixel { x: event.client_x, y: event.client_y })
}

fn lift(event: browser.PointerEvent) {
  contact = @down.remove(event.pointer_id) else return
  @click_fault = if contact.is_left_over(session.phase) {
    :left_over
  } else if contact.has_company {
    :accompanied
  } else {
    none
  }

  if contact.has_company and contact.is_tap(session.phase) { send_click(contact) }
}

action send_click(contact: Contact) {
  overlap if running

  Pixel { x, y } = contact.place
  click = MouseEvent("click", bubbles: true, cancelable: true, detail: 1, client_x: x, client_y: y)
  _ = await contact.target.dispatch_event(click)
}

// This lets through a keyboard's clicks, and the page's own, which aren't trusted.
fn drop_if_faulty(click: MouseEvent) {
  if @click_fault is none or click.detail == 0 or not click.is_trusted { return }
  @click_fault = none
  click.prevent_default()
  click.stop_propagation()
}
