// The fingers, pens and mouse buttons that are down, and which of them can still make a tap.
import browser
import ./session { Phase, name_of }

// A pointer that goes further than this many pixels from where it landed is dragging.
const longest_wobble = 15.0

// A place in the window, in CSS pixels from its top left corner.
pub data Pixel { x: F64, y: F64 }

pub fn Pixel.distance_to(self, other: Pixel) -> F64 { (other.x - @x).hypot(other.y - @y) }

// A pointer that's down. Its target, place and phase are from when it landed.
pub data Contact {
  target: Element,
  place: Pixel,
  phase: Phase,
  // Whether another pointer has been down at the same time.
  has_company: Bool = false,
  // Whether it's part of a drag or a pinch.
  is_gesture: Bool = false,
}

// One that landed in another phase wasn't aimed at anything that's shown now.
pub fn Contact.is_left_over(self, now: Phase) -> Bool { name_of(@phase) != name_of(now) }

pub fn Contact.is_tap(self, now: Phase) -> Bool { not @is_gesture and not @is_left_over(now) }

// A finger that landed during play is playing. Any two others may be starting a pinch.
fn may_be_pinch(a: Contact, b: Contact) -> Bool { a.phase != :playing and b.phase != :playing }

pub type Contacts { by_id: Map<Int, Contact> = Map() }

pub fn Contacts.new() -> Contacts { Contacts {} }

pub fn Contacts.add(edit self, id: Int, take contact: Contact) {
  for _, edit other in @by_id {
    (contact.has_company, other.has_company) = (true, true)
    if may_be_pinch(contact, other) { (contact.is_gesture, other.is_gesture) = (true, true) }
  }

  @by_id[id] = contact
}

pub fn Contacts.move(edit self, id: Int, to: Pixel) {
  if edit @by_id.get(id) is some(contact) and contact.place.distance_to(to) > longest_wobble {
    contact.is_gesture = true
  }
}

pub fn Contacts.get(self, id: Int) -> read Contact? { @by_id.get(id) }

pub fn Contacts.remove(edit self, id: Int) -> Contact? { @by_id.swap_remove(id) }
