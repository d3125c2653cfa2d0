// Makes a double press count once. A button that vanishes once it's pressed leaves its spot to
// another, which the second half of the press would hit.
//
// A button that never comes to such a spot, as in a form or the toolbar, calls `room.change`.
import ./room
import ./rules/edits { Edit }

const wait_ms = 500.0

// A finger doesn't come down twice on quite the same point.
const spot_radius = 20.0

// `point` is in pixels from the window's corner, and is none for a key.
data Press { ms: F64, point: (F64, F64)? }

// The last press on a vanishing button that changed the setup.
var first_half: Press? = none

// For a button that goes once it has done its job, such as "It can", "Done" or "Add". Soon after
// any of those, it ignores every press. Returns whether the setup changed.
pub fn change_from_vanishing_button(wanted: Edit, event: PointerEvent) -> ignorable Bool {
  press = press_of(event)
  if @first_half is some(first) and press.comes_soon_after(first) { return false }
  if not room.change(wanted) { return false }
  @first_half = press
  true
}

// For a button that stays, but may shift into a vanished one's spot, such as "Pin". It ignores only
// a press that comes soon after, and at that spot.
pub fn change_from_shifting_button(wanted: Edit, event: PointerEvent) {
  if @first_half is some(first) and press_of(event).repeats(first) { return }
  room.change(wanted)
}

// The event's own time is used, since a busy page hears of a press late.
fn press_of(event: PointerEvent) -> Press {
  Press {
    ms: event.time_stamp,
    point: if event.click_count == 0 { none } else { (event.client_x, event.client_y) },
  }
}

fn Press.comes_soon_after(self, first: Press) -> Bool { @ms - first.ms < wait_ms }

fn Press.repeats(self, first: Press) -> Bool {
  (some((x, y)), some((first_x, first_y))) = (@point, first.point) else return false
  @comes_soon_after(first) and (x - first_x).hypot(y - first_y) <= spot_radius
}
