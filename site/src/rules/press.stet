// Tells when a press may be the second half of a double press.

const wait_ms = 500.0

// A finger doesn't come down twice on quite the same point.
const spot_radius = 20.0

// `point` is in pixels from the window's corner, and is none for a key.
pub data Press { ms: F64, point: (F64, F64)? }

pub fn Press.comes_soon_after(self, first: Press) -> Bool { @ms - first.ms < wait_ms }

pub fn Press.repeats(self, first: Press) -> Bool {
  (some((x, y)), some((first_x, first_y))) = (@point, first.point) else return false
  @comes_soon_after(first) and (x - first_x).hypot(y - first_y) <= spot_radius
}
