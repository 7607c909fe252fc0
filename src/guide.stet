// Finds the nearest dot that the worker has missed.
import ./bitmap { Area, Bitmap, Dot, first_in_row, last_in_row }

// Where to move the head next. `right` and `down` are in whole dots along the label's axes, and
// are negative for left and up.
pub data Hint { target: Dot, right: Int, down: Int, is_barcode: Bool }

// Returns the dot in an area that is set and nearest to `from`. Of equally near ones, it returns
// the first in reading order.
pub fn nearest_dot(bitmap: Bitmap, area: Area, from: Dot) -> Dot? {
  require bitmap.covers(area), is_within_reach(from)
  claim if result is some(dot) {
    area.contains(dot) and bitmap.is_set(dot.x, dot.y)
  } else {
    every y in area.top..area.bottom() { is_blank_row(bitmap, area, y) }
  }

  // The rows are searched outward, until they are further away than the best dot so far.
  var best: Dot? = none
  for gap in 0..max(from.y - area.top + 1, area.bottom() - from.y) {
    invariant if best is some(dot) {
      area.contains(dot) and bitmap.is_set(dot.x, dot.y)
    } else {
      every y in area.top..area.bottom() {
        (y - from.y).abs() >= gap or is_blank_row(bitmap, area, y)
      }
    }

    if best is some(dot) and gap * gap > distance_squared(dot, from) { break }
    best = nearer(nearest_in_row(bitmap, area, from.y - gap, from), best, from)
    best = nearer(best, nearest_in_row(bitmap, area, from.y + gap, from), from)
  }

  best
}

fn nearest_in_row(bitmap: Bitmap, area: Area, y: Int, from: Dot) -> Dot? {
  require bitmap.covers(area), is_within_reach(from)
  claim if result is some(dot) {
    area.contains(dot) and bitmap.is_set(dot.x, dot.y)
  } else {
    not (area.top <= y < area.bottom()) or is_blank_row(bitmap, area, y)
  }

  if not (area.top <= y < area.bottom()) { return none }
  middle = from.x.clamp(area.left, area.right())
  to_left = last_in_row(bitmap, y, area.left, middle).map(x => Dot { x, y })
  to_right = first_in_row(bitmap, y, middle, area.right()).map(x => Dot { x, y })
  nearer(to_left, to_right, from)
}

// Returns the nearer of two dots, or the first if they're equally near.
fn nearer(first: Dot?, second: Dot?, from: Dot) -> Dot? {
  require is_within_reach(from)
  require if first is some(dot) { is_within_reach(dot) }
  require if second is some(dot) { is_within_reach(dot) }

  a = first else return second
  b = second else return first
  if distance_squared(b, from) < distance_squared(a, from) { b } else { a }
}

fn distance_squared(a: Dot, b: Dot) -> Int {
  require is_within_reach(a), is_within_reach(b)

  (a.x - b.x) * (a.x - b.x) + (a.y - b.y) * (a.y - b.y)
}

// This holds for the dot under any Pose, and for every dot of a label.
fn is_within_reach(dot: Dot) -> Bool { -32_768 <= dot.x < 32_768 and -32_768 <= dot.y < 32_768 }

spec fn is_blank_row(bitmap: Bitmap, area: Area, y: Int) -> Bool {
  every x in area.left..area.right() { not bitmap.is_set(x, y) }
}
