// Finds the places that the worker has missed.
import ./bitmap { Area, Bitmap, Dot, Side, first_in_row, last_in_row }

// Where to move the head next. `right` and `down` are in whole dots along the label's axes, and
// are negative for left and up.
pub data Hint { target: Dot, right: Int, down: Int, is_barcode: Bool }

// A square of the label that still needs ink. `dots` includes the `barcode_dots`.
pub data Patch { area: Area, dots: Int, barcode_dots: Int }

// The dot under any Pose has coordinates that are no larger than this.
const furthest = 1 << 15

// Returns the dot in an area that is set and nearest to `from`. Of equally near ones, it returns
// the first in reading order.
pub fn nearest_dot(bitmap: Bitmap, area: Area, from: Dot) -> Dot? {
  require bitmap.covers(area), -furthest <= from.x <= furthest, -furthest <= from.y <= furthest

  // The rows are searched outward, until they are further away than the best dot so far.
  var best: Dot? = none, best_distance = Int.max_value()
  middle = from.x.clamp(area.left, area.right())
  for gap in 0..=max(from.y - area.top, area.bottom() - from.y) {
    if gap * gap > best_distance { break }
    for y in [from.y - gap, from.y + gap] {
      if not (area.top <= y < area.bottom()) { continue }
      to_left = last_in_row(bitmap, y, area.left, middle)
      to_right = first_in_row(bitmap, y, middle, area.right())
      for found in [to_left, to_right] {
        x = found else continue
        distance = (x - from.x) * (x - from.x) + gap * gap
        is_higher = best is some(dot) and y < dot.y
        if distance < best_distance or (distance == best_distance and is_higher) {
          best = Dot { x, y }
          best_distance = distance
        }
      }
    }
  }

  best
}

// Cuts a bitmap into squares, and lists those that have a dot, with the worst first.
pub fn patches(bitmap: Bitmap, barcode: Area, side: Side) -> List<Patch> {
  var found = List<Patch>()
  for top in 0..bitmap.height by side {
    for left in 0..bitmap.width by side {
      width = min(side, bitmap.width - left)
      area = Area { left, top, width, height: min(side, bitmap.height - top) }
      dots = bitmap.count_in(area)
      if dots == 0 { continue }
      barcode_dots = if overlap(area, barcode) is some(both) { bitmap.count_in(both) } else { 0 }
      found.push(Patch { area, dots, barcode_dots })
    }
  }

  found.sort_with((a, b) => (a.barcode_dots, a.dots) > (b.barcode_dots, b.dots))
  found
}

fn overlap(a: Area, b: Area) -> Area? {
  left = max(a.left, b.left)
  top = max(a.top, b.top)
  width = min(a.right(), b.right()) - left
  height = min(a.bottom(), b.bottom()) - top
  if width > 0 and height > 0 { Area { left, top, width, height } } else { none }
}
