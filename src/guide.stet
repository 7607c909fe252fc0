// Finds the places that the worker has missed.
import ./bitmap { Area, Bitmap, Dot, first_in_row, last_in_row }

// Where to move the head next. `right` and `down` are in whole dots along the label's axes, and
// are negative for left and up.
pub data Hint { target: Dot, right: Int, down: Int, is_barcode: Bool }

// The dot under any Pose has coordinates that are no larger than this.
const furthest = 1 << 15

// Returns the dot in an area that is set and nearest to `from`. Of equally near ones, it returns
// the first in reading order.
pub fn nearest_dot(bitmap: Bitmap, area: Area, from: Dot) -> Dot? {
  require bitmap.covers(area), -furthest <= from.x <= furthest, -furthest <= from.y <= furthest

  // The rows are searched outward, until they are further away than the best dot so far.
  var best: Dot? = none, best_distance = Int.max_value()
  middle = from.x.clamp(area.left, area.right())
  for gap in 0..=max(from.y - area.top, area.bottom() - from.y) {
    if gap * gap > best_distance { break }
    for y in [from.y - gap, from.y + gap] {
      if not (area.top <= y < area.bottom()) { continue }
      to_left = last_in_row(bitmap, y, area.left, middle)
      to_right = first_in_row(bitmap, y, middle, area.right())
      for found in [to_left, to_right] {
        x = found else continue
        distance = (x - from.x) * (x - from.x) + gap * gap
        is_higher = best is some(dot) and y < dot.y
        if distance < best_distance or (distance == best_distance and is_higher) {
          best = Dot { x, y }
          best_distance = distance
        }
      }
    }
  }

  best
}
