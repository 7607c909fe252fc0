// Says what firing a row of nozzles has to do, for the claims to use. None of it is compiled.
import ./bitmap { Bitmap }
import ./geometry { Nozzle, NozzleCount, Row, max_nozzles }
import ./mask { Mask }

pub spec fn is_over_dot(bitmap: Bitmap, row: Row, nozzle: Nozzle) -> Bool {
  bitmap.is_set(row.dot_under(nozzle).x, row.dot_under(nozzle).y)
}

// Whether a nozzle is over a dot, and no nozzle with a lower number is over the same one.
pub spec fn is_first_over_dot(bitmap: Bitmap, row: Row, nozzle: Nozzle) -> Bool {
  is_over_dot(bitmap, row, nozzle)
    and every other in 0..nozzle { row.dot_under(other) != row.dot_under(nozzle) }
}

// Whether firing a mask along a row is what took the unprinted dots from `before` to `after`.
pub spec fn fires_once_each(
  mask: Mask,
  row: Row,
  nozzles: Int,
  before: Bitmap,
  after: Bitmap,
) -> Bool {
  after.width == before.width
    and after.height == before.height
    // A nozzle that fires is on the head, and is over a dot that needed ink and now doesn't.
    and (every n in 0..max_nozzles {
      if mask.has(n) {
        n < nozzles and is_over_dot(before, row, n) and not is_over_dot(after, row, n)
      }
    })
    // No two of them are over the same dot.
    and (every n in 0..max_nozzles {
      if mask.has(n) {
        every other in 0..n {
          not mask.has(other) or row.dot_under(n) != row.dot_under(other)
        }
      }
    })
    // A dot never comes back, and only goes if one of them is over it.
    and (every y in 0..before.height {
      every x in 0..before.width {
        if after.is_set(x, y) {
          before.is_set(x, y)
        } else if before.is_set(x, y) {
          any n in 0..max_nozzles {
            mask.has(n) and row.dot_under(n).x == x and row.dot_under(n).y == y
          }
        }
      }
    })
}

// All that has to be true of a row that is printed. It leaves no dot under a nozzle, and of several
// nozzles over one dot, it's the lowest that fires.
pub spec fn prints_row(
  mask: Mask,
  row: Row,
  nozzles: NozzleCount,
  before: Bitmap,
  after: Bitmap,
) -> Bool {
  opaque

  fires_once_each(mask, row, nozzles, before, after)
    and (every n in 0..nozzles { not is_over_dot(after, row, n) })
    and every n in 0..max_nozzles {
      mask.has(n) == (n < nozzles and is_first_over_dot(before, row, n))
    }
}

pub spec fn has_no_new_dots(after: Bitmap, before: Bitmap) -> Bool {
  every y in 0..after.height {
    every x in 0..after.width {
      if after.is_set(x, y) { before.is_set(x, y) }
    }
  }
}
