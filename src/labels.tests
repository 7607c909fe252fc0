// Labels for the tests to share.
import random
import ./bitmap { Area, Bitmap, Dot, Side }

// Wide enough for a row to span three words, and small enough to check a dot at a time.
pub type SmallSide = Int where 1 <= it <= 70

// Large enough to have blank stretches that are longer than a block of nozzles.
pub type MediumSide = Int where 1 <= it <= 260

pub const no_barcode = Area { left: 0, top: 0, width: 0, height: 0 }

// Draws a bitmap from rows of text, in which # is ink.
pub fn drawn(rows: [Str]) -> Bitmap {
  var label = Bitmap.blank(rows[0].size, rows.size)
  for y, row in rows {
    for x, mark in row.bytes {
      if mark == '#' { label.add(Dot { x, y }) }
    }
  }

  label
}

pub fn solid(width: Side, height: Side) -> Bitmap {
  Bitmap.from_rows(width, height, List.filled((width + 7) / 8 * height, u8(0xff))) catch _ {
    panic("the rows have the right size")
  }
}

// Returns a bitmap in which about one dot in `one_in` is set.
pub fn speckled(width: Side, height: Side, one_in: Int, seed: u64) -> Bitmap {
  var label = Bitmap.blank(width, height), rng = random.new(seed)
  for y in 0..height {
    for x in 0..width {
      if rng.below(one_in) == 0 { label.add(Dot { x, y }) }
    }
  }

  label
}

// Returns a bitmap that is blank, apart from a few blots and a few lone dots.
pub fn blotchy(width: Side, height: Side, seed: u64) -> Bitmap {
  var label = Bitmap.blank(width, height), rng = random.new(seed)
  for _ in 0..rng.below(5) {
    (left, top, one_in) = (rng.below(width), rng.below(height), 1 + rng.below(4))
    (right, bottom) = (min(left + rng.below(50), width), min(top + rng.below(50), height))
    for y in top..bottom {
      for x in left..right {
        if rng.below(one_in) == 0 { label.add(Dot { x, y }) }
      }
    }
  }

  for _ in 0..rng.below(12) { label.add(Dot { x: rng.below(width), y: rng.below(height) }) }
  label
}

// Returns any area of the bitmap, which may be empty.
pub fn random_area(label: Bitmap, seed: u64) -> Area {
  var rng = random.new(seed)
  left = rng.below(label.width + 1)
  top = rng.below(label.height + 1)
  width = rng.below(label.width - left + 1)
  Area { left, top, width, height: rng.below(label.height - top + 1) }
}

// Lists the dots that are set, in reading order.
pub fn dots_of(label: Bitmap) -> List<Dot> {
  var dots = List<Dot>()
  for y in 0..label.height {
    for x in 0..label.width {
      if label.has(Dot { x, y }) { dots.push(Dot { x, y }) }
    }
  }

  dots
}

pub fn is_inside(dot: Dot, area: Area) -> Bool {
  0 <= dot.x - area.left < area.width and 0 <= dot.y - area.top < area.height
}
