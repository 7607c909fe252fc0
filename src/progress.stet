// Keeps track of which dots still need ink.
import ./bitmap { Area, Bitmap, Dot, is_without, max_dots, removal_is_counted }
import ./geometry { NozzleCount, Row, max_nozzles }
import ./lookout { Lookout }
import ./mask { Mask }
import ./scan { is_over_dot }
import ./tiles { Tiled }

pub type Progress {
  pub readonly unprinted: Tiled,
  pub readonly barcode: Area,
  pub readonly total: Int,
  pub readonly printed: Int,
  pub readonly remaining: Int,
  pub readonly barcode_remaining: Int,
  pub readonly nozzles: NozzleCount,
  lookout: Lookout,
}
  tested claim @printed + @remaining == @total and 0 <= @printed and @total <= max_dots
  tested claim @remaining == @unprinted.bitmap.dots_in(@unprinted.bitmap.bounds())
  tested claim @barcode_remaining == @unprinted.bitmap.dots_in(@barcode)
    and @barcode_remaining <= max_dots
  tested claim @unprinted.bitmap.covers(@barcode)

pub fn Progress.new(take label: Bitmap, barcode: Area, nozzles: NozzleCount) -> Progress {
  require label.covers(barcode)
  tested claim identical(result.unprinted.bitmap, old label)
    and result.barcode == barcode
    and result.printed == 0

  unprinted = Tiled.of(label)
  total = unprinted.count_in(unprinted.bitmap.bounds())
  barcode_remaining = unprinted.count_in(barcode)
  Progress {
    unprinted,
    barcode,
    total,
    printed: 0,
    remaining: total,
    barcode_remaining,
    nozzles,
    lookout: Lookout.new(nozzles),
  }
}

// Marks the unprinted dots under a row as printed, and returns the nozzles that have to print them.
// Where several nozzles are over one dot, the first of them gets it.
pub fn Progress.print_row(edit self, row: Row) -> Mask {
  spec nozzles = old @nozzles

  tested claim fires_once_each(result, row, nozzles, old @unprinted.bitmap, @unprinted.bitmap)
  tested claim every n in 0..nozzles { not is_over_dot(@unprinted.bitmap, row, n) }
  tested claim @printed == old @printed + result.count()
  tested claim @total == old @total and @barcode == old @barcode

  blocks = @lookout.blocks_near_ink(@unprinted, row, @nozzles)
  if blocks == 0 { return Mask {} }

  // Several of these nozzles may be over one dot, so each fires only if it's the one to remove it.
  proposed = scan.nozzles_over_dots(@unprinted.bitmap, row, @nozzles, blocks)
  var mask = Mask {}
  for block in 0..(@nozzles + 31) / 32 {
    var waiting = proposed.words[block]
    while waiting != 0 {
      invariant fires_once_each(mask, row, nozzles, old @unprinted.bitmap, @unprinted.bitmap)
      invariant every n in 0..min(block * 32, nozzles) {
        not is_over_dot(@unprinted.bitmap, row, n)
      }

      invariant every k in 0..32 {
        if has_bit32(waiting, k) {
          block * 32 + k < nozzles
        } else if block * 32 + k < nozzles {
          not is_over_dot(@unprinted.bitmap, row, block * 32 + k)
        }
      }

      invariant @printed == old @printed + mask.count()
      decreases waiting

      nozzle = block * 32 + waiting.trailing_zeros()
      waiting &= waiting - 1
      if @print_dot(row.dot_under(nozzle)) { mask.add(nozzle) }
    }
  }

  mask
}

// Marks a dot as printed, and returns false if it didn't need ink.
fn Progress.print_dot(edit self, dot: Dot) -> Bool {
  tested claim result == (old @unprinted.bitmap).is_set(dot.x, dot.y)
  tested claim is_without(@unprinted.bitmap, old @unprinted.bitmap, dot)
  tested claim @printed == old @printed + Int(result)
  tested claim @total == old @total and @barcode == old @barcode

  if not @unprinted.remove(dot) { return false }
  proof removal_is_counted(
    @unprinted.bitmap,
    old @unprinted.bitmap,
    dot,
    @unprinted.bitmap.bounds(),
  )
  @printed += 1
  @remaining -= 1
  @barcode_remaining -= Int(@barcode.contains(dot))
  true
}

// Whether firing a mask along a row is what took the unprinted dots from `before` to `after`.
pub spec fn fires_once_each(
  mask: Mask,
  row: Row,
  nozzles: Int,
  before: Bitmap,
  after: Bitmap,
) -> Bool {
  after.width == before.width
    and after.height == before.height
    // A nozzle that fires is on the head, and is over a dot that needed ink and now doesn't.
    and (every n in 0..max_nozzles {
      if mask.has(n) {
        n < nozzles and is_over_dot(before, row, n) and not is_over_dot(after, row, n)
      }
    })
    // No two of them are over the same dot.
    and (every n in 0..max_nozzles {
      every other in 0..max_nozzles {
        if mask.has(n) and mask.has(other) and n != other {
          row.dot_under(n) != row.dot_under(other)
        }
      }
    })
    // A dot never comes back, and only goes if one of them is over it.
    and (every y in 0..before.height {
      every x in 0..before.width {
        if after.is_set(x, y) {
          before.is_set(x, y)
        } else if before.is_set(x, y) {
          any n in 0..max_nozzles {
            mask.has(n) and row.dot_under(n).x == x and row.dot_under(n).y == y
          }
        }
      }
    })
}
