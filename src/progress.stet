// Keeps track of which dots still need ink.
import ./bitmap { Area, Bitmap, max_dots }
import ./geometry { Pose, Row, max_nozzles }
import ./head { Head, row_at }
import ./lookout { Lookout }
import ./mask { Mask }
import ./tiles { Tiled, is_over_dot, scratch_size }

pub type Progress {
  pub readonly unprinted: Tiled,
  pub readonly barcode: Area,
  pub readonly total: Int,
  pub readonly printed: Int,
  pub readonly remaining: Int,
  pub readonly barcode_remaining: Int,
  pub readonly head: Head,
  lookout: Lookout,

  // A tick would have to zero a local array, and mustn't allocate, so its list of dots is kept
  // here.
  scratch: List<u32>,
}
  claim @printed + @remaining == @total
  claim @unprinted.bitmap.covers(@barcode)
  claim @lookout.nozzles == @head.nozzles and @lookout.pitch == @head.pitch
  tested claim 0 <= @printed and @total <= max_dots
  tested claim @remaining == @unprinted.bitmap.dots_in(@unprinted.bitmap.bounds())
  tested claim @barcode_remaining == @unprinted.bitmap.dots_in(@barcode)
    and @barcode_remaining <= max_dots

pub fn Progress.new(take label: Bitmap, barcode: Area, head: Head) -> Progress {
  require label.covers(barcode)
  claim identical(result.unprinted.bitmap, old label)
    and result.barcode == barcode
    and result.printed == 0

  unprinted = Tiled.of(label)
  total = unprinted.count_in(unprinted.bitmap.bounds())
  barcode_remaining = unprinted.count_in(barcode)
  Progress {
    unprinted,
    barcode,
    total,
    printed: 0,
    remaining: total,
    barcode_remaining,
    head,
    lookout: Lookout.new(head.nozzles, head.pitch),
    scratch: List.filled(scratch_size(head.nozzles), u32(0)),
  }
}

// Marks the unprinted dots under a row as printed, and returns the nozzles that have to print them.
// Where several nozzles are over one dot, the first of them gets it.
pub fn Progress.print_row(edit self, pose: Pose) -> Mask {
  spec nozzles = old @head.nozzles
  spec row = row_at(old @head, pose)

  tested claim fires_once_each(result, row, nozzles, old @unprinted.bitmap, @unprinted.bitmap)
  tested claim every n in 0..nozzles { not is_over_dot(@unprinted.bitmap, row, n) }
  tested claim @printed == old @printed + result.count()
  claim @total == old @total and @barcode == old @barcode and @head == old @head

  blocks = @lookout.blocks_near_ink(@unprinted, pose)
  if blocks == 0 { Mask {} } else { @print_blocks(pose, blocks) }
}

simd fn Progress.print_blocks(edit self, pose: Pose, blocks: u32) -> Mask {
  row = row_at(@head, pose)
  var mask = Mask {}
  removed = @unprinted.remove_under(row, @head.nozzles, blocks, @barcode, edit mask, edit @scratch)
  @printed += removed.dots
  @remaining -= removed.dots
  @barcode_remaining -= removed.in_barcode
  mask
}

// Whether firing a mask along a row is what took the unprinted dots from `before` to `after`.
pub spec fn fires_once_each(
  mask: Mask,
  row: Row,
  nozzles: Int,
  before: Bitmap,
  after: Bitmap,
) -> Bool {
  after.width == before.width
    and after.height == before.height
    // A nozzle that fires is on the head, and is over a dot that needed ink and now doesn't.
    and (every n in 0..max_nozzles {
      if mask.has(n) {
        n < nozzles and is_over_dot(before, row, n) and not is_over_dot(after, row, n)
      }
    })
    // No two of them are over the same dot.
    and (every n in 0..max_nozzles {
      if mask.has(n) {
        every other in 0..n {
          not mask.has(other) or row.dot_under(n) != row.dot_under(other)
        }
      }
    })
    // A dot never comes back, and only goes if one of them is over it.
    and (every y in 0..before.height {
      every x in 0..before.width {
        if after.is_set(x, y) {
          before.is_set(x, y)
        } else if before.is_set(x, y) {
          any n in 0..max_nozzles {
            mask.has(n) and row.dot_under(n).x == x and row.dot_under(n).y == y
          }
        }
      }
    })
}
