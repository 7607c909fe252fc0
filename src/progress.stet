// Keeps track of which dots still need ink.
import ./bitmap { Area, Bitmap, Dot, is_without_area, max_dots, shared_dots_go, zero_means_blank }
import ./firing { prints_row }
import ./geometry { Pose, Swing }
import ./head { Head, row_at }
import ./lookout { Lookout, look_outlasts_printing }
import ./mask { Mask }
import ./tiles { Tiled, are_blocks_over_dots, scratch_size }

pub type Progress {
  pub readonly unprinted: Tiled,
  pub readonly barcode: Area,
  pub readonly total: Int,
  pub readonly printed: Int,
  pub readonly remaining: Int,

  // These dots are among the remaining ones, but aren't in the bitmap.
  pub readonly given_up: Int,
  pub readonly barcode_remaining: Int,
  lookout: Lookout,

  // A tick would have to zero a local array, and mustn't allocate, so its list of dots is kept
  // here.
  scratch: List<u32>,
} where unprinted.bitmap.covers(barcode)
  claim @printed + @remaining == @total
  claim 0 <= @printed and 0 <= @given_up and @total <= max_dots
  claim @remaining == @unprinted.bitmap.dots_in(@unprinted.bitmap.bounds()) + @given_up
  claim @barcode_remaining == @unprinted.bitmap.dots_in(@barcode) and @barcode_remaining <= max_dots

// Whether the lookout and the scratch list are right for printing with a head.
pub spec fn Progress.suits(self, head: Head) -> Bool {
  @lookout.is_right_for(head, @unprinted.bitmap) and @scratch.size == scratch_size(head.nozzles)
}

pub fn Progress.new(take label: Bitmap, barcode: Area, head: Head) -> Progress {
  require label.covers(barcode)
  claim identical(result.unprinted.bitmap, old label)
    and result.barcode == barcode
    and result.suits(head)
    and result.printed == 0
    and result.given_up == 0

  unprinted = Tiled.of(label)
  total = unprinted.count_in(unprinted.bitmap.bounds())
  barcode_remaining = unprinted.count_in(barcode)
  Progress {
    unprinted,
    barcode,
    total,
    printed: 0,
    remaining: total,
    given_up: 0,
    barcode_remaining,
    lookout: Lookout.new(head),
    scratch: List.filled(scratch_size(head.nozzles), u32(0)),
  }
}

// Marks the unprinted dots under a row as printed, and returns the nozzles that have to print them.
// Where several nozzles are over one dot, the first of them gets it.
pub fn Progress.print_row(edit self, head: Head, swing: Swing, pose: Pose) -> Mask {
  spec before = old @unprinted.bitmap
  proved require @suits(head), swing == Swing.of(head.nozzles, head.pitch)
  claim prints_row(result, row_at(head, pose), head.nozzles, before, @unprinted.bitmap)
  claim @printed == old @printed + result.count() and @given_up == old @given_up
  claim @total == old @total and @barcode == old @barcode and @suits(head)

  blocks = @lookout.blocks_near_ink(head, swing, @unprinted, pose)
  if blocks != 0 { return @print_blocks(head, pose, blocks) }
  Mask {}
}

simd fn Progress.print_blocks(edit self, head: Head, pose: Pose, blocks: u32) -> Mask {
  spec before = old @unprinted.bitmap
  proved require @suits(head)
  proved require are_blocks_over_dots(blocks, @unprinted.bitmap, row_at(head, pose), head.nozzles)
  claim prints_row(result, row_at(head, pose), head.nozzles, before, @unprinted.bitmap)
  claim @printed == old @printed + result.count() and @given_up == old @given_up
  claim @total == old @total and @barcode == old @barcode and @suits(head)

  row = row_at(head, pose)
  var mask = Mask {}
  removed = @unprinted.remove_under(row, head.nozzles, blocks, @barcode, edit mask, edit @scratch)
  proof look_outlasts_printing(@lookout, head, before, @unprinted.bitmap)

  // Progress's claims show that these never wrap, and this form needs no guard to say so.
  @printed = @printed +% removed.dots
  @remaining = @remaining -% removed.dots
  @barcode_remaining = @barcode_remaining -% removed.in_barcode
  mask
}

// Whether an area has any of the barcode's dots that still need ink.
pub fn Progress.needs_barcode_dots_in(self, area: Area) -> Bool {
  claim result == any y in area.top..area.bottom() {
    any x in area.left..area.right() {
      @unprinted.bitmap.is_set(x, y) and @barcode.contains(Dot { x, y })
    }
  }

  shared = area.overlap(@barcode) else return false
  proof zero_means_blank(@unprinted.bitmap, shared)
  @unprinted.count_in(shared) > 0
}

// Gives up the dots in an area that still need ink, and returns how many there were.
pub fn Progress.give_up(edit self, area: Area) -> Int {
  spec before = old @unprinted.bitmap
  require @unprinted.bitmap.covers(area)
  proved require not @needs_barcode_dots_in(area)
  claim is_without_area(@unprinted.bitmap, before, area)
  claim result == before.dots_in(area) and @given_up == old @given_up + result
  claim @printed == old @printed and @barcode_remaining == old @barcode_remaining
  claim @total == old @total and @barcode == old @barcode
  claim every head: Head {
    if (old self).suits(head) { @suits(head) }
  }

  dots = @unprinted.count_in(area)
  @unprinted.clear_area(area)
  proof {
    shared_dots_go(@unprinted.bitmap, before, area, 0, before.height, 0, before.width)

    // The area shares no dot with the barcode, so its count stays as it is.
    shared_dots_go(
      @unprinted.bitmap,
      before,
      area,
      @barcode.top,
      @barcode.bottom(),
      @barcode.left,
      @barcode.right(),
    )
  }

  // As above, this never wraps.
  @given_up = @given_up +% dots
  dots
}
