// Keeps track of which dots still need ink.
import ./bitmap { Area, Bitmap, Dot }
import ./geometry { NozzleCount, Row }
import ./mask { Mask }
import ./scan

pub type Progress {
  pub readonly unprinted: Bitmap,
  pub readonly barcode: Area,
  pub readonly total: Int,
  pub readonly printed: Int,
  pub readonly remaining: Int,
  pub readonly barcode_remaining: Int,
}

pub fn Progress.new(take label: Bitmap, barcode: Area) -> Progress {
  require label.covers(barcode)

  total = label.count_in(label.bounds())
  barcode_remaining = label.count_in(barcode)
  Progress { unprinted: label, barcode, total, printed: 0, remaining: total, barcode_remaining }
}

// Marks the unprinted dots under a row as printed, and returns the nozzles that have to print them.
// Where several nozzles are over one dot, the first of them gets it.
pub fn Progress.print_row(edit self, row: Row, nozzles: NozzleCount) -> Mask {
  // The scan only proposes nozzles. Each fires only if its dot is still there to be removed.
  proposed = scan.nozzles_over_dots(@unprinted, row, nozzles)
  var mask = Mask {}
  for block in 0..(nozzles + 31) / 32 {
    var waiting = proposed.words[block]
    while waiting != 0 {
      nozzle = block * 32 + waiting.trailing_zeros()
      waiting &= waiting - 1
      if @print_dot(row.dot_under(nozzle)) { mask.add(nozzle) }
    }
  }

  mask
}

// Marks a dot as printed, and returns false if it didn't need ink.
fn Progress.print_dot(edit self, dot: Dot) -> Bool {
  if not @unprinted.remove(dot) { return false }
  @printed += 1
  @remaining -= 1
  @barcode_remaining -= Int(@barcode.contains(dot))
  true
}
