// Keeps track of which dots still need ink.
import ./bitmap { Bitmap, Dot }
import ./geometry { NozzleCount, Row }
import ./mask { Mask }

pub type Progress {
  pub readonly unprinted: Bitmap,
  pub readonly total: Int,
  pub readonly printed: Int,
  pub readonly remaining: Int,
}

pub fn Progress.new(take label: Bitmap) -> Progress {
  total = label.count_in(label.bounds())
  Progress { unprinted: label, total, printed: 0, remaining: total }
}

// Marks the unprinted dots under a row as printed, and returns the nozzles that have to print them.
// Where several nozzles are over one dot, the first of them gets it.
pub fn Progress.print_row(edit self, row: Row, nozzles: NozzleCount) -> Mask {
  var mask = Mask {}
  for nozzle in 0..nozzles {
    if @print_dot(row.dot_under(nozzle)) { mask.add(nozzle) }
  }

  mask
}

// Marks a dot as printed, and returns false if it didn't need ink.
fn Progress.print_dot(edit self, dot: Dot) -> Bool {
  if not @unprinted.remove(dot) { return false }
  @printed += 1
  @remaining -= 1
  true
}
