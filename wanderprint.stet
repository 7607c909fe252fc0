// Fires a handheld printer's nozzles as it is swept freely over a carton, and tracks which of the
// label's dots still need ink.

pub module

must not panic

import ./src/bitmap
import ./src/geometry { Row, dot_at }
import ./src/guide
import ./src/head { is_slow_enough, trusted_row }
import ./src/mask
import ./src/progress { Progress }

pub type Side = bitmap.Side
pub type Extent = bitmap.Extent
pub type Dot = bitmap.Dot
pub type Area = bitmap.Area
pub type Bitmap = bitmap.Bitmap
pub type WrongSize = bitmap.WrongSize
pub type Coordinate = geometry.Coordinate
pub type Angle = geometry.Angle
pub type Pose = geometry.Pose
pub type Nozzle = geometry.Nozzle
pub type NozzleCount = geometry.NozzleCount
pub type Pitch = geometry.Pitch
pub type Distance = head.Distance
pub type Head = head.Head
pub type Reading = head.Reading
pub type Hold = head.Hold
pub type Mask = mask.Mask
pub type Hint = guide.Hint
pub type Patch = guide.Patch

pub const max_side = bitmap.max_side
pub const one_dot = geometry.one_dot
pub const full_turn = geometry.full_turn
pub const max_nozzles = geometry.max_nozzles
pub const max_pitch = geometry.max_pitch

// What to do in one tick. If `hold` gives a reason, the mask is empty.
pub data Firing { mask: Mask = Mask {}, hold: Hold? = none }

// The printing of one label. It can't be copied, since a copy would fire the same dots again.
pub unique type Job {
  pub readonly head: Head,
  pub readonly allowed_missing: Size,
  progress: Progress,

  // Where the row was in the latest tick, if that tick had a trusted reading.
  last_row: Row? = none,
}

// Such a barcode could never be printed whole, so the area is refused and not trimmed.
pub data BarcodeOffLabel {}

BarcodeOffLabel is Shown {
  fn text(self) -> Text { "the barcode area runs off the label" }
}

// Starts a label. It can be complete with up to `allowed_missing` dots unprinted, as long as none
// of them is in the barcode area. For a label with no barcode, pass an area of width 0.
pub fn Job.new(take label: Bitmap, barcode: Area, head: Head, allowed_missing: Size = 0) -> Job
    fails BarcodeOffLabel {
  if not label.covers(barcode) { fail BarcodeOffLabel {} }
  Job { head, allowed_missing, progress: Progress.new(label, barcode) }
}

// Returns the nozzles to fire now, whose dots count as printed from here on.
//
// Speed is measured from one call to the next, so call this at a steady rate. If the sensors have
// nothing new, pass none, since an old reading would look like a head at rest.
pub fn Job.tick(edit self, reading: Reading?) -> Firing {
  previous = replace(edit @last_row, trusted_row(@head, reading))
  if reading is none { return Firing { hold: :no_reading } }
  row = @last_row else return Firing { hold: :uncertain }
  before = previous else return Firing { hold: :speed_unknown }
  if not is_slow_enough(@head, before, row) { return Firing { hold: :too_fast } }
  Firing { mask: @progress.print_row(row, @head.nozzles) }
}

// Whether the worker can stop. If they carry on, any dots that are left still print.
pub fn Job.is_complete(self) -> Bool {
  @progress.barcode_remaining == 0 and @progress.remaining <= @allowed_missing
}

// Points from the middle of the head to the nearest dot that needs ink. The barcode's dots come
// before all others. Returns none once the label is complete.
//
// This may read the whole bitmap, so call it when the display is drawn, and not in every tick.
pub fn Job.hint(self, pose: Pose) -> Hint? {
  if @is_complete() { return none }
  from = dot_at(pose.x, pose.y)
  is_barcode = @barcode_remaining() > 0
  area = if is_barcode { @barcode() } else { @unprinted().bounds() }
  target = try guide.nearest_dot(@unprinted(), area, from)
  Hint { target, right: target.x - from.x, down: target.y - from.y, is_barcode }
}

// Cuts the label into squares of `side` dots, and lists those that still need ink, for a map.
// Those that lack the most barcode dots come first, and then those that lack the most dots.
pub fn Job.missed_patches(self, side: Side = 32) -> List<Patch> {
  guide.patches(@unprinted(), @barcode(), side)
}

// The number of dots in the label that take ink.
pub fn Job.total(self) -> Int { @progress.total }

pub fn Job.printed(self) -> Int { @progress.printed }
pub fn Job.remaining(self) -> Int { @progress.remaining }
pub fn Job.barcode_remaining(self) -> Int { @progress.barcode_remaining }
pub fn Job.barcode(self) -> Area { @progress.barcode }

// The dots that still need ink.
pub fn Job.unprinted(self) -> read Bitmap { @progress.unprinted }
