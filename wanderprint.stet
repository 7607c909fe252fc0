// Fires a handheld printer's nozzles as it is swept freely over a carton, and tracks which of the
// label's dots still need ink.

pub module

must not panic

import ./src/bitmap
import ./src/geometry { Row }
import ./src/head
import ./src/mask
import ./src/progress { Progress }

pub type Side = bitmap.Side
pub type Extent = bitmap.Extent
pub type Dot = bitmap.Dot
pub type Area = bitmap.Area
pub type Bitmap = bitmap.Bitmap
pub type WrongSize = bitmap.WrongSize
pub type Coordinate = geometry.Coordinate
pub type Angle = geometry.Angle
pub type Pose = geometry.Pose
pub type Nozzle = geometry.Nozzle
pub type NozzleCount = geometry.NozzleCount
pub type Pitch = geometry.Pitch
pub type Head = head.Head
pub type Mask = mask.Mask

pub const max_side = bitmap.max_side
pub const one_dot = geometry.one_dot
pub const full_turn = geometry.full_turn
pub const max_nozzles = geometry.max_nozzles
pub const max_pitch = geometry.max_pitch

// The printing of one label. It can't be copied, since a copy would fire the same dots again.
pub unique type Job { pub readonly head: Head, progress: Progress }

pub fn Job.new(take label: Bitmap, head: Head) -> Job {
  Job { head, progress: Progress.new(label) }
}

// Returns the nozzles to fire now. Their dots count as printed from here on.
pub fn Job.tick(edit self, pose: Pose) -> Mask {
  @progress.print_row(Row.at(pose, @head.nozzles, @head.pitch), @head.nozzles)
}

// The number of dots in the label that take ink.
pub fn Job.total(self) -> Int { @progress.total }

pub fn Job.printed(self) -> Int { @progress.printed }
pub fn Job.remaining(self) -> Int { @progress.remaining }

// The dots that still need ink.
pub fn Job.unprinted(self) -> read Bitmap { @progress.unprinted }
