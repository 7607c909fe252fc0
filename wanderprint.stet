// Fires a handheld printer's nozzles as it is swept freely over a carton, and tracks which of the
// label's dots still need ink.

pub module

must not panic

import ./src/bitmap
import ./src/geometry

pub type Extent = bitmap.Extent

pub type Side = bitmap.Side
pub type Dot = bitmap.Dot
pub type Area = bitmap.Area
pub type Bitmap = bitmap.Bitmap
pub type WrongSize = bitmap.WrongSize

pub const max_side = bitmap.max_side

pub type Coordinate = geometry.Coordinate
pub type Angle = geometry.Angle
pub type Pose = geometry.Pose
pub type NozzleCount = geometry.NozzleCount
pub type Pitch = geometry.Pitch

pub const one_dot = geometry.one_dot
pub const full_turn = geometry.full_turn
pub const max_nozzles = geometry.max_nozzles
pub const max_pitch = geometry.max_pitch
