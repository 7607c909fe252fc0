// Fires a handheld printer's nozzles as it is swept freely over a carton, and tracks which of the
// label's dots still need ink.

pub module

must not panic

import ./src/bitmap

pub type Extent = bitmap.Extent

pub type Side = bitmap.Side
pub type Dot = bitmap.Dot
pub type Area = bitmap.Area
pub type Bitmap = bitmap.Bitmap
pub type WrongSize = bitmap.WrongSize

pub const max_side = bitmap.max_side
