// Readings and samples for the tests to share. Lengths are in fixed point, as the package's are,
// and a reading is exact unless the call gives it an uncertainty.
import ./geometry { Angle, Coordinate, Pose, one_dot }
import ./head { Distance, Reading }
import ./timing { Sample, Time }

// Converts a length to fixed point.
pub fn dots(length: F64) -> Int {
  (length * F64(one_dot)).to_int() else panic("a length is finite")
}

// The coordinate that is halfway across a column or a row of dots.
pub fn middle_of(place: Int) -> Coordinate { place * one_dot + one_dot / 2 }

// By default the nozzles are level, along the middle of the label's top row.
pub fn reading_at(
  x: Coordinate,
  y: Coordinate = one_dot / 2,
  angle: Angle = 0,
  uncertainty: Distance = 0,
) -> Reading {
  Reading { pose: Pose { x, y, angle }, uncertainty }
}

// A sample of a level head on that row.
pub fn sample_at(time: Time, x: Coordinate = 0, uncertainty: Distance = 0) -> Sample {
  Sample { time, reading: reading_at(x, uncertainty: uncertainty) }
}

// An exact reading, with the middle of the nozzles over the middle of a dot.
pub fn over(column: Int, row: Int, angle: Angle = 0) -> Reading {
  reading_at(middle_of(column), middle_of(row), angle)
}
