// Works out where each nozzle is, in fixed point. x grows to the right, and y grows downward.

part proofs/geometry

import math { tau }
import ./bitmap { Dot }
import ./proofs/lengths { is_within, limit_grows, move_scales, moves_add, within_a_square }

// Lengths are in 16.16 fixed point, and `one_dot` is the width of one of the label's dots.
pub const dot_shift = 16
pub const one_dot = 1 << dot_shift

pub const full_turn = 1 << 16
pub const max_nozzles = 1024
pub const max_pitch = 8 * one_dot

// A distance from the label's left or top edge. Every i32 is one.
pub type Coordinate = Int where -(1 << 31) <= it < 1 << 31

// At 0 the nozzles are numbered from left to right, and at a quarter turn from top to bottom.
pub type Angle = Int where 0 <= it < full_turn

pub type NozzleCount = Int where 1 <= it <= max_nozzles
pub type Nozzle = Int where 0 <= it < max_nozzles

// The distance between neighboring nozzles.
pub type Pitch = Int where 1 <= it <= max_pitch

// Where the middle of the nozzle row is, and which way the row runs.
pub data Pose { x: Coordinate, y: Coordinate, angle: Angle }

// A nozzle can be further out than the middle of its row.
type Reach = Int where -(1 << 32) <= it <= 1 << 32
pub type Step = Int where -max_pitch <= it <= max_pitch

// The first nozzle's position, and the step from each nozzle to the next.
pub data Row { x: Reach, y: Reach, step_x: Step, step_y: Step }

pub fn Row.at(pose: Pose, nozzles: NozzleCount, pitch: Pitch) -> Row {
  step_x = scaled(pitch, cosine(pose.angle))
  step_y = scaled(pitch, sine(pose.angle))
  x = pose.x - step_x * (nozzles - 1) / 2
  y = pose.y - step_y * (nozzles - 1) / 2
  Row { x, y, step_x, step_y }
}

pub fn Row.x_of(self, nozzle: Nozzle) -> Int { @x + nozzle * @step_x }
pub fn Row.y_of(self, nozzle: Nozzle) -> Int { @y + nozzle * @step_y }

pub fn Row.dot_under(self, nozzle: Nozzle) -> Dot { dot_at(@x_of(nozzle), @y_of(nozzle)) }

// The shifts round down, so a point just left of the label isn't taken for one in its first column.
pub fn dot_at(x: Int, y: Int) -> Dot { Dot { x: x >> dot_shift, y: y >> dot_shift } }

// A nozzle is over the dot whose square holds it. A square includes its top and left edges.
pub proof fn square_holds_the_nozzle(row: Row, nozzle: Nozzle) {
  spec dot = row.dot_under(nozzle)
  claim dot.x * one_dot <= row.x_of(nozzle) < (dot.x + 1) * one_dot
  claim dot.y * one_dot <= row.y_of(nozzle) < (dot.y + 1) * one_dot
}

// A limit on how far a head's nozzles move when it turns, which takes no sines to work out.
pub type Swing { per_angle: Int where 0 <= it < 1 << 15, rounding: Int where 0 <= it < 1 << 11 }

pub fn Swing.of(nozzles: NozzleCount, pitch: Pitch) -> Swing {
  // An end of the row goes pi times the row's length in a full turn, and 22/7 is just over pi.
  // Rounding changes a step by under 1.6, which adds up over the nozzles from the middle to an end.
  Swing { per_angle: ((nozzles - 1) * pitch * 22).ceil_div(7 * full_turn), rounding: nozzles + 2 }
}

// From one pose to another, a nozzle's move differs from that of the row's middle by at most this.
pub fn Swing.between(self, from: Angle, to: Angle) -> Int {
  Int(i16.wrap(to - from)).abs() * @per_angle + @rounding
}

// Sines have 24 bits after the point, so that they're still accurate at the end of a long row.
const unit = 1 << 24

type Sine = Int where -unit <= it <= unit

// The table has an entry for every 64th angle, and one more for a full turn. Floats are only used
// to fill it, when the program is built.
const angles_per_entry = 64

const sines: List<Sine> = List.filled_by(full_turn / angles_per_entry + 1, index => {
  table_entry(index) else panic("a sine is from -1 to 1")
})

fn table_entry(index: Int) -> Sine? {
  radians = tau * F64(index) * F64(angles_per_entry) / F64(full_turn)
  Sine.of(try (radians.sin() * F64(unit)).round().to_int())
}

fn sine(angle: Angle) -> Sine {
  below = sines[angle / angles_per_entry]
  above = sines[angle / angles_per_entry + 1]
  part = angle % angles_per_entry
  (below * (angles_per_entry - part) + above * part) / angles_per_entry
}

fn cosine(angle: Angle) -> Sine { sine((angle + full_turn / 4) % full_turn) }

// Multiplies a pitch by a sine, and rounds to the nearest step.
fn scaled(pitch: Pitch, factor: Sine) -> Step { (pitch * factor + unit / 2) >> 24 }

// Along each axis, every nozzle is within 1/32 of a dot of its true place. That is on a line
// through the pose at its angle, with the nozzles a pitch apart and the pose in their middle.
pub proof fn nozzles_are_in_place(pose: Pose, nozzles: NozzleCount, pitch: Pitch, nozzle: Nozzle) {
  spec row = Row.at(pose, nozzles, pitch)
  spec half_pitches = 2 * nozzle - (nozzles - 1)

  require nozzle < nozzles

  claim is_in_place(row.x_of(nozzle) - pose.x, half_pitches * pitch, true_cosine(pose.angle))
  claim is_in_place(row.y_of(nozzle) - pose.y, half_pitches * pitch, true_sine(pose.angle))

  sines_are_accurate(pose.angle)
  offset_is_in_place(nozzles, pitch, nozzle, cosine(pose.angle), true_cosine(pose.angle))
  offset_is_in_place(nozzles, pitch, nozzle, sine(pose.angle), true_sine(pose.angle))
}

// Whether an offset is within 1/32 of a dot of half a length times a true sine or cosine.
spec fn is_in_place(offset: Int, length: Int, factor: Int) -> Bool {
  (offset * 2 * true_unit - length * factor).abs() <= one_dot / 32 * 2 * true_unit
}

// These are floating point's answers, with 40 bits after the point. No tick calls them.
const true_unit = 1 << 40

fn true_sine(angle: Angle) -> Int { to_true_units((tau * F64(angle) / 65_536.0).sin()) }
fn true_cosine(angle: Angle) -> Int { to_true_units((tau * F64(angle) / 65_536.0).cos()) }

fn to_true_units(value: F64) -> Int {
  (value * F64(true_unit)).round().to_int_clamped(-true_unit, true_unit)
}
