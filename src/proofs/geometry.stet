// Lemmas that limit how far a nozzle moves when the row turns, and how far it is from its true
// place.
part of geometry

// The most that the point (cosine, sine) moves from one entry of the table to the next. It's 22/7
// of the circle's diameter, shared among the entries and rounded down.
const max_chord = 2 * unit * 22 / (7 * entries)
const entries = full_turn / angles_per_entry

// The prover tries each entry.
proof fn chord_is_short(entry: Int) {
  spec ahead = (entry + entries / 4) % entries

  require 0 <= entry < entries

  claim is_within(sines[ahead + 1] - sines[ahead], sines[entry + 1] - sines[entry], max_chord)
}

spec fn entry_of(angle: Int) -> Int { angle.floor_mod(full_turn) / angles_per_entry }

// The sine of any angle, before it's divided by `angles_per_entry` and rounded.
spec fn fine_sine(angle: Int) -> Int {
  opaque

  entry = entry_of(angle)
  part = angle.floor_mod(angles_per_entry)
  sines[entry] * (angles_per_entry - part) + sines[entry + 1] * part
}

spec fn fine_cosine(angle: Int) -> Int { fine_sine(angle + full_turn / 4) }

proof fn sine_steps(angle: Int) {
  spec entry = entry_of(angle)
  claim fine_sine(angle + 1) - fine_sine(angle) == sines[entry + 1] - sines[entry]
}

proof fn turn_is_short(from: Int, turn: Int) {
  require turn >= 0
  decreases turn
  claim is_within(
    fine_cosine(from + turn) - fine_cosine(from),
    fine_sine(from + turn) - fine_sine(from),
    turn * max_chord,
  )

  if turn > 0 {
    spec last = from + turn - 1
    turn_is_short(from, turn - 1)
    sine_steps(last)
    chord_is_short(entry_of(last))
    moves_add(
      fine_cosine(last) - fine_cosine(from),
      fine_sine(last) - fine_sine(from),
      (turn - 1) * max_chord,
      fine_cosine(last + 1) - fine_cosine(last),
      fine_sine(last + 1) - fine_sine(last),
      max_chord,
    )
  }
}

// A fine sine has this for its 1.
const fine_unit = unit * angles_per_entry

// A step is the pitch times a fine sine, but for rounding.
spec fn is_rounded(step: Int, pitch: Int, fine: Int) -> Bool {
  (step * fine_unit - pitch * fine).abs() <= fine_unit * 17 / 32
}

proof fn step_is_rounded(pitch: Pitch, angle: Int) {
  claim is_rounded(scaled(pitch, sine(angle.floor_mod(full_turn))), pitch, fine_sine(angle))

  spec coarse = sine(angle.floor_mod(full_turn))
  spec lost = fine_sine(angle) - coarse * angles_per_entry
  prove lost.abs() <= angles_per_entry
}

// How much the step from one nozzle to the next changes in a turn.
proof fn steps_turn(pitch: Pitch, from: Int, turn: Int, x0: Int, y0: Int, x1: Int, y1: Int) {
  require turn >= 0
  require is_rounded(x0, pitch, fine_cosine(from)), is_rounded(y0, pitch, fine_sine(from))
  require is_rounded(x1, pitch, fine_cosine(from + turn)),
    is_rounded(y1, pitch, fine_sine(from + turn))
  claim is_within(
    (x1 - x0) * fine_unit,
    (y1 - y0) * fine_unit,
    turn * max_chord * pitch + 2 * fine_unit,
  )

  spec across = fine_cosine(from + turn) - fine_cosine(from)
  spec down = fine_sine(from + turn) - fine_sine(from)
  spec lost_x = (x1 - x0) * fine_unit - across * pitch
  spec lost_y = (y1 - y0) * fine_unit - down * pitch
  turn_is_short(from, turn)
  within_a_square(lost_x, lost_y, fine_unit * 5 / 8)
  limit_grows(lost_x, lost_y, 3 * (fine_unit * 5 / 8), 2 * fine_unit)
  moves_add(across * pitch, down * pitch, turn * max_chord * pitch, lost_x, lost_y, 2 * fine_unit)
}

// How far a nozzle is from the middle of the row, along one axis.
spec fn offset(step: Int, nozzles: Int, nozzle: Int) -> Int {
  nozzle * step - step * (nozzles - 1) / 2
}

proof fn offsets_turn(
  nozzles: NozzleCount,
  pitch: Pitch,
  nozzle: Int,
  turn: Int,
  x0: Int,
  y0: Int,
  x1: Int,
  y1: Int,
) {
  spec swing = Swing.of(nozzles, pitch)

  require 0 <= nozzle < nozzles, turn >= 0
  require is_within(
    (x1 - x0) * fine_unit,
    (y1 - y0) * fine_unit,
    turn * max_chord * pitch + 2 * fine_unit,
  )

  claim is_within(
    offset(x1, nozzles, nozzle) - offset(x0, nozzles, nozzle),
    offset(y1, nozzles, nozzle) - offset(y0, nozzles, nozzle),
    turn * swing.per_angle + swing.rounding,
  )

  spec across = offset(x1, nozzles, nozzle) - offset(x0, nozzles, nozzle)
  spec down = offset(y1, nozzles, nozzle) - offset(y0, nozzles, nozzle)
  spec halves = 2 * nozzle - (nozzles - 1)
  spec per_step = turn * max_chord * pitch + 2 * fine_unit
  spec (exact_x, exact_y) = ((x1 - x0) * fine_unit * halves, (y1 - y0) * fine_unit * halves)
  spec (lost_x, lost_y) = (across * 2 * fine_unit - exact_x, down * 2 * fine_unit - exact_y)
  move_scales((x1 - x0) * fine_unit, (y1 - y0) * fine_unit, per_step, halves, nozzles - 1)
  within_a_square(lost_x, lost_y, fine_unit)
  moves_add(exact_x, exact_y, per_step * (nozzles - 1), lost_x, lost_y, 3 * fine_unit)
  limit_grows(
    across * 2 * fine_unit,
    down * 2 * fine_unit,
    per_step * (nozzles - 1) + 3 * fine_unit,
    (turn * swing.per_angle + swing.rounding) * 2 * fine_unit,
  )
}

proof fn row_is_rounded(pose: Pose, nozzles: NozzleCount, pitch: Pitch, angle: Int) {
  spec row = Row.at(pose, nozzles, pitch)

  require angle.floor_mod(full_turn) == pose.angle

  claim is_rounded(row.step_x, pitch, fine_cosine(angle))
  claim is_rounded(row.step_y, pitch, fine_sine(angle))

  step_is_rounded(pitch, angle)
  step_is_rounded(pitch, angle + full_turn / 4)
}

// This is `swing_is_enough`, for a clockwise turn.
proof fn row_turns(
  from: Pose,
  to: Pose,
  nozzles: NozzleCount,
  pitch: Pitch,
  nozzle: Nozzle,
  turn: Int,
) {
  spec (before, after) = (Row.at(from, nozzles, pitch), Row.at(to, nozzles, pitch))
  spec swing = Swing.of(nozzles, pitch)

  require nozzle < nozzles, turn >= 0, (from.angle + turn).floor_mod(full_turn) == to.angle

  claim is_within(
    after.x_of(nozzle) - before.x_of(nozzle) - (to.x - from.x),
    after.y_of(nozzle) - before.y_of(nozzle) - (to.y - from.y),
    turn * swing.per_angle + swing.rounding,
  )

  row_is_rounded(from, nozzles, pitch, from.angle)
  row_is_rounded(to, nozzles, pitch, from.angle + turn)
  steps_turn(pitch, from.angle, turn, before.step_x, before.step_y, after.step_x, after.step_y)
  offsets_turn(
    nozzles, pitch, nozzle, turn, before.step_x, before.step_y, after.step_x, after.step_y,
  )
}

// A nozzle's move differs from that of the row's middle by no more than the swing.
pub proof fn swing_is_enough(
  from: Pose,
  to: Pose,
  nozzles: NozzleCount,
  pitch: Pitch,
  nozzle: Nozzle,
) {
  spec (before, after) = (Row.at(from, nozzles, pitch), Row.at(to, nozzles, pitch))
  spec across = after.x_of(nozzle) - before.x_of(nozzle) - (to.x - from.x)
  spec down = after.y_of(nozzle) - before.y_of(nozzle) - (to.y - from.y)
  spec limit = Swing.of(nozzles, pitch).between(from.angle, to.angle)

  require nozzle < nozzles

  claim is_within(across, down, limit)

  spec turn = Int(i16.wrap(to.angle - from.angle))
  if turn >= 0 {
    row_turns(from, to, nozzles, pitch, nozzle, turn)
  } else {
    row_turns(to, from, nozzles, pitch, nozzle, -turn)
  }
}

// A proof can't follow `sin`, so the build tries every angle, and the proof reads its verdict.
const sine_check = SineCheck.run()

type SineCheck { has_passed: Bool }
  claim if @has_passed {
    every angle in 0..full_turn { is_accurate_at(angle) }
  }

fn SineCheck.run() -> SineCheck {
  for angle in 0..full_turn {
    invariant every earlier in 0..angle { is_accurate_at(earlier) }

    if not is_accurate_at(angle) { return SineCheck { has_passed: false } }
  }

  SineCheck { has_passed: true }
}

fn is_accurate_at(angle: Angle) -> Bool {
  is_accurate(sine(angle), true_sine(angle)) and is_accurate(cosine(angle), true_cosine(angle))
}

// A straight line between two entries misses the curve by up to 79 units.
const max_sine_error = 82 * (true_unit / unit)

fn is_accurate(found: Sine, exact: Int) -> Bool {
  found * (true_unit / unit) - max_sine_error
    <= exact
    <= found * (true_unit / unit) + max_sine_error
}

proof fn sines_are_accurate(angle: Angle) {
  claim is_accurate_at(angle)

  prove sine_check.has_passed
}

proof fn offset_is_in_place(
  nozzles: NozzleCount,
  pitch: Pitch,
  nozzle: Nozzle,
  found: Sine,
  exact: Int,
) {
  spec halves = 2 * nozzle - (nozzles - 1)
  spec step = scaled(pitch, found)

  require nozzle < nozzles, is_accurate(found, exact)

  claim is_in_place(offset(step, nozzles, nozzle), halves * pitch, exact)

  spec sine_error = found * (true_unit / unit) - exact
  spec step_error = step * true_unit - pitch * exact
  spec max_step_error = max_pitch * max_sine_error + true_unit / 2
  prove (pitch * sine_error).abs() <= max_pitch * max_sine_error
  prove (halves * step_error).abs() <= max_nozzles * max_step_error
}
