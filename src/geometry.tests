fn dots_under(pose: Pose, nozzles: NozzleCount, pitch: Pitch = one_dot) -> List<(Int, Int)> {
  row = Row.at(pose, nozzles, pitch)
  List.filled_by(nozzles, nozzle => (row.dot_under(nozzle).x, row.dot_under(nozzle).y))
}

// The head is over the middle of the dot (10, 20).
fn turned(angle: Angle) -> Pose { Pose { x: 21 * one_dot / 2, y: 41 * one_dot / 2, angle } }

test "the row turns clockwise about its middle" {
  expect dots_under(turned(0), 3) == [(9, 20), (10, 20), (11, 20)]
  expect dots_under(turned(full_turn / 4), 3) == [(10, 19), (10, 20), (10, 21)]
  expect dots_under(turned(full_turn / 2), 3) == [(11, 20), (10, 20), (9, 20)]
  expect dots_under(turned(3 * full_turn / 4), 3) == [(10, 21), (10, 20), (10, 19)]
  expect dots_under(turned(full_turn / 8), 3, 3 * one_dot) == [(8, 18), (10, 20), (12, 22)]
}

test "a nozzle just outside the label's corner isn't over its first dot" {
  expect dots_under(Pose { x: -1, y: -1, angle: 0 }, 1) == [(-1, -1)]
  expect dots_under(Pose { x: 0, y: 0, angle: 0 }, 1) == [(0, 0)]
}

// How far a nozzle is from where floating point puts it, in dots.
fn error_of(pose: Pose, nozzles: NozzleCount, pitch: Pitch, nozzle: Nozzle) -> F64 {
  row = Row.at(pose, nozzles, pitch)
  radians = tau * F64(pose.angle) / 65536.0
  along = (F64(nozzle) - F64(nozzles - 1) / 2.0) * F64(pitch)
  error_x = F64(row.x_of(nozzle) - pose.x) - along * radians.cos()
  error_y = F64(row.y_of(nozzle) - pose.y) - along * radians.sin()
  (error_x * error_x + error_y * error_y).sqrt() / 65536.0
}

test "at every angle, the ends of the longest row are within 1/32 of a dot" {
  for angle in 0..full_turn {
    for nozzle in [0, max_nozzles - 1] {
      expect error_of(turned(angle), max_nozzles, max_pitch, nozzle) < 1.0 / 32.0
    }
  }
}

test "every nozzle is within 1/32 of a dot" (pose: Pose, nozzles: NozzleCount, pitch: Pitch) {
  for nozzle in 0..nozzles { expect error_of(pose, nozzles, pitch, nozzle) < 1.0 / 32.0 }
}

// Whether both ends of the row keep within the swing, as it turns about its middle.
fn is_within_swing(nozzles: NozzleCount, pitch: Pitch, from: Angle, to: Angle) -> Bool {
  (before, after) = (Row.at(turned(from), nozzles, pitch), Row.at(turned(to), nozzles, pitch))
  limit = Swing.of(nozzles, pitch).between(from, to)
  [0, nozzles - 1].all(n => {
    (after.x_of(n) - before.x_of(n)).pow(2) + (after.y_of(n) - before.y_of(n)).pow(2)
      <= limit.pow(2)
  })
}

test "from every angle, a small turn keeps within the swing" {
  (nozzles, pitch) = each((max_nozzles, max_pitch), (max_nozzles, 3), (320, one_dot), (2, 10_427))
  turn = each(1, 70)
  for angle in 0..full_turn {
    expect is_within_swing(nozzles, pitch, angle, (angle + turn) % full_turn)
  }
}

test "any turn keeps within the swing" (
  nozzles: NozzleCount,
  pitch: Pitch,
  from: Angle,
  to: Angle,
) {
  expect is_within_swing(nozzles, pitch, from, to)
  for turn in -100..100 {
    expect is_within_swing(nozzles, pitch, from, (from + turn).floor_mod(full_turn))
  }
}
