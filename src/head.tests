import ./geometry { full_turn }

test "a move that is just clearly slow is slow at every nozzle" (
  nozzles: NozzleCount,
  pitch: Pitch,
  angle: u16,
  turn: i8,
  across: i16,
  down: i16,
) {
  before = Pose { x: 0, y: 0, angle }
  now = Pose { x: across, y: down, angle: (Int(angle) + turn).floor_mod(full_turn) }
  swing = Swing.of(nozzles, pitch)
  slid = (now.x * now.x + now.y * now.y).isqrt() + 1
  max_travel = slid + swing.between(before.angle, now.angle)
  head = Head { nozzles, pitch, max_travel, max_uncertainty: 0 }
  expect is_clearly_slow(head, swing, before, now)
  expect is_slow_enough(head, row_at(head, before), row_at(head, now), max_travel)
  expect not is_clearly_slow(Head { ..head, max_travel: max_travel - 2 }, swing, before, now)
}

test "a limit may be longer than any Distance, and is still exact" {
  head = Head { nozzles: 1, max_travel: 0, max_uncertainty: 0 }
  (corner, fifth) = (-(1 << 31), 1_000_000_000)
  before = row_at(head, Pose { x: corner, y: corner, angle: 0 })
  now = row_at(head, Pose { x: corner + 3 * fifth, y: corner + 4 * fifth, angle: 0 })
  expect is_slow_enough(head, before, now, each(5 * fifth, 1 << 56))
  expect not is_slow_enough(head, before, now, 5 * fifth - 1)
}
