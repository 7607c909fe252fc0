import ./geometry { full_turn }

test "a move that is just clearly slow is slow at every nozzle" (
  nozzles: NozzleCount,
  pitch: Pitch,
  angle: u16,
  turn: i8,
  across: i16,
  down: i16,
) {
  before = Pose { x: 0, y: 0, angle }
  now = Pose { x: across, y: down, angle: (Int(angle) + turn).floor_mod(full_turn) }
  swing = Swing.of(nozzles, pitch)
  slid = (now.x * now.x + now.y * now.y).isqrt() + 1
  max_travel = slid + swing.between(before.angle, now.angle)
  head = Head { nozzles, pitch, max_travel, max_uncertainty: 0 }
  expect is_clearly_slow(head, swing, before, now)
  expect is_slow_enough(head, row_at(head, before), row_at(head, now))
  expect not is_clearly_slow(Head { ..head, max_travel: max_travel - 2 }, swing, before, now)
}
