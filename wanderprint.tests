import ./src/labels { dots_of, drawn, no_barcode, random_area, solid, speckled }
import ./src/readings { over, reading_at }

fn head_of(nozzles: NozzleCount) -> Head {
  Head { nozzles, max_travel: 5 * one_dot, max_uncertainty: one_dot / 2 }
}

// Lifts the head, sets it down at rest, and returns what fires there.
fn Job.rest(edit self, reading: Reading) -> Mask {
  expect @tick(none) == Firing { hold: :no_reading }
  expect @tick(reading) == Firing { hold: :speed_unknown }
  firing = @tick(reading)
  expect firing.hold is none
  firing.mask
}

test "only the nozzles that are over ink fire, and only once" {
  var job = Job.new(drawn(["#.#", ".#."]), no_barcode, head_of(3))
  expect job.rest(over(1, 0)).nozzles() == [0, 2]
  expect job.rest(over(1, 0)).is_empty()
  expect (job.total(), job.printed(), job.remaining()) == (3, 2, 1)
  expect job.unprinted() == drawn(["...", ".#."])
}

test "a sweep in another direction skips what's printed" {
  var job = Job.new(solid(3, 3), no_barcode, head_of(3))
  expect job.rest(over(1, 0)).count() == 3
  expect job.rest(over(1, 1, full_turn / 4)).nozzles() == [1, 2]
  expect job.unprinted() == drawn(["...", "#.#", "#.#"])
}

test "of several nozzles over one dot, only the first fires" {
  var job = Job.new(solid(2, 1), no_barcode, Head { ..head_of(5), pitch: one_dot / 3 })
  expect job.rest(over(0, 0)).nozzles() == [1, 4]
  expect job.printed() == 2
}

test "nozzles that overhang the label don't fire" {
  var job = Job.new(solid(2, 3), no_barcode, head_of(7))
  expect job.rest(over(0, 1)).nozzles() == [3, 4]
  expect job.unprinted() == drawn(["##", "..", "##"])
}

test "the first reading doesn't fire, since it gives no speed" {
  var job = Job.new(solid(9, 9), no_barcode, head_of(3))
  expect job.tick(over(1, 0)) == Firing { hold: :speed_unknown }
  expect job.tick(over(1, 1)).mask.count() == 3
}

test "the speed limit is a straight-line distance, and the head may be just at it" {
  (across, down) = each((3, 4), (-4, 3), (0, -5), (5, 0))
  var job = Job.new(solid(20, 20), no_barcode, head_of(3))
  _ = job.tick(over(10, 10))
  expect job.tick(over(10 + across, 10 + down)).mask.count() == 3

  var strict =
    Job.new(solid(20, 20), no_barcode, Head { ..head_of(3), max_travel: 5 * one_dot - 1 })
  _ = strict.tick(over(10, 10))
  expect strict.tick(over(10 + across, 10 + down)) == Firing { hold: :too_fast }
  expect strict.printed() == 0
}

test "firing resumes as soon as the head slows down" {
  var job = Job.new(solid(30, 30), no_barcode, head_of(3))
  _ = job.tick(over(1, 0))
  expect job.tick(over(1, 20)) == Firing { hold: :too_fast }
  expect job.tick(over(1, 21)).mask.count() == 3
}

test "a twist is too fast if either end of the row is" {
  // The row swings about one of its ends. Its middle moves 4.5 dots, and its other end 8.9.
  var job = Job.new(solid(30, 30), no_barcode, head_of(11))
  _ = job.tick(over(15, 15))
  angle = 9672  // This is the slope of a 3-4-5 triangle.
  expect job.tick(each(over(13, 19, angle), over(17, 11, angle))) == Firing { hold: :too_fast }
}

test "a head keeps firing while a wrapped angle wobbles to either side of zero" {
  var job = Job.new(solid(3, 6), no_barcode, head_of(3))
  _ = job.tick(over(1, 0))
  for y, signed_angle in [-1, 1, -300, 0, -300, 300] {
    expect job.tick(over(1, y, signed_angle.floor_mod(full_turn))).mask.count() == 3
  }
}

test "nothing fires if every other tick has no reading" {
  var job = Job.new(solid(3, 6), no_barcode, head_of(3))
  for y in 0..6 {
    expect job.tick(over(1, y)) == Firing { hold: :speed_unknown }
    expect job.tick(none) == Firing { hold: :no_reading }
  }
}

test "an uncertain reading doesn't fire, and isn't used to measure the speed" {
  var job = Job.new(solid(9, 9), no_barcode, head_of(3))
  _ = job.tick(over(1, 0))
  expect job.tick(Reading { ..over(1, 1), uncertainty: one_dot / 2 }).mask.count() == 3
  expect job.tick(Reading { ..over(1, 2), uncertainty: one_dot / 2 + 1 })
    == Firing { hold: :uncertain }
  expect job.tick(over(1, 3)) == Firing { hold: :speed_unknown }
  expect job.tick(over(1, 4)).mask.count() == 3
  expect job.printed() == 6
}

test "a jump between the furthest corners is too fast for any head" {
  far = (1 << 31) - 1
  widest = Head { nozzles: max_nozzles, pitch: max_pitch, max_travel: far, max_uncertainty: far }
  var job = Job.new(solid(9, 9), no_barcode, widest)
  _ = job.tick(reading_at(-far - 1, -far - 1, uncertainty: far))
  jump = reading_at(far, far, full_turn / 2, uncertainty: far)
  expect job.tick(jump) == Firing { hold: :too_fast }
  expect job.tick(jump) == Firing {}
}

test "one missing barcode dot keeps a label from being complete, whatever is allowed" {
  barcode = Area { left: 1, top: 1, width: 3, height: 2 }
  missed = each(Dot { x: 1, y: 1 }, Dot { x: 3, y: 1 }, Dot { x: 1, y: 2 }, Dot { x: 3, y: 2 })
  var job = Job.new(solid(5, 4), barcode, head_of(1), allowed_missing: 1000)
  for y in 0..4 {
    for x in 0..5 {
      if (Dot { x, y }) != missed { _ = job.rest(over(x, y)) }
    }
  }

  expect job.barcode_remaining() == 1 and not job.is_complete()
  _ = job.rest(over(missed.x, missed.y))
  expect job.is_complete()
}

test "outside the barcode, only as many dots as allowed may be missing" {
  barcode = Area { left: 0, top: 0, width: 1, height: 1 }
  var job = Job.new(solid(4, 1), barcode, head_of(1), allowed_missing: 2)
  _ = job.rest(over(0, 0))
  expect job.barcode_remaining() == 0 and not job.is_complete()
  _ = job.rest(over(1, 0))
  expect job.is_complete()

  // The rest can still be printed.
  expect job.rest(over(2, 0)).count() == 1 and job.is_complete()
}

test "by default, every dot is needed" {
  expect not Job.new(solid(1, 1), no_barcode, head_of(1)).is_complete()
  expect Job.new(Bitmap.blank(1, 1), no_barcode, head_of(1)).is_complete()
}

test "a barcode area has to be on the label" {
  fitting = Area { left: 1, top: 2, width: 4, height: 2 }
  expect Job.new(solid(5, 4), fitting, head_of(1)).barcode() == fitting
  too_large = each(Area { ..fitting, width: 5 }, Area { ..fitting, height: 3 })
  expect Job.new(solid(5, 4), too_large, head_of(1)) fails BarcodeOffLabel {}
  expect "{BarcodeOffLabel {}}" == "the barcode area runs off the label"
}

test "hints lead to the barcode first, and stop when the label is complete" {
  barcode = Area { left: 4, top: 1, width: 2, height: 1 }
  var job = Job.new(drawn(["#....#", "....#."]), barcode, head_of(1), allowed_missing: 1)
  pose = over(1, 0).pose
  expect job.hint(pose) == Hint { target: Dot { x: 4, y: 1 }, right: 3, down: 1, is_barcode: true }
  _ = job.rest(over(4, 1))
  expect job.hint(pose)
    == Hint { target: Dot { x: 0, y: 0 }, right: -1, down: 0, is_barcode: false }
  _ = job.rest(over(0, 0))
  expect job.remaining() == 1 and job.hint(pose) is none
}

test "a worker who follows the hints finishes the label" (
  start: Pose,
  nozzles: NozzleCount,
  seed: u64,
) {
  label = speckled(20, 12, 2, seed)
  var job = Job.new(label, random_area(label, seed), head_of(nozzles)), pose = start
  while job.hint(pose) is some(hint) {
    expect job.unprinted().has(hint.target)
    aim = over(hint.target.x, hint.target.y, start.angle)
    _ = job.rest(aim)
    pose = aim.pose
    expect not job.unprinted().has(hint.target)
  }

  expect job.is_complete() and job.printed() == dots_of(label).size
}

test "a hint can be on its target while two nozzles straddle it" {
  var job = Job.new(drawn([".#."]), no_barcode, Head { ..head_of(2), pitch: 2 * one_dot })
  expect job.rest(over(1, 0)).is_empty()
  expect job.hint(over(1, 0).pose)
    == Hint { target: Dot { x: 1, y: 0 }, right: 0, down: 0, is_barcode: false }
  expect job.tick(over(2, 0)).mask.nozzles() == [0]
}

test "dots that are skipped at an allowed speed stay unprinted" {
  var job = Job.new(solid(3, 5), no_barcode, head_of(3))
  _ = job.rest(over(1, 0))
  for y in [2, 4] { expect job.tick(over(1, y)).hold is none }
  expect job.unprinted() == drawn(["...", "###", "...", "###", "..."])
}

test "missed patches are listed with the barcode's first, and then the fullest" {
  barcode = Area { left: 4, top: 2, width: 1, height: 1 }
  var job = Job.new(drawn(["#.##.", "..#..", "#...#"]), barcode, head_of(1))
  _ = job.rest(over(0, 2))
  expect job.missed_patches(2) == [
    Patch { area: barcode, dots: 1, barcode_dots: 1 },
    Patch { area: Area { left: 2, top: 0, width: 2, height: 2 }, dots: 3, barcode_dots: 0 },
    Patch { area: Area { left: 0, top: 0, width: 2, height: 2 }, dots: 1, barcode_dots: 0 },
  ]
}

test "a complete label's leftovers are still in its patches" {
  barcode = Area { left: 32, top: 32, width: 1, height: 1 }
  head = Head { ..head_of(1), max_travel: one_dot }
  var job = Job.new(solid(33, 33), barcode, head, allowed_missing: 1088)
  outside = Pose { x: -one_dot / 4, y: -one_dot / 4, angle: 0 }
  expect job.hint(outside)
    == Hint { target: Dot { x: 32, y: 32 }, right: 33, down: 33, is_barcode: true }

  leftovers = [
    Patch { area: Area { left: 0, top: 0, width: 32, height: 32 }, dots: 1024, barcode_dots: 0 },
    Patch { area: Area { left: 32, top: 0, width: 1, height: 32 }, dots: 32, barcode_dots: 0 },
    Patch { area: Area { left: 0, top: 32, width: 32, height: 1 }, dots: 32, barcode_dots: 0 },
  ]

  expect job.missed_patches()[0] == Patch { area: barcode, dots: 1, barcode_dots: 1 }
  expect job.missed_patches()[1..] == leftovers
  for _ in 0..2 {
    _ = job.tick(Reading { ..over(32, 32), uncertainty: one_dot / 16 })
  }

  expect job.is_complete() and job.hint(outside) is none
  expect job.missed_patches() == leftovers
}
