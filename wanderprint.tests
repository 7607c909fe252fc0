import ./src/samples { drawn, solid }

// The middle of the row is over the middle of a dot.
fn over(x: Int, y: Int, angle: Angle = 0) -> Pose {
  Pose { x: x * one_dot + one_dot / 2, y: y * one_dot + one_dot / 2, angle }
}

test "only the nozzles that are over ink fire, and only once" {
  var job = Job.new(drawn(["#.#", ".#."]), Head { nozzles: 3 })
  expect job.tick(over(1, 0)).nozzles() == [0, 2]
  expect job.tick(over(1, 0)).is_empty()
  expect (job.total(), job.printed(), job.remaining()) == (3, 2, 1)
  expect job.unprinted() == drawn(["...", ".#."])
}

test "a sweep in another direction skips what's printed" {
  var job = Job.new(solid(3, 3), Head { nozzles: 3 })
  expect job.tick(over(1, 0)).count() == 3
  expect job.tick(over(1, 1, full_turn / 4)).nozzles() == [1, 2]
  expect job.unprinted() == drawn(["...", "#.#", "#.#"])
}

test "of several nozzles over one dot, only the first fires" {
  var job = Job.new(solid(2, 1), Head { nozzles: 5, pitch: one_dot / 3 })
  expect job.tick(over(0, 0)).nozzles() == [1, 4]
  expect job.printed() == 2
}

test "nozzles that overhang the label don't fire" {
  var job = Job.new(solid(2, 3), Head { nozzles: 7 })
  expect job.tick(over(0, 1)).nozzles() == [3, 4]
  expect job.unprinted() == drawn(["##", "..", "##"])
}
