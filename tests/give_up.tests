// Giving up on a patch, as a caller sees it. Lengths are in dots.
import wanderprint {
  Area, Bitmap, CannotGiveUp, Dot, Firing, Head, Job, Patch, Pose, Reading, Sample, Timing,
  full_turn, max_side, one_dot,
}
import ../src/labels { drawn, solid }
import ../src/readings { middle_of, reading_at }

const tear = area(5, 2, 3, 2)
const all_four: List<Int> = [0, 1, 2, 3]

fn area(left: Int, top: Int, width: Int, height: Int) -> Area { Area { left, top, width, height } }

// The barcode is the two leftmost columns.
fn new_job(label: Bitmap = solid(8, 4), allowed_missing: Size = 0) -> Job {
  head = Head { nozzles: 4, max_travel: one_dot, max_uncertainty: 0 }
  Job.new(label, area(0, 0, 2, 4), head, allowed_missing)
}

// An exact reading that puts nozzle n over row n of a column.
fn upright(column: Int) -> Reading { reading_at(middle_of(column), 2 * one_dot, full_turn / 4) }

fn fired(firing: Firing) -> List<Int> {
  expect firing.hold is none
  firing.mask.nozzles().map(nozzle => Int(nozzle))
}

// Sweeps in from the left, and returns the nozzles that fire in each column.
fn Job.sweep_to(edit self, last: Int) -> List<List<Int>> {
  _ = @tick(upright(-1))
  var columns = List<List<Int>>()
  for column in 0..=last { columns.push(fired(@tick(upright(column)))) }
  columns
}

fn Job.counts(self) -> (Int, Int, Int) { (@printed(), @remaining(), @given_up()) }

test "a sweep prints around a tear, and completes the label" {
  var job = new_job()
  expect job.give_up(tear) == 6
  expect job.total() == 32 and job.counts() == (0, 32, 6)
  for column, nozzles in job.sweep_to(7) {
    expect nozzles == all_four[..if column <= 4 { 4 } else { 2 }]
  }

  expect job.total() == 32 and job.counts() == (26, 6, 6)
  expect job.is_complete() and job.hint(upright(7).pose) is none and job.missed_patches().is_empty()
}

test "a stroke carries on, and dots that are printed or given up aren't counted again" {
  var job = new_job()
  _ = job.sweep_to(5)
  expect job.give_up(tear) == 4
  expect job.give_up(tear) == 0
  expect job.give_up(area(6, 1, 2, 2)) == 2
  expect job.counts() == (24, 8, 6) and not job.is_complete()
  for column in [6, 7] { expect fired(job.tick(upright(column))) == [0] }
  expect job.is_complete()
}

test "hints, patches and the bitmap leave out what was given up" {
  var job = new_job()
  _ = job.sweep_to(4)
  corner = Pose { ..upright(7).pose, y: 7 * one_dot / 2 }
  expect job.hint(corner)?.target == Dot { x: 7, y: 3 }
  expect job.missed_patches(4) == [Patch { area: area(4, 0, 4, 4), dots: 12, barcode_dots: 0 }]
  expect job.give_up(tear) == 6
  expect job.hint(corner)?.target == Dot { x: 7, y: 1 }
  expect job.missed_patches(4) == [Patch { area: area(4, 0, 4, 4), dots: 6, barcode_dots: 0 }]
  expect job.unprinted() == drawn([".....###", ".....###", "........", "........"])
}

test "dots that were given up don't use up the allowance" {
  var job = new_job(allowed_missing: 2)
  _ = job.sweep_to(6)
  expect not job.is_complete()
  expect job.give_up(area(7, 3, 1, 1)) == 1 and not job.is_complete()
  expect job.give_up(area(7, 2, 1, 1)) == 1 and job.is_complete()
  expect job.remaining() == 4

  // The two that are allowed to be missing can be given up too.
  expect job.give_up(area(7, 0, 1, 4)) == 2 and job.is_complete()
  expect job.counts() == (28, 4, 4)
}

test "an area that runs off the label is refused, and an empty one gives up nothing" {
  var job = new_job()
  largest = area(max_side, max_side, max_side, max_side)
  for refused in [area(5, 2, 4, 2), area(5, 2, 3, 3), area(9, 0, 0, 1), area(0, 0, 9, 4), largest] {
    expect job.give_up(refused) fails :off_label
  }

  for empty in [area(5, 2, 0, 2), area(5, 2, 3, 0), area(8, 4, 0, 0), area(1, 0, 0, 4)] {
    expect job.give_up(empty) == 0
  }

  expect job.sweep_to(7) == List.filled(8, all_four) and job.counts() == (32, 0, 0)
  expect "{CannotGiveUp.off_label}" == "the area runs off the label"
}

test "blank dots aren't counted" {
  var job = new_job(drawn(["#.#.#.#.", "#.#.#.#.", "#.#.#.#.", "#.#.#.#."]))
  expect job.give_up(tear) == 2
  _ = job.sweep_to(7)
  expect job.is_complete() and (job.printed(), job.total()) == (14, 16)
}

test "timed ticks keep their samples, whether an area is given up or refused" {
  var job = new_job()
  timing = Timing { tick_length: 250, max_age: 2000 }
  expect job.timed_tick(0, Sample { time: 0, reading: upright(0) }, timing)
    == Firing { hold: :speed_unknown }
  expect fired(job.timed_tick(1000, Sample { time: 1000, reading: upright(4) }, timing)) == all_four
  expect job.give_up(tear) == 6
  expect fired(job.timed_tick(1250, none, timing)) == [0, 1]
  expect job.give_up(area(0, 0, 8, 4)) fails :in_barcode
  expect fired(job.timed_tick(1500, none, timing)) == [0, 1]
}

test "an area with a barcode dot that needs ink is refused whole, whatever is allowed" {
  var job = new_job(allowed_missing: each(0, 1000))
  _ = job.sweep_to(0)
  expect job.give_up(each(area(1, 3, 1, 1), area(1, 0, 7, 1), area(0, 0, 8, 4))) fails :in_barcode
  expect job.counts() == (4, 28, 0) and not job.is_complete()
  for column in 1..8 { expect fired(job.tick(upright(column))) == all_four }
  expect "{CannotGiveUp.in_barcode}" == "the area has barcode dots that still need ink"
}

test "an area may overlap the barcode where that is printed or blank" {
  var job = new_job(drawn(["########", "########", "#.######", "#.######"]))
  _ = job.sweep_to(0)
  expect job.give_up(area(0, 2, 8, 2)) == 12
  expect job.barcode_remaining() == 2 and job.counts() == (4, 26, 12)
}

test "a barcode that's torn after it's printed still counts as complete" {
  var job = new_job()
  _ = job.sweep_to(1)
  expect job.give_up(area(0, 0, 8, 4)) == 24 and job.is_complete()
}

test "with all the rest given up, the barcode still has to be printed" {
  var job = new_job()
  expect job.give_up(area(2, 0, 6, 4)) == 24 and not job.is_complete()
  expect job.hint(upright(7).pose)?.target == Dot { x: 1, y: 2 }
  _ = job.sweep_to(7)
  expect job.is_complete() and job.counts() == (8, 24, 24)
}
