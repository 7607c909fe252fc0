// Laws about which samples may fire: the age limit, the wait after a step back, and stops.
part of proved

// Runs a job over any steps, and returns whether the head may fire in one more timed tick.
pub fn may_fire_within_age_limit(
  label: Bitmap,
  head: Head,
  earlier: [Step],
  now: Time,
  latest: Sample?,
  timing: Timing,
) -> Bool {
  // Only if it has been handed a sample that is trusted and isn't too old. Handing in an old one
  // again, or one from the future, never helps.
  claim if succeeds and result {
    any sample: Sample {
      (latest == sample or was_handed(sample, earlier))
        and now - timing.max_age <= sample.time <= now
        and is_trusted(sample, head)
    }
  }

  var job = Job.new(label, label.bounds(), head)
  for at, step in earlier {
    invariant if job.kept.newest is some(newest) and is_trusted(newest, head) {
      was_handed(newest, earlier[..at])
    }

    match step {
      :tick(tick) => _ = run_tick(tick, edit job)
      :give_up(area) => _ = job.give_up(area) catch _ { continue }
    }
  }

  job.timed_tick(now, latest, timing).hold is none
}

spec fn is_trusted(sample: Sample, head: Head) -> Bool {
  sample.reading.uncertainty <= head.max_uncertainty
}

spec fn was_handed(sample: Sample, steps: [Step]) -> Bool {
  any step in steps { step is :tick(:timed(_, latest, _)) and latest == sample }
}

// Runs a job over any steps, and returns whether the last is a timed tick that may fire.
pub fn may_fire_after_clock_wait(label: Bitmap, head: Head, steps: [Step]) -> Bool {
  // If the clock has been seen to go back, it takes two samples from after the wait. So the speed
  // is never measured from one that was handed in before the step, or soon after it.
  claim if succeeds and result {
    any older: Sample {
      any newest: Sample {
        older.time < newest.time
          and is_trusted(older, head)
          and is_trusted(newest, head)
          and was_handed_since_wait(older, steps)
          and was_handed_since_wait(newest, steps)
      }
    }
  }

  var job = Job.new(label, label.bounds(), head), may_fire = false
  for at, step in steps {
    invariant job.head == head and job.kept.now == last_time(steps[..at])
    invariant job.kept.resume_time == end_of_wait(steps[..at]) + 1
    invariant if job.kept.older is some(older) and is_trusted(older, head) {
      was_handed_since_wait(older, steps[..at])
    }

    invariant if job.kept.newest is some(newest) and is_trusted(newest, head) {
      was_handed_since_wait(newest, steps[..at])
    }

    invariant if may_fire {
      job.kept.older is some(older)
        and job.kept.newest is some(newest)
        and is_trusted(older, head)
        and is_trusted(newest, head)
    }

    may_fire = false
    match step {
      :tick(tick) => may_fire = run_tick(tick, edit job).hold is none and tick is :timed(_, _, _)
      :give_up(area) => _ = job.give_up(area) catch _ { continue }
    }
  }

  may_fire
}

// Whether a sample has been handed in since the latest wait ended. Nothing has, during a wait.
spec fn was_handed_since_wait(sample: Sample, steps: [Step]) -> Bool {
  step = steps.last() else return false
  was_before = was_handed_since_wait(sample, steps[..steps.size - 1])
  :tick(:timed(now, latest, _)) = step else return was_before
  now > end_of_wait(steps) and (latest == sample or was_before)
}

// The last moment of the latest wait, or -1 if the clock has never been seen to go back.
spec fn end_of_wait(steps: [Step]) -> Int {
  step = steps.last() else return -1
  before = steps[..steps.size - 1]
  if step is :tick(:timed(now, _, timing)) and now < last_time(before) {
    now + timing.max_age
  } else {
    end_of_wait(before)
  }
}

// The time of the last timed tick, or 0 if there's been none.
spec fn last_time(steps: [Step]) -> Int {
  step = steps.last() else return 0
  if step is :tick(:timed(now, _, _)) { now } else { last_time(steps[..steps.size - 1]) }
}

// Makes two timed ticks in a row, and returns whether the head may fire in either.
pub fn may_fire_despite_stop(
  edit job: Job,
  now: Time,
  sample: Sample,
  timing: Timing,
  next: (Time, Sample?, Timing),
) -> Bool {
  spec is_stop = not is_trusted(sample, (old job).head)
  spec is_outdated = (old job).kept.newest is some(newest) and sample.time < newest.time

  // Whatever a stop's time, only a later sample can overrule it. No one sample can undo it, either.
  claim if is_stop and not is_outdated { not result }

  first = job.timed_tick(now, sample, timing)
  second = job.timed_tick(next.0, next.1, next.2)
  first.hold is none or second.hold is none
}
