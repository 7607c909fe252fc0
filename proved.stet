// Laws about whole jobs, from the carton's side. This module is only here for its proofs.
// Each part has one subject, and this file has the steps that they run a job over.

must be proved

part laws/drops, laws/samples, laws/motion

import ./wanderprint {
  Area, Bitmap, Dot, Firing, Head, Job, Mask, Nozzle, Pose, Reading, Sample, Time, Timing,
  max_nozzles,
}
import ./src/firing { fires_once_each }
import ./src/geometry { Row }
import ./src/head { keeps_to_limit, nozzle_keeps_to_limit }
import ./src/proofs/lengths { is_within, moves_add }
import ./src/timing { Kept, timed_aim }

pub type Tick = plain(Reading?) | timed(Time, Sample?, Timing)
pub type Step = tick(Tick) | give_up(Area)

// Makes either kind of tick, and claims what the two have in common.
fn run_tick(tick: Tick, edit job: Job) -> Firing {
  spec before = (old job).unprinted()
  claim job.printed() == (old job).printed() + result.mask.count()
  claim job.given_up() == (old job).given_up()
  claim if result.hold is none {
    landing(tick, job) is some(pose)
      and fires_once_each(
        result.mask,
        Row.at(pose, job.head.nozzles, job.head.pitch),
        job.head.nozzles,
        before,
        job.unprinted(),
      )
  } else {
    result.mask == Mask {} and identical(job.unprinted(), before)
  }

  match tick {
    :plain(reading) => job.tick(reading)
    :timed(now, latest, settings) => job.timed_tick(now, latest, settings)
  }
}

// Where the head's drops land, in a tick that a job has just made.
fn landing(tick: Tick, job: Job) -> Pose? {
  match tick {
    :plain(reading) => reading?.pose
    :timed(_, _, settings) => if timed_aim(job.head, settings, job.kept) is :fire_at(pose) {
      pose
    } else {
      none
    }
  }
}
