// Keeps the sensor's newest samples, and works out from them where the head is between samples.
import ./head { Reading }

// In microseconds, on any clock that the ticks and the samples share.
pub type Time = Int where 0 <= it <= 1_000_000_000_000_000

// A reading, with the time when it was taken.
pub data Sample { time: Time, reading: Reading }

// The samples that are kept after a timed tick, and that tick's time.
pub type Kept { pub readonly older: Sample?, pub readonly newest: Sample, pub readonly now: Time }
  where newest.time <= now and if older is some(sample) { sample.time < newest.time }

// Returns what's kept after a tick that is handed `latest`, or none if no sample is.
pub fn keep(before: Kept?, now: Time, latest: Sample?) -> Kept? {
  if before is some(kept) and kept.now <= now {
    if latest is some(sample) and kept.newest.time < sample.time <= now {
      return Kept { older: kept.newest, newest: sample, now }
    }

    return Kept { ..kept, now }
  }

  // Either there were no samples, or the clock has gone back and their ages are unknown.
  sample = try latest
  if sample.time <= now { Kept { older: none, newest: sample, now } } else { none }
}
