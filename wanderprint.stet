// Fires a handheld printer's nozzles as it is swept freely over a carton, and tracks which of the
// label's dots still need ink.

pub module

// A caller's own `must not panic` can't use this package's longer claims to clear a guard. So where
// only those show that an index or a count is in range, the code is written to need no guard, and
// the claims prove that it still has the right answer. test/guards.sh checks that none comes back.
must not panic

import ./src/bitmap { is_without_area, zero_means_blank }
import ./src/firing { has_no_new_dots, is_over_dot, prints_row }
import ./src/geometry { Swing, dot_at }
import ./src/guide
import ./src/head { first_plain_hold, keeps_to_limit, plain_aim, row_at, trusted_pose }
import ./src/mask
import ./src/patches
import ./src/progress { Progress }
import ./src/timing { Kept, first_timed_hold, is_estimate, keep, nothing_kept, timed_aim }

pub type Side = bitmap.Side
pub type Extent = bitmap.Extent
pub type Dot = bitmap.Dot
pub type Area = bitmap.Area
pub type Bitmap = bitmap.Bitmap
pub type WrongSize = bitmap.WrongSize
pub type Coordinate = geometry.Coordinate
pub type Angle = geometry.Angle
pub type Pose = geometry.Pose
pub type Nozzle = geometry.Nozzle
pub type NozzleCount = geometry.NozzleCount
pub type Pitch = geometry.Pitch
pub type Distance = head.Distance
pub type Head = head.Head
pub type Reading = head.Reading
pub type Hold = head.Hold
pub type Time = timing.Time
pub type Period = timing.Period
pub type Delay = timing.Delay
pub type Timing = timing.Timing
pub type Sample = timing.Sample
pub type Mask = mask.Mask
pub type Hint = guide.Hint
pub type Patch = patches.Patch

pub const max_side = bitmap.max_side
pub const one_dot = geometry.one_dot
pub const full_turn = geometry.full_turn
pub const max_nozzles = geometry.max_nozzles
pub const max_pitch = geometry.max_pitch

// What to do in one tick. If `hold` gives a reason, the mask is empty.
pub data Firing { mask: Mask = Mask {}, hold: Hold? = none }

// The printing of one label. It can't be copied, since a copy would fire the same dots again.
pub unique type Job {
  pub readonly head: Head,
  pub readonly allowed_missing: Size,
  progress: Progress,

  // This is worked out from the head once, since each tick needs it.
  swing: Swing,

  // Where the head was in the latest tick, if that was a plain one with a trusted reading.
  last_pose: Pose? = none,

  // The last timed tick's time, any wait, and the newest samples since the last plain tick.
  internal readonly kept: Kept = nothing_kept,
}
  claim @swing == Swing.of(@head.nozzles, @head.pitch) and @progress.suits(@head)
  claim @last_pose is none or @kept.newest is none
  // This also binds any method that is added later. A dot that came back could be fired again.
  claim every method {
    has_no_new_dots(@unprinted(), (old self).unprinted()) and @total() == (old self).total()
  }

  // No method takes back a dot that was given up, or gives up one of the barcode's.
  claim every method {
    @given_up() == (old self).given_up()
      or (@given_up() > (old self).given_up()
        and @barcode() == (old self).barcode()
        and @barcode_remaining() == (old self).barcode_remaining())
  }

  // Nor may one get around the checks in `tick`. It can only remember a pose that was trusted,
  // and only print under the row at that pose, after a slow move from the one before. Or else, like
  // `timed_tick`, it has to bring the samples up to date, and print at an estimate with no hold.
  claim every method {
    @last_pose is none
      or @last_pose == old @last_pose
      or (last trusted_pose returned pose and pose == @last_pose)
  }

  claim every method {
    @printed() == (old self).printed()
      or (old @last_pose is some(from)
        and @last_pose is some(to)
        and keeps_to_limit(@head, row_at(@head, from), row_at(@head, to), @head.max_travel)
        and every n in 0..@head.nozzles { not is_over_dot(@unprinted(), row_at(@head, to), n) })
      or (last keep(before, _, _, _, _) returned after
        and before == old @kept
        and after == @kept
        and last timed_aim(_, settings, _) returned :fire_at(pose)
        and first_timed_hold(@head, settings, @kept) is none
        and is_estimate(pose, settings, @kept)
        and every n in 0..@head.nozzles { not is_over_dot(@unprinted(), row_at(@head, pose), n) })
  }

// Such a barcode could never be printed whole, so the area is refused and not trimmed.
pub data BarcodeOffLabel {}

BarcodeOffLabel is Shown {
  fn text(self) -> Text { "the barcode area runs off the label" }
}

// Starts a label. It can be complete with up to `allowed_missing` dots that still need ink, as long
// as none of them is in the barcode area. For a label with no barcode, pass an area of width 0.
pub fn Job.new(take label: Bitmap, barcode: Area, head: Head, allowed_missing: Size = 0) -> Job
    fails BarcodeOffLabel {
  claim fails
    == (barcode.left + barcode.width > (old label).width
      or barcode.top + barcode.height > (old label).height)
  claim if succeeds {
    identical(result.unprinted(), old label)
      and result.total() == (old label).dots_in((old label).bounds())
      and result.printed() == 0
      and result.given_up() == 0
      and result.barcode() == barcode
      and result.head == head
      and result.allowed_missing == allowed_missing
      and result.last_pose is none
      and result.kept == nothing_kept
  }

  claim never panics
  claim terminates

  if not label.covers(barcode) { fail BarcodeOffLabel {} }
  swing = Swing.of(head.nozzles, head.pitch)
  Job { head, allowed_missing, progress: Progress.new(label, barcode, head), swing }
}

// Returns the nozzles to fire now, whose dots count as printed from here on.
//
// Speed is measured from one call to the next, so call this at a steady rate. If the sensors have
// nothing new, pass none, since an old reading would look like a head at rest. Firing takes two
// readings in a row, so don't call it faster than they report. `timed_tick` has no such limits.
pub fn Job.tick(edit self, reading: Reading?) -> Firing {
  claim @last_pose
    == if reading is some(now) and now.uncertainty <= @head.max_uncertainty {
      some(now.pose)
    } else {
      none
    }

  claim result.hold == first_plain_hold(@head, old @last_pose, reading)
  claim if result.hold is not none {
    result.mask == Mask {} and identical(@progress, old @progress)
  }

  // With no hold, each dot under the row that needs ink gets one drop, and no other gets any.
  claim if result.hold is none {
    reading is some(now)
      and prints_row(
        result.mask,
        row_at(@head, now.pose),
        @head.nozzles,
        (old self).unprinted(),
        @unprinted(),
      )
  }

  claim @kept.older is none and @kept.newest is none
  claim @kept.now == old @kept.now and @kept.resume_time == old @kept.resume_time
  claim @printed() == (old self).printed() + result.mask.count()
  claim @given_up() == (old self).given_up()
  claim @total() == (old self).total() and @barcode() == (old self).barcode()
  claim @head == old @head and @allowed_missing == old @allowed_missing
  claim never panics
  claim terminates
  claim never allocates

  @kept = @kept.without_samples()
  previous = replace(edit @last_pose, trusted_pose(@head, reading))
  match plain_aim(@head, @swing, previous, reading) {
    :fire_at(pose) => Firing { mask: @progress.print_row(@head, @swing, pose) }
    :hold(reason) => Firing { hold: reason }
  }
}

// Like `tick`, but fires between the sensor's samples, at where the newest two say that the head
// will be when the drops land. Call it as often as the nozzles can fire, at any spacing.
//
// `latest` may be a sample that was handed in before, or none. Firing goes on until the newest is
// too old, so to stop it at once, hand in a sample that is uncertain. That's only ignored if it's
// earlier than the newest.
//
// A tick that is earlier than the last timed one starts a wait of `max_age`, in which every timed
// tick ignores its sample and holds.
pub fn Job.timed_tick(edit self, now: Time, latest: Sample?, timing: Timing) -> Firing {
  claim @kept == keep(old @kept, @head, timing, now, latest) and @last_pose is none
  claim result.hold == first_timed_hold(@head, timing, @kept)
  claim if result.hold is not none {
    result.mask == Mask {} and identical(@progress, old @progress)
  }

  // With no hold, it fires as a plain tick would at the estimate.
  claim if result.hold is none {
    timed_aim(@head, timing, @kept) is :fire_at(pose)
      and is_estimate(pose, timing, @kept)
      and prints_row(
        result.mask,
        row_at(@head, pose),
        @head.nozzles,
        (old self).unprinted(),
        @unprinted(),
      )
  }

  claim @printed() == (old self).printed() + result.mask.count()
  claim @given_up() == (old self).given_up()
  claim @total() == (old self).total() and @barcode() == (old self).barcode()
  claim @head == old @head and @allowed_missing == old @allowed_missing
  claim never panics
  claim terminates
  claim never allocates

  @last_pose = none
  @kept = keep(@kept, @head, timing, now, latest)
  match timed_aim(@head, timing, @kept) {
    :fire_at(pose) => Firing { mask: @progress.print_row(@head, @swing, pose) }
    :hold(reason) => Firing { hold: reason }
  }
}

// Why an area can't be given up. A label is no use without its whole barcode, so `in_barcode` is
// for an area with a barcode dot that still needs ink.
pub type CannotGiveUp = off_label | in_barcode

CannotGiveUp is Shown {
  fn text(self) -> Text {
    match self {
      :off_label => "the area runs off the label"
      :in_barcode => "the area has barcode dots that still need ink"
    }
  }
}

// Gives up for good on the dots in an area that still need ink, as where the carton is torn, and
// returns how many there were. They never fire, and the label can be complete without them.
pub fn Job.give_up(edit self, area: Area) -> Int fails CannotGiveUp {
  spec before = (old self).unprinted()
  spec has_barcode_dot = any y in area.top..area.bottom() {
    any x in area.left..area.right() {
      before.is_set(x, y) and (old self).barcode().contains(Dot { x, y })
    }
  }

  claim if area.left + area.width > before.width or area.top + area.height > before.height {
    fails CannotGiveUp.off_label
  } else if has_barcode_dot {
    fails CannotGiveUp.in_barcode
  } else {
    succeeds
  }

  claim if fails { identical(self, old self) }
  claim if succeeds {
    is_without_area(@unprinted(), before, area)
      and result == before.dots_in(area)
      and @given_up() == (old self).given_up() + result
  }

  claim @printed() == (old self).printed() and @remaining() == (old self).remaining()
  claim @total() == (old self).total() and @barcode() == (old self).barcode()
  claim @head == old @head and @allowed_missing == old @allowed_missing
  claim @last_pose == old @last_pose and @kept == old @kept
  claim never panics
  claim terminates

  if not @unprinted().covers(area) { fail :off_label }
  if @progress.needs_barcode_dots_in(area) { fail :in_barcode }
  @progress.give_up(area)
}

// Whether the worker can stop. If they carry on, any dots that need ink still print.
pub fn Job.is_complete(self) -> Bool {
  claim result == (@barcode_remaining() == 0 and @remaining() - @given_up() <= @allowed_missing)
  claim result
    == (@remaining() - @given_up() <= @allowed_missing
      and every y in @barcode().top..@barcode().bottom() {
        every x in @barcode().left..@barcode().right() { not @unprinted().is_set(x, y) }
      })

  proof zero_means_blank(@unprinted(), @barcode())

  // Progress's claims show that this never wraps.
  @progress.barcode_remaining == 0 and @progress.remaining -% @progress.given_up <= @allowed_missing
}

// Points from the middle of the head to the nearest dot that needs ink. The barcode's dots come
// before all others. Returns none once the label is complete.
//
// This may search the whole label, so call it when the display is drawn, and not in every tick.
pub fn Job.hint(self, pose: Pose) -> Hint? {
  claim (result is none) == @is_complete()
  claim if result is some(hint) {
    @unprinted().has(hint.target)
      and hint.is_barcode == @barcode().contains(hint.target)
      and hint.is_barcode == (@barcode_remaining() > 0)
  }

  // The target is the nearest, and the offsets lead to it from the dot under the head's middle.
  spec under_head = Dot { x: pose.x.floor_div(one_dot), y: pose.y.floor_div(one_dot) }
  claim if result is some(hint) {
    searched = if hint.is_barcode { @barcode() } else { @unprinted().bounds() }
    guide.is_nearest(hint.target, @unprinted(), searched, under_head)
      and under_head.x + hint.right == hint.target.x
      and under_head.y + hint.down == hint.target.y
  }

  claim never panics
  claim terminates

  if @is_complete() { return none }
  from = dot_at(pose.x, pose.y)
  is_barcode = @barcode_remaining() > 0
  area = if is_barcode { @barcode() } else { @unprinted().bounds() }
  proof zero_means_blank(@unprinted(), @barcode())
  target = try guide.nearest_dot(@progress.unprinted, area, from)
  Hint { target, right: target.x - from.x, down: target.y - from.y, is_barcode }
}

// Cuts the label into squares of `side` dots, and lists those that still need ink, for a map.
// Those that lack the most barcode dots come first, and then those that lack the most dots.
pub fn Job.missed_patches(self, side: Side = 32) -> List<Patch> {
  claim patches.are_patches(result, @unprinted(), @barcode(), side)
  claim never panics
  claim terminates

  patches.list(@progress.unprinted, @barcode(), side)
}

// The number of dots in the label that take ink.
pub fn Job.total(self) -> Int { @progress.total }

pub fn Job.printed(self) -> Int {
  claim result >= 0 and result + @remaining() == @total()

  @progress.printed
}

// The dots that haven't been printed, whether they still need ink or were given up.
pub fn Job.remaining(self) -> Int {
  claim result == @unprinted().dots_in(@unprinted().bounds()) + @given_up()

  @progress.remaining
}

// How many of the remaining dots were given up.
pub fn Job.given_up(self) -> Int {
  claim 0 <= result <= @remaining()

  @progress.given_up
}

pub fn Job.barcode_remaining(self) -> Int {
  claim result == @unprinted().dots_in(@barcode())

  @progress.barcode_remaining
}

pub fn Job.barcode(self) -> Area { @progress.barcode }

// The dots that still need ink. Those that were given up aren't among them.
pub fn Job.unprinted(self) -> read Bitmap { @progress.unprinted.bitmap }
