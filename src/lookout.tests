import random
import ./bitmap { Bitmap, Dot }
import ./geometry { Pitch, full_turn, max_pitch }
import ./labels { MediumSide, blotchy }

fn head_of(nozzles: NozzleCount, pitch: Pitch = one_dot) -> Head {
  Head { nozzles, pitch, max_travel: 0, max_uncertainty: 0 }
}

fn Lookout.blocks_at(edit self, head: Head, tiled: Tiled, pose: Pose) -> u32 {
  @blocks_near_ink(head, Swing.of(head.nozzles, head.pitch), tiled, pose)
}

fn blocks_over_dots(label: Bitmap, row: Row, nozzles: NozzleCount) -> u32 {
  var blocks: u32 = 0
  for nozzle in 0..nozzles {
    blocks |= u32(label.has(row.dot_under(nozzle))) << (nozzle / 32)
  }

  blocks
}

test "no block that is over a dot is left out" (
  width: MediumSide,
  height: MediumSide,
  nozzles: NozzleCount,
  pitch: Pitch,
  seed: u64,
) {
  head = head_of(nozzles, pitch)
  var rng = random.new(seed), lookout = Lookout.new(head)
  tiled = Tiled.of(blotchy(width, height, seed))
  var pose = Pose { x: width * one_dot / 2, y: height * one_dot / 2, angle: rng.below(full_turn) }
  for _ in 0..40 {
    pose.x += rng.between(-6 * one_dot, 6 * one_dot)
    pose.y += rng.between(-6 * one_dot, 6 * one_dot)
    pose.angle = (pose.angle + rng.between(-100, 100)).floor_mod(full_turn)
    blocks = lookout.blocks_at(head, tiled, pose)
    expect blocks_over_dots(tiled.bitmap, Row.at(pose, nozzles, pitch), nozzles) & ~blocks == 0
  }
}

test "a lone dot is seen from any side, wherever the last look was taken" {
  set_time_limit(120s)
  var label = Bitmap.blank(100, 100)
  dot = each(Dot { x: 32, y: 32 }, Dot { x: 63, y: 63 }, Dot { x: 0, y: 0 }, Dot { x: 99, y: 99 })
  label.add(dot)
  tiled = Tiled.of(label)
  angle = each(0..4) * full_turn / 4
  for pitch in [max_pitch, group_span / 15 + 1, group_span / 15, one_dot, group_span / 31] {
    head = head_of(32, pitch)
    about_origin = Row.at(Pose { x: 0, y: 0, angle }, 32, pitch)
    for nozzle in [0, 15, 16, 31] {
      for inside in [0, one_dot - 1] {
        x = dot.x * one_dot + inside - about_origin.x_of(nozzle)
        y = dot.y * one_dot + inside - about_origin.y_of(nozzle)
        for away in [0, margin - 40, margin, margin + 1, margin + max_offset - 40, 2 * margin] {
          for (away_x, away_y) in [(away, 0), (-away, 0), (0, away), (0, -away)] {
            var lookout = Lookout.new(head)
            lookout.look(head, tiled, Pose { x: x + away_x, y: y + away_y, angle })
            expect lookout.blocks_at(head, tiled, Pose { x, y, angle }) == 1
          }
        }
      }
    }
  }
}

test "a head that only turns still sees the dot that its end comes to" {
  head = head_of(320)
  var label = Bitmap.blank(320, 320), lookout = Lookout.new(head)
  label.add(Dot { x: 319, y: 160 })
  tiled = Tiled.of(label)
  for angle in full_turn * 7 / 8..=full_turn by 16 {
    pose = Pose { x: 160 * one_dot, y: 160 * one_dot, angle: angle % full_turn }
    blocks = lookout.blocks_at(head, tiled, pose)
    expect blocks_over_dots(label, Row.at(pose, 320, one_dot), 320) & ~blocks == 0
  }
}

test "blocks that are far from any ink are left out" {
  head = head_of(320)
  var label = Bitmap.blank(320, 320), lookout = Lookout.new(head)
  label.add(Dot { x: 144, y: 144 })
  tiled = Tiled.of(label)
  across_the_dot = Pose { x: 160 * one_dot, y: 144 * one_dot, angle: 0 }
  expect lookout.blocks_at(head, tiled, across_the_dot) == 0b11_1000
  expect lookout.blocks_at(head, tiled, Pose { ..across_the_dot, y: 200 * one_dot }) == 0
}
