import random
import ./bitmap { Bitmap, Dot }
import ./geometry { Pitch, Pose, full_turn, max_pitch }
import ./samples { MediumSide, blotchy }

fn blocks_over_dots(label: Bitmap, row: Row, nozzles: NozzleCount) -> u32 {
  var blocks: u32 = 0
  for nozzle in 0..nozzles {
    blocks |= u32(label.has(row.dot_under(nozzle))) << (nozzle / 32)
  }

  blocks
}

test "no block that is over a dot is left out" (
  width: MediumSide,
  height: MediumSide,
  nozzles: NozzleCount,
  pitch: Pitch,
  seed: u64,
) {
  var rng = random.new(seed), lookout = Lookout.new(nozzles)
  tiled = Tiled.of(blotchy(width, height, seed))
  var pose = Pose { x: width * one_dot / 2, y: height * one_dot / 2, angle: rng.below(full_turn) }
  for _ in 0..40 {
    pose.x += rng.between(-6 * one_dot, 6 * one_dot)
    pose.y += rng.between(-6 * one_dot, 6 * one_dot)
    pose.angle = (pose.angle + rng.between(-100, 100)).floor_mod(full_turn)
    row = Row.at(pose, nozzles, pitch)
    blocks = lookout.blocks_near_ink(tiled, row, nozzles)
    expect blocks_over_dots(tiled.bitmap, row, nozzles) & ~blocks == 0
  }
}

test "a lone dot is seen from any side, wherever the last look was taken" {
  var label = Bitmap.blank(100, 100)
  dot = each(Dot { x: 32, y: 32 }, Dot { x: 63, y: 63 }, Dot { x: 0, y: 0 }, Dot { x: 99, y: 99 })
  label.add(dot)
  tiled = Tiled.of(label)
  (across, down) = each((1, 0), (-1, 0), (0, 1), (0, -1))
  for step in [-max_pitch, -group_span / 15 - 1, -group_span / 15, one_dot, group_span / 31] {
    for nozzle in [0, 15, 16, 31] {
      for inside in [0, one_dot - 1] {
        (step_x, step_y) = (step * across, step * down)
        x = dot.x * one_dot + inside - nozzle * step_x
        y = dot.y * one_dot + inside - nozzle * step_y
        for away in [0, margin - 1, margin, margin + 1, margin + max_lead, 2 * margin] {
          for (away_x, away_y) in [(away, 0), (-away, 0), (0, away), (0, -away)] {
            var lookout = Lookout.new(32)
            before = Row { x: x + away_x, y: y + away_y, step_x, step_y }
            lookout.look(tiled, before, 32)
            expect lookout.blocks_near_ink(tiled, Row { x, y, step_x, step_y }, 32) == 1
          }
        }
      }
    }
  }
}

test "blocks that are far from any ink are left out" {
  var label = Bitmap.blank(320, 320), lookout = Lookout.new(320)
  label.add(Dot { x: 144, y: 144 })
  tiled = Tiled.of(label)
  across_the_dot = Row { x: 0, y: 144 * one_dot, step_x: one_dot, step_y: 0 }
  expect lookout.blocks_near_ink(tiled, across_the_dot, 320) == 0b11_1000
  expect lookout.blocks_near_ink(tiled, Row { ..across_the_dot, y: 200 * one_dot }, 320) == 0
}
