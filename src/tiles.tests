import ./bitmap { Dot }
import ./labels { MediumSide, SmallSide, blotchy, dots_of, is_inside, random_area, speckled }

test "a tile's count is of the dots inside it" (width: MediumSide, height: SmallSide, seed: u64) {
  tiled = Tiled.of(speckled(width, height, 2, seed))
  for row in 0..tiled.rows() {
    for column in 0..tiled.columns() {
      expect tiled.count(column, row) == tiled.bitmap.count_in(tiled.area_of(column, row))
    }
  }
}

test "an area's count is of the dots inside it" (width: MediumSide, height: MediumSide, seed: u64) {
  label = blotchy(width, height, seed)
  area = random_area(label, seed)
  expect Tiled.of(label).count_in(area) == dots_of(label).count(dot => is_inside(dot, area))
}

test "the tiles of a row are searched from either end" {
  var label = Bitmap.blank(70 * tile_side, 33)
  for column in [1, 34, 68] { label.add(Dot { x: column * tile_side, y: 32 }) }
  tiled = Tiled.of(label)
  expect tiled.first_inked(0, 0, 70) is none and tiled.last_inked(0, 0, 70) is none
  expect tiled.first_inked(1, 2, 70) == 34 and tiled.first_inked(1, 2, 34) is none
  expect tiled.last_inked(1, 0, 68) == 34 and tiled.last_inked(1, 35, 68) is none
}

test "clearing an area keeps the tiles' counts right" (
  width: MediumSide,
  height: MediumSide,
  seed: u64,
) {
  var label = blotchy(width, height, seed)
  area = random_area(label, seed)
  var tiled = Tiled.of(label)
  tiled.clear_area(area)
  label.clear_area(area)
  expect tiled == Tiled.of(label)
}
