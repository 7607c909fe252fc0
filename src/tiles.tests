import ./samples {
  MediumSide, SmallSide, blotchy, dots_of, is_inside, random_area, solid, speckled,
}

test "a tile's count is of the dots inside it" (width: MediumSide, height: SmallSide, seed: u64) {
  tiled = Tiled.of(speckled(width, height, 2, seed))
  for row in 0..tiled.rows() {
    for column in 0..tiled.columns() {
      expect tiled.count(column, row) == tiled.bitmap.count_in(tiled.area_of(column, row))
    }
  }
}

test "an area's count is of the dots inside it" (width: MediumSide, height: MediumSide, seed: u64) {
  label = blotchy(width, height, seed)
  area = random_area(label, seed)
  expect Tiled.of(label).count_in(area) == dots_of(label).count(dot => is_inside(dot, area))
}

test "a tile is inked until its last dot is removed" {
  var tiled = Tiled.of(solid(65, 2))
  expect tiled.remove(Dot { x: 64, y: 0 }) and tiled.inked(0, 0, 3) == 0b111
  expect tiled.remove(Dot { x: 64, y: 1 }) and tiled.inked(0, 0, 3) == 0b011
}
