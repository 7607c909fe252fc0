import ./bitmap { max_side }
import ./labels { SmallSide, dots_of, is_inside, random_area, speckled }

test "every dot is in one patch" (width: SmallSide, height: SmallSide, side: SmallSide, seed: u64) {
  label = speckled(width, height, 30, seed)
  barcode = random_area(label, seed)
  dots = dots_of(label)
  found = list(Tiled.of(label), barcode, each(side, tile_side))
  expect dots.all(dot => found.count(patch => is_inside(dot, patch.area)) == 1)
  for patch in found {
    inside = dots.filter(dot => is_inside(dot, patch.area))
    expect patch.dots == inside.size and patch.dots > 0
    expect patch.barcode_dots == inside.count(dot => is_inside(dot, barcode))
  }
}

test "on the largest label, a patch of any side fits in a key" {
  for side in 1..=max_side {
    grid = Grid.new(max_side, max_side, side)
    last = (max_side - 1) / side
    for (dots, barcode_dots) in [(1, 0), (side * side, side * side)] {
      patch = grid.patch_of(grid.key_of(last, last, dots, barcode_dots))
      expect patch == Patch { area: grid.area_of(last, last), dots, barcode_dots }
    }
  }
}

test "patches come from every part of a row that is over 32 tiles long" {
  label = speckled(2100, 3, 400, 1)
  found = list(Tiled.of(label), label.bounds(), tile_side)
  expect dots_of(label).all(dot => found.count(patch => is_inside(dot, patch.area)) == 1)
  expect found.sum(patch => patch.barcode_dots) == dots_of(label).size
}
