import ./samples { SmallSide, dots_of, is_inside, random_area, speckled }

test "every dot is in one patch" (width: SmallSide, height: SmallSide, side: SmallSide, seed: u64) {
  label = speckled(width, height, 30, seed)
  barcode = random_area(label, seed)
  dots = dots_of(label)
  found = list(Tiled.of(label), barcode, each(side, tile_side))
  expect dots.all(dot => found.count(patch => is_inside(dot, patch.area)) == 1)
  for patch in found {
    inside = dots.filter(dot => is_inside(dot, patch.area))
    expect patch.dots == inside.size and patch.dots > 0
    expect patch.barcode_dots == inside.count(dot => is_inside(dot, barcode))
  }
}
