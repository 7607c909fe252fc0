import random
import ./labels { MediumSide, SmallSide, dots_of, drawn, is_inside, random_area, solid, speckled }

test "packed rows have their leftmost dot in the highest bit, and ignore their spare bits" {
  label = Bitmap.from_rows(10, 2, [0b1000_0001, 0b0111_1111, 0b0100_0000, 0b1011_1111])
  expect label == drawn(["#......#.#", ".#......#."])
}

test "rows of the wrong size are refused" {
  expect Bitmap.from_rows(9, 2, [0, 0, 0]) fails WrongSize { expected: 4, found: 3 }
  expect Bitmap.from_rows(8, 2, [0, 0, 0]) fails WrongSize { expected: 2, found: 3 }
  message = "{WrongSize { expected: 4, found: 3 }}"
  expect message == "the label's rows should take 4 bytes, but take 3"
}

fn loads_as_it_does_by_dots(width: Side, height: Side, seed: u64) -> Bool {
  var rng = random.new(seed), expected = Bitmap.blank(width, height)
  row_size = width.ceil_div(8)
  rows = List.filled_by(row_size * height, _ => u8(rng.below(256)))
  for y in 0..height {
    for x in 0..width {
      if (rows[y * row_size + x / 8] >> (7 - x % 8)) & 1 == 1 { expected.add(Dot { x, y }) }
    }
  }

  Bitmap.from_rows(width, height, rows) == expected
}

test "packed rows read as they do a dot at a time" (
  width: MediumSide,
  height: SmallSide,
  seed: u64,
) {
  expect loads_as_it_does_by_dots(width, height, seed)
}

test "long rows read that way too, wherever in a word they start" {
  expect loads_as_it_does_by_dots(each(1199, 1200, 1201, 1216), 33, 1)
}

test "a dot off the edge isn't taken for one in the next row" {
  var label = solid(3, 3)
  (x, y) = each((3, 0), (-1, 1), (0, 3), (0, -1), (Int.max_value(), Int.min_value()))
  expect not label.has(Dot { x, y }) and not label.remove(Dot { x, y })
  expect label == solid(3, 3)
}

test "a dot can be removed only once" {
  var label = solid(3, 2)
  expect label.remove(Dot { x: 2, y: 0 })
  expect not label.remove(Dot { x: 2, y: 0 })
  expect label == drawn(["##.", "###"])
}

test "an area's count is of the dots inside it" (width: SmallSide, height: SmallSide, seed: u64) {
  label = speckled(width, height, 2, seed)
  area = random_area(label, seed)
  expect label.count_in(area) == dots_of(label).count(dot => is_inside(dot, area))
  expect label.count_in(label.bounds()) == dots_of(label).size
}

test "clearing an area leaves just the dots outside it" (
  width: SmallSide,
  height: SmallSide,
  seed: u64,
) {
  var label = speckled(width, height, 2, seed)
  area = random_area(label, seed)
  outside = dots_of(label).filter(dot => not is_inside(dot, area))
  label.clear_area(area)
  expect dots_of(label) == outside
}
