// Makes the demo's label, and draws it in the terminal.
import wanderprint { Area, Bitmap, Dot }

pub const barcode_area = Area { left: 1, top: 14, width: 74, height: 16 }

const heading: List<Text> = [
  "...##........##......######.#....#.######..#####...#....#.#####.",
  "..####......####.......##...#....#...##...#........#....#.#....#",
  ".######....######......##...#....#...##...#........#....#.#....#",
  "...##........##........##...######...##....####....#....#.#####.",
  "...##........##........##...#....#...##........#...#....#.#.....",
  "...##........##........##...#....#...##........#...#....#.#.....",
  ".......................##...#....#.######.#####.....####..#.....",
  "##################..............................................",
]

// The widths of a digit's five bars in Interleaved 2 of 5, the barcode that cartons carry.
const digit_widths: [[Int; 5]; 10] = [
  [1, 1, 3, 3, 1],
  [3, 1, 1, 1, 3],
  [1, 3, 1, 1, 3],
  [3, 3, 1, 1, 1],
  [1, 1, 3, 1, 3],
  [3, 1, 3, 1, 1],
  [1, 3, 3, 1, 1],
  [1, 1, 1, 3, 3],
  [3, 1, 1, 3, 1],
  [1, 3, 1, 3, 1],
]

pub fn shipping_label() -> Bitmap {
  var label = Bitmap.blank(76, 32)
  for y, row in heading {
    for x, mark in row.bytes {
      if mark == '#' { label.add(Dot { x: 6 + x, y: 2 + y }) }
    }
  }

  // Bars and gaps take turns. Of each pair of digits, one is in the bars and one in the gaps.
  var widths: List<Int> = [1, 1, 1, 1]
  for (in_bars, in_gaps) in [(4, 0), (7, 1), (9, 3)] {
    for i in 0..5 {
      widths.extend([digit_widths[in_bars][i], digit_widths[in_gaps][i]])
    }
  }

  widths.extend([3, 1, 1])
  var left = 6
  for i, width in widths {
    if i % 2 == 0 { fill(edit label, Area { ..barcode_area, left, width }) }
    left += width
  }

  label
}

fn fill(edit label: Bitmap, area: Area) {
  for y in area.top..area.bottom() {
    for x in area.left..area.right() { label.add(Dot { x, y }) }
  }
}

// Draws two rows of dots on each line. Ink is solid, and a place with a missed dot is shaded.
pub fn draw(label: Bitmap, unprinted: Bitmap) -> Text {
  var lines = List<Text>()
  for y in 0..label.height by 2 {
    var line = ""
    for x in 0..label.width {
      (upper, lower) = (Dot { x, y }, Dot { x, y: y + 1 })
      is_missed = unprinted.has(upper) or unprinted.has(lower)
      line.add(if is_missed { "░" } else { block(label.has(upper), label.has(lower)) })
    }

    lines.push(line.trim_end())
  }

  lines.join("\n")
}

table block(upper: Bool, lower: Bool) -> Str {
  true  | true  => "█"
  true  | false => "▀"
  false | true  => "▄"
  false | false => " "
}
