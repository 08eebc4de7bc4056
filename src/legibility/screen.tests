// Reads the window's picture back as pixels, for the tests in this folder. It works out for itself
// where the stone is, so that a slip in picture.stet can't hide from it.
import colors { ColorSupport }
import extra/tui { Style }
import /src/block { Stroke }
import /src/geometry { Point }
import /src/layout { Half, Square }
import /src/stone
import /src/view { Window }

// A pixel is plainly darker than another, or than bare stone, if it's darker by more than this.
pub const plainly_darker = 0.3

// `pixels` has the darkness of each, row by row, from 0 for bare stone to 1 for black. `squares`
// says where the page's syllables should be.
pub data Screen { pixels: List<List<F64>>, squares: List<Square> }

// The window has to be showing its first page, on this half of the stone.
pub fn screen_of(edit window: Window, palette: ColorSupport, half: Half = :upper) -> Screen {
  frame = window.frame(palette)
  lines = frame.runs()[..frame.rows - 2]
  var rows = List<List<F64>>()
  for line in lines {
    halves = line.flat_map(run => run.text.char_list().map(char => halves_of(char, run.style)))
    rows.push(halves.map(both => both.0))
    rows.push(halves.map(both => both.1))
  }

  for edit row in rows { row.grow_to(frame.columns, 1.0) }
  bare = rows[0][0]
  Screen {
    pixels: rows.map(row => row.map(light => 1.0 - light / bare)),
    squares: layout.arrange(window.pages[0], half).squares,
  }
}

// How much light comes from the upper and the lower half of a character.
fn halves_of(char: Char, style: Style) -> (F64, F64) {
  if style.color is :rgb(_, upper, _) and style.background is :rgb(_, lower, _) {
    return (F64(upper), F64(lower))
  }

  // The last 24 of the 256 colors are even steps of gray.
  if style.color is :numbered(upper) and style.background is :numbered(lower) {
    return (8.0 + 10.0 * F64(upper - 232), 8.0 + 10.0 * F64(lower - 232))
  }

  match char {
    '▀' => (0.0, 1.0)
    '▄' => (1.0, 0.0)
    else => {
      shade = [' ', '░', '▒', '▓', '█'].find(char) else panic("{char} isn't a shade")
      (1.0 - F64(shade) / 4.0, 1.0 - F64(shade) / 4.0)
    }
  }
}

// The column and the row of the pixel that shows a point of the stone.
pub fn Screen.pixel_at(self, point: Point) -> (Int, Int) {
  (width, height) = (F64(@pixels[0].size), F64(@pixels.size))

  // Until the terminal has both 100 columns and 30 rows, a pixel is two cells.
  if 80.0 <= width and 44.0 <= height and (width < 100.0 or height < 56.0) {
    (left, top) = ((@pixels[0].size - 80) / 2, (@pixels.size - 44) / 4 * 2)
    return (left + (point.x / 2.0).to_int_clamped(), top + (point.y / 2.0).to_int_clamped())
  }

  scale = min(width / F64(stone.width), height / F64(stone.height))
  x = width / 2.0 + (point.x - F64(stone.width) / 2.0) * scale
  y = height / 2.0 + (point.y - F64(stone.height) / 2.0) * scale
  (x.to_int_clamped(), y.to_int_clamped())
}

pub fn Screen.column(self, x: Int) -> List<F64> { @pixels.map(row => row[x]) }

pub fn Screen.is_dark(self, x: Int, y: Int) -> Bool {
  y < @pixels.size and @pixels[y][x] > plainly_darker
}

// The syllables that don't pass a check, so that a test which fails names them.
pub fn Screen.syllables_failing(self, check: fn(Screen, Square) -> Bool) -> Text {
  failing = @squares.filter(square => not check(self, square))
  failing.map(square => "{square.syllable.symbol()}").join("")
}

// Whether, along a row or a column of pixels, plainly lighter stone lies between two strokes that
// cross it at `first` and `last`.
pub fn is_parted(line: [F64], first: Int, last: Int) -> Bool {
  any between in first + 1..last {
    dark = line[between] + plainly_darker
    line[first - 1..between].any(one => one > dark)
      and line[between + 1..min(last + 2, line.size)].any(one => one > dark)
  }
}

// Whether two level strokes are parted somewhere along the upper one.
pub fn Screen.are_bars_apart(self, upper: Stroke, lower: Stroke) -> Bool {
  (left, top) = @pixel_at(upper.path[0])
  (right, bottom) = (@pixel_at(upper.path[1]).0, @pixel_at(lower.path[0]).1)
  any x in left..=right { is_parted(@column(x), top, bottom) }
}

// How many pixels in a row pass the test, starting from the first.
pub fn run_length(passes: fn(Int) -> Bool) -> Int {
  var count = 0
  while passes(count) { count += 1 }
  count
}

// How many columns or rows a terminal has beyond some size.
pub type Extra = Int where 0 <= it <= 40
