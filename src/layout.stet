// Sets a page out on the stone, as large as it will go.
import ./block { Stroke }
import ./breaking { space_width, syllable_width, syllables_of, words_in }
import ./end_mark { EndMark }
import ./geometry { Rect }
import ./hangul { Syllable }
import ./phrase { Page }
import ./stone { Patch }

// Which half of the stone a page takes, if it only needs half.
pub type Half = upper | lower

pub fn Half.other(self) -> Half {
  if self is :upper { :lower } else { :upper }
}

pub data Square { syllable: Syllable, rect: Rect }
pub data Slot { mark: EndMark, rect: Rect }

// `slot` is where the page's mark stands, if it has one.
pub data Layout { patch: Patch, squares: List<Square>, slot: Slot? }

// The most cells from one syllable to the next, and the part of that which is left bare on each
// side.
const max_pitch = 72.0
const margin = 0.045

// The fewest cells from one line to the next. Any closer, they'd run together on 80 by 24.
const min_line_pitch = 30.0

// In tenths of a syllable.
const mark_width = 6

spec fn syllables_in(squares: [Square]) -> [Syllable] { squares.map(square => square.syllable) }

pub fn arrange(page: Page, half: Half) -> Layout {
  // Each of the page's syllables gets one square, in order.
  claim syllables_in(result.squares) == syllables_of(words_in(page.passage.lines))

  claim result.slot?.mark == page.mark

  (stone_width, stone_height) = (F64(stone.width), F64(stone.height))
  lines = page.passage.lines
  widths = line_widths(page)
  widest = widths.max() else panic("a page has a line")
  line_count = F64(lines.size)
  pitch = min(max_pitch, min(stone_width / in_syllables(widest), stone_height / line_count))
  line_pitch = max(pitch, min_line_pitch)
  height = line_pitch * line_count
  middle = match half {
    _ if height > stone_height / 2.0 => stone_height / 2.0
    :upper => stone_height / 2.0 - height / 2.0
    :lower => stone_height / 2.0 + height / 2.0
  }

  top = middle - height / 2.0
  var squares = List<Square>()
  for row, line in lines {
    line_top = top + line_pitch * F64(row) + (line_pitch - pitch) / 2.0
    var left = (stone_width - pitch * in_syllables(widths[row])) / 2.0
    for place, word in line {
      invariant syllables_in(squares) == syllables_of(words_in(lines[..row]) + line[..place])

      for index, syllable in word {
        invariant syllables_in(squares)
          == syllables_of(words_in(lines[..row]) + line[..place]) + word[..index]

        squares.push(Square { syllable, rect: square_at(left, line_top, pitch) })
        left += pitch
      }

      left += pitch * in_syllables(space_width)
    }
  }

  left = (stone_width - pitch * in_syllables(widest)) / 2.0
  area = Rect { left, top, right: stone_width - left, bottom: top + height }
  slot = page.mark.map(mark => slot_after(squares[squares.size - 1].rect, mark, pitch))
  Layout { patch: cells_in(area), squares, slot }
}

fn line_widths(page: Page) -> List<Int> {
  var widths = page.passage.lines.map(line => breaking.width(line))
  if page.mark is not none { widths[widths.size - 1] += mark_width }
  widths
}

// It has the same margins as the last syllable's square.
fn slot_after(last: Rect, mark: EndMark, pitch: F64) -> Slot {
  (left, right) = (last.right + 2.0 * pitch * margin, last.right + pitch * in_syllables(mark_width))
  Slot { mark, rect: Rect { ..last, left, right } }
}

fn in_syllables(width: Int) -> F64 { F64(width) / F64(syllable_width) }

fn square_at(left: F64, top: F64, pitch: F64) -> Rect {
  (near, far) = (pitch * margin, pitch * (1.0 - margin))
  Rect { left: left + near, top: top + near, right: left + far, bottom: top + far }
}

// The cells whose centers are in `area`.
fn cells_in(area: Rect) -> Patch {
  Patch {
    left: nearest(area.left),
    top: nearest(area.top),
    right: nearest(area.right) - 1,
    bottom: nearest(area.bottom) - 1,
  }
}

fn nearest(length: F64) -> Int { length.round().to_int() else panic("a layout is finite") }

pub fn Square.strokes(self) -> List<Stroke> { block.strokes(@syllable, @rect) }

pub fn Slot.strokes(self) -> List<Stroke> { block.mark_strokes(@mark, @rect) }

// All of the page's strokes, in the order that they're written.
pub fn Layout.strokes(self) -> List<Stroke> {
  // The syllables' strokes come first, and then those of the mark, once.
  spec of_syllables = @squares.flat_map(square => square.strokes())
  claim match @slot {
    none => identical(result, of_syllables)
    some(slot) => identical(result, of_syllables + slot.strokes())
  }

  var strokes = @squares.flat_map(square => square.strokes())
  if @slot is some(slot) { strokes += slot.strokes() }
  strokes
}
