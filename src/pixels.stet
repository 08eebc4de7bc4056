// Moves a syllable's level strokes a little, so that they stay apart on a terminal of 80 by 24.
// Lengths are in the stone's cells.
import ./block { Stroke }

// The side of a pixel on that terminal.
const pixel = 2.0

pub fn fit(edit strokes: List<Stroke>) {
  for index in 1..strokes.size {
    if is_short_bar(strokes[index - 1]) and is_short_bar(strokes[index]) {
      keep_apart(edit strokes[index - 1], edit strokes[index])
    }
  }
}

// A bar that meets an upright vowel's stem. ㅑ, ㅒ, ㅕ and ㅖ have two, one after the other.
fn is_short_bar(stroke: Stroke) -> Bool { stroke.letter is :upright(_) and not stroke.is_sweep }

// Leaves about two pixels of stone between the bars, however short a final consonant makes the
// stem.
fn keep_apart(edit upper: Stroke, edit lower: Stroke) {
  (top, bottom) = (upper.path[0].y, lower.path[0].y)
  distance = pixel * (max(bottom - top, 2.0 * upper.radius + 2.0 * pixel) / pixel).round()
  y = middle_of_row((top + bottom - distance) / 2.0)
  for edit point in upper.path { point.y = y }
  for edit point in lower.path { point.y = y + distance }
}

// Along the middle of a row of pixels, a stroke is darkest, and leaves the next rows lightest.
fn middle_of_row(y: F64) -> F64 { pixel * ((y / pixel).floor() + 0.5) }
