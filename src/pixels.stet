// Moves some strokes a little, so that they stay distinct on a terminal of 80 by 24. Lengths are in
// the stone's cells.
import ./block { Stroke }
import ./geometry { Rect }
import ./hangul { Letter, Syllable }

// The side of a pixel on that terminal.
pub const pixel = 2.0

// A syllable is smaller than this only on a page where five share a line with two or more spaces,
// or with a mark.
const small_side = 27.0

// It's smaller than this only where five share a line with three or more spaces and a mark.
const tiny_side = 23.0

// Strokes that are two pixels apart fill the one between them if they're any wider than this.
const fine_radius = 0.5 * pixel

// `strokes` are those that write the syllable in this square.
pub fn fit(edit strokes: List<Stroke>, syllable: Syllable, square: Rect) {
  // No stroke is added, dropped or given to another letter.
  claim strokes.map(stroke => stroke.letter) == (old strokes).map(stroke => stroke.letter)

  for index in 1..strokes.size {
    if is_short_bar(strokes[index - 1]) and is_short_bar(strokes[index]) {
      keep_apart(edit strokes[index - 1], edit strokes[index])
    }
  }

  side = square.width()
  if side < small_side {
    settle_on_rows(edit strokes)
    for edit stroke in strokes { settle_post(edit stroke) }
  } else if syllable.medial is :weo | :we and syllable.final is :l {
    first = strokes.size - 3
    open_rieul(edit strokes[first..], square)
  }

  if side < tiny_side { settle_stems(edit strokes) }
  if syllable.medial.upright == :e { part_uprights(edit strokes, :upright(:e)) }
  if syllable.initial is :p and syllable.medial.upright is not none {
    open_pieup(edit strokes[..4])
  }
}

// Puts a mark's dot where four pixels meet, and has it fill them. With fewer it looks like a speck,
// and with a part of a third row, like a comma.
pub fn fit_dot(edit dot: Stroke) {
  dot.radius = max(dot.radius, 0.85 * pixel)
  top = dot.path[0].y
  for edit point in dot.path {
    point.x = edge_of_pixel(point.x)
    point.y += edge_of_pixel(top) - top
  }
}

// A bar that meets an upright vowel's stem. ㅑ, ㅒ, ㅕ and ㅖ have two, one after the other.
fn is_short_bar(stroke: Stroke) -> Bool { stroke.letter is :upright(_) and stroke.kind is :bar }

// Leaves about two pixels of stone between the bars, however short the stem is.
fn keep_apart(edit upper: Stroke, edit lower: Stroke) {
  (top, bottom) = (upper.path[0].y, lower.path[0].y)
  distance = pixel * (max(bottom - top, 2.0 * upper.radius + 2.0 * pixel) / pixel).round()
  y = middle_of_pixel((top + bottom - distance) / 2.0)
  for edit point in upper.path { point.y = y }
  for edit point in lower.path { point.y = y + distance }
}

// A level stretch of a stroke.
data Bar { y: F64, left: F64, right: F64 }

// Bars that are only two pixels apart blur together unless each has a row to itself. If there
// aren't enough rows for that, they stay where they are, so that a larger terminal can show them.
fn settle_on_rows(edit strokes: List<Stroke>) {
  bars = strokes.flat_map(stroke => bars_in(stroke))
  if bars.any(upper => bars.any(lower => would_join(upper, lower))) { return }
  for edit stroke in strokes {
    for edit point in stroke.path {
      if bars.any(bar => bar.y == point.y) { point.y = middle_of_pixel(point.y) }
    }
  }
}

fn bars_in(stroke: Stroke) -> List<Bar> {
  var bars = List<Bar>()
  for index in 1..stroke.path.size {
    (from, to) = (stroke.path[index - 1], stroke.path[index])
    if from.y == to.y { bars.push(Bar { y: from.y, left: from.x, right: to.x }) }
  }

  bars
}

fn would_join(upper: Bar, lower: Bar) -> Bool {
  is_above =
    upper.y < lower.y and upper.left < lower.right + pixel and lower.left < upper.right + pixel
  is_above and middle_of_pixel(lower.y) - middle_of_pixel(upper.y) <= pixel
}

// The post of a flat vowel is so short that it's lost if it falls between two columns of pixels.
fn settle_post(edit stroke: Stroke) {
  if stroke.letter is :flat(_) and stroke.kind is :post {
    for edit point in stroke.path { point.x = middle_of_pixel(point.x) }
  }
}

// A wet stem that falls between two columns of pixels can fill the gap between its short bars.
fn settle_stems(edit strokes: List<Stroke>) {
  stems = strokes.filter(stroke => stroke.kind is :stem)
  for edit stroke in strokes {
    if stroke.letter is not :upright(_) { continue }
    for edit point in stroke.path {
      if stems.any(stem => stem.path[0].x == point.x) { point.x = middle_of_pixel(point.x) }
    }
  }
}

// Two uprights of a letter that are less than three pixels apart run together, unless each has a
// column to itself. A bar that ends on one moves with it.
fn part_uprights(edit strokes: [Stroke], letter: Letter) {
  uprights = strokes.filter(stroke => stroke.letter == letter and is_upright(stroke))
  (left, right) = (uprights[0].path[0].x, uprights[1].path[0].x)
  if right - left >= 3.0 * pixel { return }
  for edit stroke in strokes {
    if stroke.letter != letter { continue }
    if is_upright(stroke) { stroke.radius = min(stroke.radius, fine_radius) }
    for edit point in stroke.path {
      if point.x == left or point.x == right { point.x = middle_of_pixel(point.x) }
    }
  }
}

fn is_upright(stroke: Stroke) -> Bool { stroke.path[0].x == stroke.path[1].x }

// The uprights of a squat ㅍ show only if its bars leave a whole row of pixels between them.
fn open_pieup(edit strokes: [Stroke]) {
  part_uprights(edit strokes, :consonant(:pieup))
  (top, bottom) = (strokes[0].path[0].y, strokes[3].path[0].y)
  if bottom - top >= 4.0 * pixel { return }
  lower = middle_of_pixel(bottom)
  upper = min(middle_of_pixel(top), lower - 2.0 * pixel)
  for edit stroke in strokes {
    stroke.radius = min(stroke.radius, fine_radius)
    for edit point in stroke.path {
      point.y = if point.y == top { upper } else { lower }
    }
  }
}

// Under ㅝ or ㅞ, the bars of ㄹ are so close that each needs a row of pixels to itself. It moves
// down for that, and up only if the square ends too soon. One that's tall enough stays as it is,
// and so does one that would have to grow into the vowel.
fn open_rieul(edit strokes: [Stroke], square: Rect) {
  (top, middle) = (strokes[0].path[0].y, strokes[1].path[0].y)
  if not (1.6 * pixel <= middle - top < 3.0 * pixel) { return }
  apart = edge_of_pixel(middle - top)
  last_row = middle_of_pixel(min(top + 2.0 * apart + pixel / 2.0, square.bottom - pixel / 2.0))
  for edit stroke in strokes {
    if apart == 2.0 * pixel { stroke.radius = min(stroke.radius, fine_radius) }
    for edit point in stroke.path {
      bars_below = if point.y == top { 2.0 } else if point.y == middle { 1.0 } else { 0.0 }
      point.y = last_row - bars_below * apart
    }
  }
}

// A stroke through the middles of pixels is darkest, and leaves their neighbors lightest.
fn middle_of_pixel(at: F64) -> F64 { pixel * ((at / pixel).floor() + 0.5) }

fn edge_of_pixel(at: F64) -> F64 { pixel * (at / pixel).round() }
