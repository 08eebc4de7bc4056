// Moves some strokes a little, so that they stay distinct on a terminal of 80 by 24. Lengths are in
// the stone's cells.
import ./block { Role, Stroke }
import ./geometry { Rect }
import ./hangul { Syllable }
import ./shapes { Kind }

// The side of a pixel on that terminal.
pub const pixel = 2.0

// How large a syllable is, which decides the fixes that it gets.
type Scale = tiny | small | usual

// A syllable is smaller than this only on a page where five share a line with two or more spaces,
// or with a mark. The brush's `least_brush_side` is the same number, but needn't be.
const least_usual_side = 27.0

// It's smaller than this only where five share a line with three or more spaces and a mark.
const least_small_side = 23.0

fn scale_of(square: Rect) -> Scale {
  side = square.width()
  if side >= least_usual_side { :usual } else if side >= least_small_side { :small } else { :tiny }
}

// Strokes that are two pixels apart fill the one between them if they're any wider than this.
const fine_radius = 0.5 * pixel

// `strokes` are those that write the syllable in this square. The three stages have to keep their
// order, since each measures the strokes where the one before has left them.
pub fn fit(edit strokes: List<Stroke>, syllable: Syllable, square: Rect) {
  // No stroke is added, dropped or given to another letter.
  claim strokes.map(stroke => stroke.letter) == (old strokes).map(stroke => stroke.letter)

  // First, at any scale, two short bars are moved apart.
  part_short_bars(edit in_role(edit strokes, :upright_vowel))

  // Then come the fixes for one scale. Bars go before stems, which move the ends of short bars.
  match scale_of(square) {
    :tiny => {
      settle_bars(edit strokes)
      settle_posts(edit in_role(edit strokes, :flat_vowel))
      settle_stems(edit in_role(edit strokes, :upright_vowel))
    }
    :small => {
      settle_bars(edit strokes)
      settle_posts(edit in_role(edit strokes, :flat_vowel))
    }
    :usual => if block.has_low_bar(syllable) and syllable.final is :l {
      open_rieul(edit in_role(edit strokes, :final), square)
    }
  }

  // Last, at any scale, ㅔ and ㅍ are opened if they're still too tight. Either can go first.
  if syllable.medial.upright == :e { part_pair(edit in_role(edit strokes, :upright_vowel), :stem) }
  if syllable.initial is :p and syllable.medial.upright is not none {
    open_pieup(edit in_role(edit strokes, :initial))
  }
}

// The strokes that have this role, which are written one after another. There may be none.
fn in_role(strokes: [Stroke], role: Role) -> edit [Stroke] {
  first = strokes.find_where(stroke => stroke.role == role) else 0
  strokes[first..first + strokes.count(stroke => stroke.role == role)]
}

// Puts a mark's dot where four pixels meet, and has it fill them. With fewer it looks like a speck,
// and with a part of a third row, like a comma.
pub fn fit_dot(edit dot: Stroke) {
  dot.radius = max(dot.radius, 0.85 * pixel)
  top = dot.path[0].y
  for edit point in dot.path {
    point.x = edge_of_pixel(point.x)
    point.y += edge_of_pixel(top) - top
  }
}

// ㅑ, ㅒ, ㅕ and ㅖ have two short bars, one after the other.
fn part_short_bars(edit vowel: [Stroke]) {
  for index in 1..vowel.size {
    if vowel[index - 1].kind is :bar and vowel[index].kind is :bar {
      keep_apart(edit vowel[index - 1], edit vowel[index])
    }
  }
}

// Leaves about two pixels of stone between the bars, however short the stem is.
fn keep_apart(edit upper: Stroke, edit lower: Stroke) {
  (top, bottom) = (upper.path[0].y, lower.path[0].y)
  distance = pixel * (max(bottom - top, 2.0 * upper.radius + 2.0 * pixel) / pixel).round()
  y = middle_of_pixel((top + bottom - distance) / 2.0)
  for edit point in upper.path { point.y = y }
  for edit point in lower.path { point.y = y + distance }
}

// A bar, or a level stretch of another stroke.
data Bar { y: F64, left: F64, right: F64 }

// Bars that are only two pixels apart blur together unless each has a row to itself. If there
// aren't enough rows for that, they stay where they are, so that a larger terminal can show them.
fn settle_bars(edit strokes: [Stroke]) {
  bars = strokes.flat_map(stroke => bars_in(stroke))
  if bars.any(upper => bars.any(lower => would_join(upper, lower))) { return }
  for edit stroke in strokes {
    for edit point in stroke.path {
      if bars.any(bar => bar.y == point.y) { point.y = middle_of_pixel(point.y) }
    }
  }
}

fn bars_in(stroke: Stroke) -> List<Bar> {
  var bars = List<Bar>()
  for index in 1..stroke.path.size {
    (from, to) = (stroke.path[index - 1], stroke.path[index])
    if from.y == to.y { bars.push(Bar { y: from.y, left: from.x, right: to.x }) }
  }

  bars
}

fn would_join(upper: Bar, lower: Bar) -> Bool {
  is_above =
    upper.y < lower.y and upper.left < lower.right + pixel and lower.left < upper.right + pixel
  is_above and middle_of_pixel(lower.y) - middle_of_pixel(upper.y) <= pixel
}

// The post of a flat vowel is so short that it's lost if it falls between two columns of pixels.
fn settle_posts(edit vowel: [Stroke]) {
  for edit stroke in vowel {
    if stroke.kind is not :post { continue }
    for edit point in stroke.path { point.x = middle_of_pixel(point.x) }
  }
}

// A wet stem that falls between two columns of pixels can fill the gap between its short bars.
fn settle_stems(edit vowel: [Stroke]) { settle_verticals(edit vowel, places_across(vowel, :stem)) }

// Two stems or two posts that are less than three pixels apart run together, unless each has a
// column to itself.
fn part_pair(edit letter: [Stroke], kind: Kind) {
  pair = places_across(letter, kind)
  [left, right] = pair else panic("ㅔ has two stems, and ㅍ two posts")
  if right - left >= 3.0 * pixel { return }
  settle_verticals(edit letter, pair)
  for edit stroke in letter {
    if stroke.kind == kind { stroke.radius = min(stroke.radius, fine_radius) }
  }
}

// The x of each of a letter's stems or posts.
fn places_across(letter: [Stroke], kind: Kind) -> List<F64> {
  letter.filter_map(stroke => if stroke.kind == kind { stroke.path[0].x } else { none })
}

// Puts the vertical strokes at these places on columns of pixels. A bar that ends on one moves too.
fn settle_verticals(edit letter: [Stroke], places: [F64]) {
  for edit stroke in letter {
    for edit point in stroke.path {
      if places.has(point.x) { point.x = middle_of_pixel(point.x) }
    }
  }
}

// The posts of a squat ㅍ show only if its bars leave a whole row of pixels between them.
fn open_pieup(edit pieup: [Stroke]) {
  part_pair(edit pieup, :post)
  [top, bottom] = heights_of_bars(pieup) else panic("ㅍ has two bars")
  if bottom - top >= 4.0 * pixel { return }
  lower = middle_of_pixel(bottom)
  upper = min(middle_of_pixel(top), lower - 2.0 * pixel)
  for edit stroke in pieup {
    stroke.radius = min(stroke.radius, fine_radius)
    for edit point in stroke.path {
      point.y = if point.y == top { upper } else { lower }
    }
  }
}

// Opening a ㄹ puts its bars at least two pixels apart. If they start closer than this, that makes
// it most of a pixel taller, and it would have to grow into the vowel.
const least_rieul_gap = 1.6 * pixel

// Under ㅝ or ㅞ, the bars of ㄹ are so close that each needs a row of pixels to itself, unless
// they're three pixels apart. It moves down for that, and up only if the square ends too soon. At
// the smaller scales, it's left to `settle_bars`.
fn open_rieul(edit rieul: [Stroke], square: Rect) {
  [top, middle, _] = heights_of_bars(rieul) else panic("ㄹ has three bars")
  if not (least_rieul_gap <= middle - top < 3.0 * pixel) { return }
  apart = edge_of_pixel(middle - top)
  last_row = middle_of_pixel(min(top + 2.0 * apart + pixel / 2.0, square.bottom - pixel / 2.0))
  for edit stroke in rieul {
    if apart == 2.0 * pixel { stroke.radius = min(stroke.radius, fine_radius) }
    for edit point in stroke.path {
      bars_below = if point.y == top { 2.0 } else if point.y == middle { 1.0 } else { 0.0 }
      point.y = last_row - bars_below * apart
    }
  }
}

// The y of each of a letter's bars, from the top down.
fn heights_of_bars(letter: [Stroke]) -> List<F64> {
  letter.flat_map(stroke => bars_in(stroke)).map(bar => bar.y)
}

// A stroke through the middles of pixels is darkest, and leaves their neighbors lightest.
fn middle_of_pixel(at: F64) -> F64 { pixel * ((at / pixel).floor() + 0.5) }

fn edge_of_pixel(at: F64) -> F64 { pixel * (at / pixel).round() }
