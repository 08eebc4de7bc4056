// Tries every syllable and mark in every place that any page has, for what the proofs leave to the
// shapes: one dip is enough for a stroke, none is broken or cut off, and no page is too long.
//
// It's too much work for a test, which is built without optimizing, so two scripts share it.
import cores
import error
import /src/block { Stroke }
import /src/breaking { Line, Passage }
import /src/end_mark { EndMark }
import /src/geometry { Point, Rect }
import /src/hangul { Final, Initial, Medial, Syllable }
import /src/layout { Half, Layout }
import /src/pacing { rush }
import /src/phrase { Page }
import /src/stone { Patch }
import /src/trail { Dab, Length }
import /src/weather { Weather }
import /src/writing { Writing }

// A square, with the smallest brush and the tightest edges of all the pages that have it.
data Spot { rect: Rect, patch: Patch, capacity: Int }

// Every way to put spaces among up to five syllables.
fn all_lines() -> List<Line> {
  var lines = List<Line>()
  for count in 1..=5 {
    for spaces in 0..1 << (count - 1) {
      text = List.filled_by(count, index => "가" + " ".repeat((spaces >> index) & 1)).join("")
      lines.push(phrase.read_words(text))  // allow(slow-guard): there are only 31 lines
    }
  }

  lines
}

// A layout depends only on the number of syllables in each word, and on whether there's a mark.
fn all_layouts(mark: EndMark?) -> List<Layout> {
  lines = all_lines()
  passages = lines.map(only => Passage { lines: [only] })
    + lines.flat_map(first => lines.map(second => Passage { lines: [first, second] }))
  passages.flat_map(
    passage => Half.all.map(half => layout.arrange(Page { passage: copy passage, mark }, half))
  )
}

fn all_syllables() -> List<Syllable> {
  Initial.all.flat_map(initial => {
    Medial.all.flat_map(medial => Final.all.map(final => Syllable { initial, medial, final }))
  })
}

// Keyed by the text of each one's square.
fn spots_of(layouts: [Layout]) -> Map<Text, Spot> {
  var spots = Map<Text, Spot>()
  for page in layouts {
    (patch, capacity) = (page.patch, Writing.new(page, Weather {}).brush.capacity)
    for square in page.squares {
      edit spot = spots.get_or_insert("{square.rect}", Spot { rect: square.rect, patch, capacity })
      spot.capacity = min(spot.capacity, capacity)
      spot.patch = Patch {
        left: max(spot.patch.left, patch.left),
        top: max(spot.patch.top, patch.top),
        right: min(spot.patch.right, patch.right),
        bottom: min(spot.patch.bottom, patch.bottom),
      }
    }
  }

  spots
}

// Whether a cell with a full share of water lies beside every point of the path.
fn is_unbroken(path: [Point], dabs: [Dab]) -> Bool {
  middle =
    Set.of(dabs.filter(dab => dab.share >= trail.full_share).map(dab => (Int(dab.x), Int(dab.y))))
  every index in 1..path.size {
    parts = path[index - 1].distance_to(path[index]).to_int_clamped() + 1
    every part in 0..=parts {
      point = path[index - 1].toward(path[index], F64(part) / F64(parts))
      (left, top) = ((point.x - 0.5).to_int_clamped(), (point.y - 0.5).to_int_clamped())
      [(0, 0), (1, 0), (0, 1), (1, 1)].any(
        ((right, down)) => middle.has((left + right, top + down))
      )
    }
  }
}

// A rush is the widest and wettest touch. The stroke is moved by whole cells to where the stone's
// own edges can't hide any of it.
fn fault_in(stroke: Stroke, spot: Spot) -> Str? {
  (across, down) = (10 - spot.rect.left.to_int_clamped(), 10 - spot.rect.top.to_int_clamped())
  path = stroke.path.map(point => Point { x: point.x + F64(across), y: point.y + F64(down) })
  whole_stone = Patch { left: 0, top: 0, right: stone.width - 1, bottom: stone.height - 1 }
  steps =
    trail.of_stroke(Stroke { ..stroke, path }, trail.step_count(stroke), rush.spread(), whole_stone)
  dabs = steps.flat_map(step => step).filter(dab => dab.share > 0)

  Patch { left, top, right, bottom } = spot.patch
  if not dabs.all(dab => left <= dab.x - across <= right and top <= dab.y - down <= bottom) {
    return "is cut off"
  }

  // The twentieth to spare is for rounding, in the stroke's own place and with a lighter touch.
  if dabs.sum(dab => dab.drops(rush.depth())) > spot.capacity * 19 / 20 {
    return "needs nearly all of a dip"
  }

  if is_unbroken(path, dabs) { none } else { "is broken" }
}

// Checks every stroke of every syllable here, and returns the lengths of the slowest syllable's.
fn check_spot(spot: Spot, syllables: [Syllable]) -> List<Length> {
  var slowest = List<Length>(), checked = Set<List<u64>>()
  for syllable in syllables {
    strokes = block.strokes(syllable, spot.rect)
    lengths = strokes.map(stroke => trail.step_count(stroke))
    if pacing.rush_ticks(lengths) > pacing.rush_ticks(slowest) { slowest = lengths }
    for stroke in strokes {
      // Most strokes are shared by many syllables.
      var key: List<u64> = [stroke.radius.bits(), if stroke.kind.tapers { 1 } else { 0 }]
      for point in stroke.path { key.extend([point.x.bits(), point.y.bits()]) }
      if checked.add(key) and fault_in(stroke, spot) is some(fault) {
        fail error.other("{stroke.letter.symbol()} in {syllable.symbol()} {fault}, at {spot}")
      }
    }
  }

  slowest
}

// Checks every stroke of every mark on this page, and returns the lengths of the slowest mark's.
fn check_slot(page: Layout) -> List<Length> {
  rect = page.slot?.rect else return []
  spot = Spot { rect, patch: page.patch, capacity: Writing.new(page, Weather {}).brush.capacity }

  var slowest = List<Length>()
  for mark in EndMark.all {
    strokes = block.mark_strokes(mark, rect)
    lengths = strokes.map(stroke => trail.step_count(stroke))
    if pacing.rush_ticks(lengths) > pacing.rush_ticks(slowest) { slowest = lengths }
    for stroke in strokes {
      if fault_in(stroke, spot) is some(fault) {
        fail error.other("{mark.symbol} {fault}, at {spot}")
      }
    }
  }

  slowest
}

// If `mark` is any mark, all three are tried.
pub fn run(mark: EndMark?) {
  (layouts, syllables) = (all_layouts(mark), all_syllables())
  spots = spots_of(layouts).values()
  slowest = Map.of_pairs(cores.map(spots, spot => ("{spot.rect}", check_spot(spot, syllables))))
  for page in layouts {
    lengths = page.squares.flat_map(square => slowest["{square.rect}"]) + check_slot(page)
    if not pacing.can_finish(lengths, rush.reserve()) {
      fail error.other("{page} is too long to rush")
    }
  }

  Console.print("{syllables.size} syllables in {spots.size} squares of {layouts.size} layouts")
}
