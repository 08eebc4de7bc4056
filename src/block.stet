// Fits a syllable's letters together into a square block.
//
// Letters are stacked in up to three bands: the initial consonant, a flat vowel and the final
// consonant. An upright vowel stands to the right of the first two. Lengths are percentages of the
// block's side, except where they're counted in levels. A level is the distance between two bars.
import ./end_mark { EndMark }
import ./geometry { Point, Rect }
import ./hangul { Consonant, FlatVowel, Letter, Syllable }
import ./pixels
import ./shapes { Kind, Shape }

// What a letter is to its syllable. The same consonant can be both its initial and its final.
pub type Role = initial | flat_vowel | upright_vowel | final | mark

// A stroke where it goes on the stone. `radius` is half its width.
pub data Stroke { letter: Letter, role: Role, kind: Kind, path: List<Point>, radius: F64 }

data PlacedLetter { letter: Letter, room: Rect }

// Where the bands begin and end. Those that the syllable doesn't have are empty.
data Bands { initial: Band, flat: Band, final: Band, level: F64 }
data Band { top: F64, bottom: F64 }

const usual_radius = 4.8
const dot_radius = 5.8

// The letter that each stroke belongs to, if these letters are written one after another.
spec fn stroke_by_stroke(letters: [Letter]) -> [Letter] {
  letters.flat_map(letter => range_list(0, shapes.stroke_count(letter)).map(_ => letter))
}

// Returns the strokes that write the syllable in `square`, in the order that they're written.
pub fn strokes(syllable: Syllable, square: Rect) -> List<Stroke> {
  // Each letter gets all of its strokes before the next gets any.
  claim result.map(stroke => stroke.letter) == stroke_by_stroke(syllable.letters())

  bands = stack(syllable)
  var written = List<Stroke>()
  for index, placed in fit(syllable, bands) {
    invariant written.map(stroke => stroke.letter) == stroke_by_stroke(syllable.letters()[..index])

    role = role_of(placed.letter, is_in_initial: index < syllable.initial.letters.size)
    is_beside_vowel = role is :initial and syllable.medial.flat is none
    radius = radius_for(placed, bands.level) * square.width() / 100.0
    for shape in shapes.of_letter(placed.letter, is_beside_vowel) {
      room = room_for(shape, placed, syllable, bands)
      path = shape.path.map(point => square.place(room.place(point)))
      written.push(Stroke { letter: placed.letter, role, kind: shape.kind, path, radius })
    }
  }

  pixels.fit(edit written, syllable, square)
  written
}

// Returns the strokes of a phrase's mark. `slot` is as tall as a syllable's square, but narrower.
pub fn mark_strokes(mark: EndMark, slot: Rect) -> List<Stroke> {
  claim result.map(stroke => stroke.letter) == stroke_by_stroke([:mark(mark)])

  room = Rect { left: 24.0, top: 6.0, right: 88.0, bottom: 93.0 }
  shapes.of_letter(:mark(mark), is_beside_vowel: false).map(shape => {
    path = shape.path.map(point => slot.place(room.place(point)))
    radius = (if shape.kind is :dot { dot_radius } else { usual_radius }) * slot.height() / 100.0
    var stroke = Stroke { letter: :mark(mark), role: :mark, kind: shape.kind, path, radius }
    if shape.kind is :dot { pixels.fit_dot(edit stroke) }
    stroke
  })
}

table role_of(letter: Letter, is_in_initial: Bool) -> Role {
  :consonant(_) | true  => :initial
  :consonant(_) | false => :final
  :flat(_)      | _     => :flat_vowel
  :upright(_)   | _     => :upright_vowel
  :mark(_)      | _     => :mark
}

// In ㅝ and ㅞ, the short bar drops below the bar of ㅜ.
pub fn has_low_bar(syllable: Syllable) -> Bool { syllable.medial is :weo | :we }

// A stroke goes in its letter's room, unless it's a low bar.
fn room_for(shape: Shape, placed: PlacedLetter, syllable: Syllable, bands: Bands) -> Rect {
  if has_low_bar(syllable) and placed.letter is :upright(_) and shape.kind is :bar {
    y = bands.flat.top + 0.7 * bands.level
    return Rect { ..placed.room, top: y, bottom: y }
  }

  placed.room
}

// A crowded letter is written more finely, so that its strokes don't run together.
fn radius_for(placed: PlacedLetter, level: F64) -> F64 {
  min(usual_radius, min(0.3 * level, 0.19 * placed.room.width()))
}

fn fit(syllable: Syllable, bands: Bands) -> List<PlacedLetter> {
  // The block has exactly the syllable's letters, in their order.
  claim result.map(placed => placed.letter) == syllable.letters()

  rooms =
    initial_rooms(syllable, bands) + vowel_rooms(syllable, bands) + final_rooms(syllable, bands)
  letters = syllable.letters()
  List.filled_by(letters.size, index => PlacedLetter { letter: letters[index], room: rooms[index] })
}

// How many levels tall a consonant has to be to stay legible.
table levels(consonant: Consonant) -> F64 {
  :nieun                               => 1.3
  :giyeok or :digeut or :mieum         => 1.5
  :siot or :pieup                      => 1.7
  :bieup or :ieung or :jieut or :kieuk => 2.0
  :rieul or :tieut                     => 2.2
  :chieut                              => 2.6
  :hieut                               => 3.2
}

fn tallest(consonants: [Consonant]) -> F64 {
  var most = 0.0
  for consonant in consonants { most = max(most, levels(consonant)) }
  most
}

// The levels above a flat vowel, in it and below it. A stem can come closer to a consonant than a
// bar can. Above a final, ㅝ and ㅞ need room for the low bar, and for the stems to go on below it.
table flat_levels(vowel: FlatVowel?, has_final: Bool, has_low_bar: Bool) -> (F64, F64, F64) {
  none                  | _     | _    => (0.0, 0.0, 1.0)
  some(:o) or some(:yo) | _     | _    => (0.45, 0.95, 1.0)
  some(:u)              | true  | true => (1.0, 1.9, 0.9)
  some(:u) or some(:yu) | true  | _    => (1.0, 0.95, 0.45)
  some(:u) or some(:yu) | false | _    => (1.0, 1.7, 0.0)
  some(:eu)             | _     | _    => (1.1, 0.0, 1.1)
}

// Shares the block's height among the bands, by how many levels each needs.
fn stack(syllable: Syllable) -> Bands {
  has_final = syllable.final is not :absent
  extent = match syllable.medial.flat {
    _ if has_final => Band { top: 5.0, bottom: 94.0 }
    none => Band { top: 19.0, bottom: 76.0 }
    some(:u) | some(:yu) => Band { top: 9.0, bottom: 95.0 }
    some(_) => Band { top: 13.0, bottom: 80.0 }
  }

  initial = tallest(syllable.initial.letters)
  (above, flat, below) = flat_levels(syllable.medial.flat, has_final, has_low_bar(syllable))
  final = 0.9 * tallest(syllable.final.letters)
  total = initial + above + flat + if has_final { below + final } else { 0.0 }
  level = (extent.bottom - extent.top) / total
  flat_top = extent.top + (initial + above) * level
  Bands {
    initial: Band { top: extent.top, bottom: extent.top + initial * level },
    flat: Band { top: flat_top, bottom: flat_top + flat * level },
    final: Band { top: extent.bottom - final * level, bottom: extent.bottom },
    level,
  }
}

fn Band.between(self, left: F64, right: F64) -> Rect {
  Rect { left, top: @top, right, bottom: @bottom }
}

fn initial_rooms(syllable: Syllable, bands: Bands) -> List<Rect> {
  is_double = syllable.initial.letters.size > 1
  (left, right) = match (syllable.medial.upright, is_double) {
    (none, false) => (23.0, 77.0)
    (none, true) => (12.0, 88.0)
    (some(_), false) => (9.0, 48.0)
    (some(_), true) => (5.0, 55.0)
  }

  // Beside an upright vowel and above a final, it starts a little lower than the vowel does.
  var room = bands.initial.between(left, right)
  if syllable.medial.flat is none and syllable.final is not :absent { room.top += 3.0 }
  side_by_side(syllable.initial.letters, room)
}

fn vowel_rooms(syllable: Syllable, bands: Bands) -> List<Rect> {
  var rooms = List<Rect>()
  if syllable.medial.flat is not none {
    right = if syllable.medial.upright is none { 95.0 } else { 59.0 }
    rooms.push(bands.flat.between(5.0, right))
  }

  if syllable.medial.upright is not none {
    bottom = match syllable.final {
      :absent => 96.0
      _ if has_low_bar(syllable) => bands.flat.bottom
      else => bands.final.top - 11.0
    }

    rooms.push(Rect { left: 56.0, top: 4.0, right: 95.0, bottom })
  }

  rooms
}

fn final_rooms(syllable: Syllable, bands: Bands) -> List<Rect> {
  (left, right) = match (syllable.medial.upright, syllable.final.letters.size > 1) {
    (none, false) => (23.0, 77.0)
    (none, true) => (13.0, 87.0)
    (some(_), false) => (27.0, 81.0)
    (some(_), true) => (16.0, 90.0)
  }

  side_by_side(syllable.final.letters, bands.final.between(left, right))
}

// Shares a room between no, one or two consonants. A ring keeps nearly round, whatever its room.
fn side_by_side(consonants: [Consonant], room: Rect) -> List<Rect> {
  middle = (room.left + room.right) / 2.0
  half_gap = 0.1 * room.width()
  match consonants {
    [] => []
    [:ieung] => {
      half_width = min(room.width(), 1.45 * room.height()) / 2.0
      [Rect { ..room, left: middle - half_width, right: middle + half_width }]
    }
    [_] => [room]
    else => [Rect { ..room, right: middle - half_gap }, Rect { ..room, left: middle + half_gap }]
  }
}
