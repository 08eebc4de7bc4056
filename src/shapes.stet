// The strokes of each letter, in the order and the direction that Korean schools teach.
//
// A letter is drawn on a square from 0 to 100, which is later stretched to its place in a syllable.
import math { tau }
import ./end_mark { EndMark }
import ./geometry { Point }
import ./hangul { Consonant, FlatVowel, Letter, UprightVowel }

// If a stroke `tapers`, the brush eases off the stone toward its end.
pub table Kind | tapers: Bool {
  bar          | false  // a level line
  post         | false  // a vertical line, other than a stem
  stem         | true   // the long vertical line of an upright vowel
  bend         | false  // a corner or a curve of even width
  sweep        | true   // a curve that trails off
  dot          | false
}

// The brush follows `path` in straight lines.
pub data Shape { kind: Kind, path: List<Point> }

// How many strokes schools teach for a letter.
pub spec fn stroke_count(letter: Letter) -> Int {
  match letter.symbol() {
    'ㄱ' | 'ㄴ' | 'ㅇ' | 'ㅡ' | 'ㅣ' | '.' => 1
    'ㄷ' | 'ㅅ' | 'ㅈ' | 'ㅋ' | 'ㅏ' | 'ㅓ' | 'ㅗ' | 'ㅜ' | '!' | '?' => 2
    'ㅂ' | 'ㅍ' | 'ㅒ' | 'ㅖ' => 4
    else => 3
  }
}

// ㄱ and ㅋ curve away to the left when a vowel stands beside them and none lies under them.
pub fn of_letter(letter: Letter, is_beside_vowel: Bool) -> List<Shape> {
  claim result.size == stroke_count(letter)

  match letter {
    :consonant(:giyeok) if is_beside_vowel => [hook()]
    :consonant(:kieuk) if is_beside_vowel => [hook(), bar(44, 0, 82)]
    :consonant(consonant) => of_consonant(consonant)
    :flat(vowel) => of_flat_vowel(vowel)
    :upright(vowel) => of_upright_vowel(vowel)
    :mark(mark) => of_mark(mark)
  }
}

fn of_consonant(consonant: Consonant) -> List<Shape> {
  match consonant {
    :giyeok => [across_and_down(0, 100)]
    :nieun => [down_and_across(0, 100)]
    :digeut => [bar(0, 0, 96), down_and_across(0, 100)]
    :rieul => [across_and_down(0, 50), bar(50, 0, 100), down_and_across(50, 100)]
    :mieum => [post(0, 0, 100), across_and_down(0, 100), bar(100, 0, 100)]
    :bieup => [post(0, 0, 100), post(100, 0, 100), bar(46, 0, 100), bar(100, 0, 100)]
    :siot => [sweep([(54, 0)], (48, 66), (-6, 100)), sweep([(47, 40)], (68, 80), (104, 100))]
    :ieung => [ring(0, 100)]
    :jieut => roof_and_legs(0)
    :chieut => [bar(0, 32, 68)] + roof_and_legs(32)
    :kieuk => [across_and_down(0, 100), bar(50, 0, 100)]
    :tieut => [bar(0, 0, 96), bar(50, 0, 92), down_and_across(0, 100)]
    :pieup => [bar(0, 0, 100), post(26, 0, 100), post(74, 0, 100), bar(100, -4, 104)]
    :hieut => [bar(-2, 32, 68), bar(25, -4, 104), ring(50, 102)]
  }
}

fn of_flat_vowel(vowel: FlatVowel) -> List<Shape> {
  match vowel {
    :o => [post(50, 0, 100), bar(100, 0, 100)]
    :yo => [post(34, 0, 100), post(66, 0, 100), bar(100, 0, 100)]
    :u => [bar(0, 0, 100), post(50, 0, 100)]
    :yu => [bar(0, 0, 100), post(34, 0, 100), post(66, 0, 100)]
    :eu => [bar(50, 0, 100)]
  }
}

fn of_upright_vowel(vowel: UprightVowel) -> List<Shape> {
  match vowel {
    :a => [stem(42), bar(48, 42, 100)]
    :ae => [stem(28), bar(48, 28, 88), stem(88)]
    :ya => [stem(42), bar(28, 42, 100), bar(68, 42, 100)]
    :yae => [stem(28), bar(28, 28, 88), bar(68, 28, 88), stem(88)]
    :eo => [bar(46, 8, 72), stem(72)]
    :e => [bar(46, 0, 44), stem(44), stem(96)]
    :yeo => [bar(26, 20, 72), bar(66, 20, 72), stem(72)]
    :ye => [bar(26, 0, 44), bar(66, 0, 44), stem(44), stem(96)]
    :i => [stem(58)]
  }
}

fn of_mark(mark: EndMark) -> List<Shape> {
  match mark {
    :exclamation => [post(10, 0, 58), dot(10)]
    :question => [question_hook(), dot(50)]
    :full_stop => [dot(10)]
  }
}

fn point(at: (Int, Int)) -> Point { Point { x: F64(at.0), y: F64(at.1) } }

fn line(kind: Kind, corners: [(Int, Int)]) -> Shape { Shape { kind, path: corners.map(point) } }

fn bar(y: Int, left: Int, right: Int) -> Shape { line(:bar, [(left, y), (right, y)]) }

fn post(x: Int, top: Int, bottom: Int) -> Shape { line(:post, [(x, top), (x, bottom)]) }

fn stem(x: Int) -> Shape { line(:stem, [(x, 0), (x, 100)]) }

fn across_and_down(top: Int, bottom: Int) -> Shape {
  line(:bend, [(0, top), (100, top), (100, bottom)])
}

fn down_and_across(top: Int, bottom: Int) -> Shape {
  line(:bend, [(0, top), (0, bottom), (100, bottom)])
}

fn hook() -> Shape { sweep([(0, 0), (100, 0)], (92, 72), (0, 104)) }

// Goes clockwise over the top, and comes back to end above the dot.
fn question_hook() -> Shape {
  over_the_top = List.filled_by(curve_segments + 1, index => {
    angle = 0.65 * tau * F64(index) / F64(curve_segments)
    Point { x: 50.0 - 50.0 * angle.cos(), y: 20.0 - 20.0 * angle.sin() }
  })

  Shape { kind: :bend, path: over_the_top + [point((50, 46)), point((50, 58))] }
}

// A very short stroke at the foot.
fn dot(x: Int) -> Shape { line(:dot, [(x, 99), (x, 100)]) }

// The two strokes of ㅈ.
fn roof_and_legs(top: Int) -> List<Shape> {
  fork = top + (100 - top) / 2
  [
    sweep([(4, top), (84, top)], (56, fork + 14), (-6, 100)),
    sweep([(55, fork)], (76, fork + 22), (104, 100)),
  ]
}

const curve_segments = 16

// Goes through `corners`, and then curves to `end`, drawn toward `pull` on the way.
fn sweep(corners: [(Int, Int)], pull: (Int, Int), end: (Int, Int)) -> Shape {
  require not corners.is_empty()

  start = point(corners[corners.size - 1])
  curve = List.filled_by(curve_segments, index => {
    along = F64(index + 1) / F64(curve_segments)
    start.toward(point(pull), along).toward(point(pull).toward(point(end), along), along)
  })

  Shape { kind: :sweep, path: corners.map(point) + curve }
}

// Starts at the top and goes counterclockwise.
fn ring(top: Int, bottom: Int) -> Shape {
  radius = F64(bottom - top) / 2.0
  path = List.filled_by(curve_segments + 1, index => {
    angle = tau * F64(index) / F64(curve_segments)
    Point { x: 50.0 - 48.0 * angle.sin(), y: F64(top) + radius * (1.0 - angle.cos()) }
  })

  Shape { kind: :bend, path }
}
