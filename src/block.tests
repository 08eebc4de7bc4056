import ./hangul
import ./helpers { all_syllables, are_in_reading_order, arrow }

const square = Rect { left: 0.0, top: 0.0, right: 100.0, bottom: 100.0 }

fn syllable_of(char: Char) -> Syllable { hangul.split(char) else panic("not a syllable") }

// The letter that each stroke belongs to.
fn sequence(char: Char) -> Text {
  strokes(syllable_of(char), square).map(stroke => "{stroke.letter.symbol()}").join("")
}

test sequence {
  '가' => "ㄱㅏㅏ"
  '한' => "ㅎㅎㅎㅏㅏㄴ"
  '물' => "ㅁㅁㅁㅜㅜㄹㄹㄹ"
  '꽉' => "ㄱㄱㅗㅗㅏㅏㄱ"
  '뷁' => "ㅂㅂㅂㅂㅜㅜㅔㅔㅔㄹㄹㄹㄱ"
}

// shapes.tests has each letter's order. This shows that fitting it into a syllable keeps that.
test "in every syllable, small or large, a letter's strokes keep their order and direction" {
  side = each(21.4, 23.4, 27.4, 65.5)
  for syllable in all_syllables() {
    var left = strokes(syllable, Rect { left: 0.0, top: 0.0, right: side, bottom: side })
    for index, letter in syllable.letters() {
      is_beside_vowel = index < syllable.initial.letters.size and syllable.medial.flat is none
      taught = shapes.of_letter(letter, is_beside_vowel)
      paths = left[..taught.size].map(stroke => stroke.path)
      expect paths.map(path => arrow(path)) == taught.map(shape => arrow(shape.path))
      expect are_in_reading_order(paths)
      left.remove_range(0, taught.size)
    }
  }
}

test "in every syllable, each letter comes to the right of those before it, or below them" {
  for code in 0xAC00..=0xD7A3 {
    syllable = syllable_of(Char.of(u32(code)) else panic("not a character"))
    placed = fit(syllable, stack(syllable))
    for later in 1..placed.size {
      for earlier in 0..later {
        (a, b) = (placed[earlier].room, placed[later].room)

        // A flat vowel's bar reaches a little way into the upright vowel's room.
        reach = if placed[later].letter is :upright(_) { 4.0 } else { 0.0 }
        expect b.left + reach > a.right or b.top > a.bottom
      }
    }
  }
}

test "in every syllable, every stroke stays in the square" {
  for code in 0xAC00..=0xD7A3 {
    syllable = syllable_of(Char.of(u32(code)) else panic("not a character"))
    for stroke in strokes(syllable, square) {
      expect stroke.radius > 2.0
      expect stroke.path.all(point => 0.0 < point.x < 100.0 and 0.0 < point.y < 100.0)
    }
  }
}

test "in every syllable, a stem goes on past its short strokes, which clear the final" {
  for syllable in all_syllables() {
    written = strokes(syllable, square)
    last = written.find_last_where(stroke => stroke.letter is :upright(_)) else continue
    vowel = written.filter(stroke => stroke.letter is :upright(_))
    for short in vowel.filter(stroke => arrow(stroke.path) == "→") {
      (top, bottom) = (short.path[0].y - short.radius, short.path[0].y + short.radius)
      for stem in vowel.filter(stroke => arrow(stroke.path) == "↓") {
        expect stem.path[0].y < top and bottom < stem.path[1].y
      }

      for stroke in written[last + 1..] {
        expect stroke.path.all(point => point.y - stroke.radius > bottom + short.radius)
      }
    }
  }
}

test "a final consonant pushes the other letters up" {
  (open, closed) = (syllable_of('하'), syllable_of('한'))
  expect stack(closed).initial.bottom < stack(open).initial.bottom
}
