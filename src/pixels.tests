import ./geometry { Rect }
import ./hangul { Final, Initial, Medial, Syllable }
import ./helpers { arrow }

// From the smallest square that a page has to the largest, at any height among the pixels.
fn squares() -> List<Rect> {
  [21.4, 22.4, 23.4, 24.6, 26.0, 27.4, 29.1, 31.6, 40.0, 65.5].flat_map(side => {
    [0.0, 0.5, 1.0, 1.5].map(top => Rect { left: 0.0, top, right: side, bottom: top + side })
  })
}

test "two short strokes stay level, in order, on their stem and above the final consonant" {
  medial = each(Medial.ya, :yae, :yeo, :ye)
  for square in squares() {
    for initial in Initial.all {
      for final in Final.all {
        strokes = block.strokes(Syllable { initial, medial, final }, square)
        vowel = strokes.filter(stroke => stroke.letter is :upright(_))
        [upper, lower] =
          vowel.filter(stroke => arrow(stroke.path) == "→") else panic("not two bars")
        stem = vowel.first_where(stroke => arrow(stroke.path) == "↓") else panic("no stem")
        (top, bottom) = (upper.path[0].y, lower.path[0].y)
        expect upper.path[1].y == top and lower.path[1].y == bottom and bottom - top >= 6.0
        expect stem.path[0].y - stem.radius < top and bottom < stem.path[1].y + stem.radius
        after_vowel = (strokes.find_last_where(one => one.letter is :upright(_)) else 0) + 1
        for stroke in strokes[after_vowel..] {
          expect stroke.path.all(point => point.y > bottom + lower.radius)
        }
      }
    }
  }
}

test "no point of a small syllable moves by more than half a pixel, but for two short strokes" {
  side = each(21.4, 23.4, 24.6, 26.0)
  for initial in Initial.all {
    for medial in Medial.all {
      for final in Final.all {
        syllable = Syllable { initial, medial, final }
        small = block.strokes(syllable, Rect { left: 0.0, top: 0.0, right: side, bottom: side })
        large = block.strokes(syllable, Rect { left: 0.0, top: 0.0, right: 100.0, bottom: 100.0 })
        expect small.map(stroke => stroke.letter) == large.map(stroke => stroke.letter)
        for index, stroke in small {
          is_short = stroke.letter is :upright(_) and arrow(stroke.path) == "→"
          if medial is :ya | :yae | :yeo | :ye and is_short { continue }
          for at, point in stroke.path {
            usual = large[index].path[at]
            is_settled = match stroke.letter {
              :flat(_) | :upright(:e) => true
              :upright(_) => side < 23.0
              else => initial is :p and medial.upright is not none and 1 <= index <= 2
            }

            sideways = if is_settled { 1.001 } else { 0.001 }
            expect (point.x - usual.x * side / 100.0).abs() < sideways
            expect (point.y - usual.y * side / 100.0).abs() < 1.001
          }
        }
      }
    }
  }
}
