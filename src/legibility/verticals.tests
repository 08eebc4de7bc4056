// The two stems of ㅔ, and the two posts of ㅍ, are seen as two.
import colors { ColorSupport }
import /src/end_mark { EndMark }
import /src/hangul { Final, Initial, Letter, Medial, Syllable }
import /src/helpers { Spells, TenBools, arrow, phrase_of }
import /src/layout { Square }
import /src/view { Window }
import ./screen { Screen, is_parted, screen_of }

// Whether a letter's first two vertical strokes are parted for at least half of the way between
// their ends.
fn are_verticals_apart(screen: Screen, square: Square, letter: Letter) -> Bool {
  verticals = square.strokes().filter(one => one.letter == letter and arrow(one.path) == "↓")
  (left, top) = screen.pixel_at(verticals[0].path[0])
  (right, bottom) = screen.pixel_at(verticals[1].path[1])
  rows = screen.pixels[top + 1..bottom]
  2 * rows.count(row => is_parted(row, left, right)) >= max(rows.size, 1)
}

// It looks at the stems of ㅔ, and at the posts of ㅍ beside an upright vowel.
fn shows_both_verticals(screen: Screen, square: Square) -> Bool {
  vowel = square.syllable.medial.upright else return true
  (vowel is not :e or are_verticals_apart(screen, square, :upright(:e)))
    and (square.syllable.initial is not :p
      or are_verticals_apart(screen, square, :consonant(:pieup)))
}

fn expect_both_verticals(edit window: Window) {
  for palette in [ColorSupport.true_color, :no_color] {
    expect screen_of(edit window, palette).syllables_failing(shows_both_verticals) == ""
  }
}

test "on 80 by 24 the stems of ㅔ in 세 and 네, and the posts of ㅍ in 피, are two" {
  var window = Window.new([
    each("사과는 세 개 참외는 네 개!", "사과는 네 개 참외는 세 개!", "따뜻한 커피 한 잔 더 어때?"),
  ])
  window.write_page()
  expect_both_verticals(edit window)
}

test "on 80 by 24 every ㅔ has two stems, and ㅍ beside an upright vowel two posts, on a full line" {
  set_time_limit(120s)
  (final, mark) = (each(Final.all), each("", "?"))
  syllables = (
    Initial.all.map(initial => Syllable { initial, medial: :e, final })
      + Medial.all.map(medial => Syllable { initial: :p, medial, final })
  ).map(syllable => "{syllable.symbol()}")

  // The lines have from none to four spaces, so that the syllables come in each of the small sizes.
  for page, ten in syllables.chunks(10).list() {
    spaces = (Int(final) + page) % 5
    lines = ten.chunks(5).map(five => five[..=spaces].join(" ") + five[spaces + 1..].join(""))
    var window = Window.new([lines.join(" ") + mark])
    window.write_page()
    expect_both_verticals(edit window)
  }
}

type Fewer = Int where 0 <= it <= 9

test "on 80 by 24 ㅔ has two stems and ㅍ two posts on any page, however the weather changes" (
  drawn: [Syllable; 10],
  is_e: TenBools,
  has_space: TenBools,
  left_out: Fewer,
  mark: EndMark?,
  spells: Spells,
) {
  set_time_limit(120s)
  syllables = List.filled_by(10 - left_out, index => if is_e[index] {
    Syllable { ..drawn[index], medial: :e }
  } else {
    Syllable { ..drawn[index], initial: :p }
  })

  var window = Window.new([phrase_of(syllables, has_space, mark)])
  window.write_page_in(ticks => spells.at(ticks))
  expect_both_verticals(edit window)
}
