// In ㅝ and ㅞ, the stems go on below the short stroke, which is clear of the final consonant.
import colors { ColorSupport }
import /src/end_mark { EndMark }
import /src/hangul { Final, Initial, Medial, Syllable }
import /src/helpers { Spells, TenBools, UpToTen, phrase_of }
import /src/layout { Square }
import /src/view { Window }
import ./screen { Screen, plainly_darker, run_length, screen_of }

// How the ㅓ or ㅔ of a syllable with ㅝ or ㅞ looks, in pixels. `overhang` is how far its stems
// show below the short stroke, and `is_clear` is whether plainly lighter stone lies between that
// stroke and the final consonant.
data Eo { thickness: Int, overhang: Int, is_clear: Bool }

fn eo_in(screen: Screen, square: Square) -> Eo? {
  if square.syllable.medial is not :weo | :we { return none }
  strokes = square.strokes()
  vowel = strokes.filter(stroke => stroke.letter is :upright(_))
  (x, y) = screen.pixel_at(vowel[0].path[0].toward(vowel[0].path[1], 0.5))
  top = y + 1 - run_length(up => screen.is_dark(x, y - up))
  under = y + run_length(down => screen.is_dark(x, y + down))

  // The final consonant doesn't count as part of a stem, so only rows above it do.
  after_vowel = (strokes.find_last_where(stroke => stroke.letter is :upright(_)) else 0) + 1
  final_rows =
    strokes[after_vowel..].flat_map(stroke => stroke.path.map(at => screen.pixel_at(at).1))
  final_top = final_rows.min() else screen.pixels.size
  overhangs = vowel[1..].map(stem => {
    column = screen.pixel_at(stem.path[1]).0
    run_length(down => {
      row = under + down
      row < final_top
        and not screen.is_dark(x, row)
        and any near in column - 1..=column + 1 { screen.is_dark(near, row) }
    })
  })

  Eo {
    thickness: under - top,
    overhang: overhangs.min() else panic("no stem"),
    is_clear: any row in y + 1..final_top {
      screen.pixels[row][x] < screen.pixels[y][x] - plainly_darker
    },
  }
}

// Whether it's clear of the final consonant, and overhangs at all. A syllable with neither ㅝ nor
// ㅞ passes this and the next.
fn shows_overhang(screen: Screen, square: Square) -> Bool {
  eo = eo_in(screen, square) else return true
  eo.is_clear and eo.overhang > 0
}

fn shows_plain_overhang(screen: Screen, square: Square) -> Bool {
  eo = eo_in(screen, square) else return true
  eo.is_clear and eo.overhang >= eo.thickness > 0
}

test "the ㅓ of 월 and 원 isn't a corner, and doesn't lie on the final consonant" {
  (text, size) = each(
    ("월 뭘 권", (160, 46)),
    ("원 웬 웹", (160, 46)),
    ("훨훨", (160, 46)),
    ("워 웨", (160, 46)),
    ("월요일", (80, 24)),
  )
  var window = Window.new([text], size)
  window.write_page()
  expect screen_of(edit window, :true_color).syllables_failing(shows_plain_overhang) == ""
}

test "on 160 by 46 every ㅝ and ㅞ is plain, on two lines of three" {
  set_time_limit(120s)
  (final, mark) = (each(Final.all), each("", "?"))
  syllables = [Medial.weo, :we].flat_map(medial => {
    Initial.all.map(initial => "{Syllable { initial, medial, final }.symbol()}")
  })

  for six in syllables.chunks(6) {
    var window = Window.new([(six + syllables)[..6].join(" ") + mark], (160, 46))
    window.write_page()
    for palette in [ColorSupport.true_color, :no_color] {
      expect screen_of(edit window, palette).syllables_failing(shows_plain_overhang) == ""
    }
  }
}

test "on 160 by 46 ㅝ and ㅞ show on any page in any weather, and are plain on lines of three" (
  drawn: UpToTen,
  is_we: TenBools,
  has_space: TenBools,
  mark: EndMark?,
  spells: Spells,
) {
  set_time_limit(120s)
  syllables = List.filled_by(drawn.size, index => {
    Syllable { ..drawn[index], medial: if is_we[index] { :we } else { :weo } }
  })

  var window = Window.new([phrase_of(syllables, has_space, mark)], (160, 46))
  window.write_page_in(ticks => spells.at(ticks))
  screen = screen_of(edit window, :true_color)
  expect screen.syllables_failing(shows_overhang) == ""
  if window.pages[0].passage.lines.all(line => line.sum(word => word.size) <= 3) {
    expect screen.syllables_failing(shows_plain_overhang) == ""
  }
}
