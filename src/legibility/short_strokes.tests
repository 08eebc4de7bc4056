// The two short strokes of ㅑ, ㅒ, ㅕ and ㅖ are seen as two.
import colors { ColorSupport }
import /src/end_mark { EndMark }
import /src/hangul { Final, Initial, Medial, Syllable }
import /src/helpers { Spells, TenBools, UpToTen, arrow, fiercest, mildest, phrase_of }
import /src/layout { Half, Square }
import /src/view { Window }
import /src/weather { Weather }
import ./screen { Extra, Screen, screen_of }

// A syllable passes if its vowel hasn't two short strokes.
fn shows_both_short_strokes(screen: Screen, square: Square) -> Bool {
  bars =
    square.strokes().filter(stroke => stroke.letter is :upright(_) and arrow(stroke.path) == "→")
  [upper, lower] = bars else return true
  screen.are_bars_apart(upper, lower)
}

fn expect_both_short_strokes(edit window: Window, size: (Int, Int), half: Half = :upper) {
  window.session.resize(size)
  for palette in [ColorSupport.true_color, :no_color] {
    expect screen_of(edit window, palette, half).syllables_failing(shows_both_short_strokes) == ""
  }
}

test "on 80 by 24 the short strokes of 녕 are two, on either half of the stone" {
  var window = Window.new(["안녕하세요"])
  for half in [Half.upper, :lower] {
    window.write_page()
    expect_both_short_strokes(edit window, (80, 24), half)
  }
}

test "on 80 by 24 the short strokes of 양, 념, 겨, 향 and 경 are two" {
  var window = Window.new(["양념 겨울향 경력"])
  window.write_page()
  expect_both_short_strokes(edit window, (80, 24))
}

test "every syllable with ㅑ or ㅕ shows two short strokes, on the most crowded line" {
  set_time_limit(120s)
  (final, mark) = (each(Final.all), each("", "?"))
  syllables = [Medial.ya, :yeo].flat_map(medial => {
    Initial.all.map(initial => "{Syllable { initial, medial, final }.symbol()}")
  })

  for first in [0, 10, 20, syllables.size - 10] {
    var window = Window.new([syllables[first..first + 10].join(" ") + mark])
    window.write_page()

    // From 100 by 30, the pixels cut across the stone's cells, and at first are hardly finer.
    for size in [(80, 24), (83, 25), (84, 26), (100, 30), (103, 31)] {
      expect_both_short_strokes(edit window, size)
    }
  }
}

fn with_ya_or_yeo(syllables: [Syllable], is_ya: TenBools) -> List<Syllable> {
  List.filled_by(syllables.size, index => {
    Syllable { ..syllables[index], medial: if is_ya[index] { :ya } else { :yeo } }
  })
}

test "ㅑ and ㅕ show two short strokes on any page, in any steady weather, from 80 by 24 up" (
  drawn: UpToTen,
  is_ya: TenBools,
  has_space: TenBools,
  mark: EndMark?,
  steady: Weather,
  more_columns: Extra,
  more_rows: Extra,
) {
  set_time_limit(120s)
  var window = Window.new([phrase_of(with_ya_or_yeo(drawn, is_ya), has_space, mark)])
  window.studio().weather = steady
  window.write_page()
  expect_both_short_strokes(edit window, (80, 24))
  expect_both_short_strokes(edit window, (80 + more_columns, 24 + more_rows))
}

test "ㅑ and ㅕ show two short strokes on any page, however the weather changes" (
  drawn: UpToTen,
  is_ya: TenBools,
  has_space: TenBools,
  mark: EndMark?,
  spells: Spells,
  more_columns: Extra,
  more_rows: Extra,
) {
  set_time_limit(120s)
  var window = Window.new([phrase_of(with_ya_or_yeo(drawn, is_ya), has_space, mark)])
  window.write_page_in(ticks => spells.at(ticks))
  expect_both_short_strokes(edit window, (80, 24))
  expect_both_short_strokes(edit window, (100 + more_columns, 30 + more_rows))
}

// A turn to fierce leaves the first strokes faint, and one to mild leaves them wide and wet.
test "ㅑ and ㅕ show two short strokes if the weather turns from one extreme to the other" {
  set_time_limit(120s)
  text = each("안녕하세요", "녕 뺣 곁 향 폈 뾟 뾟 뾟 뼗 얇") + each("", "?")
  (from, to) = each((mildest, fiercest), (fiercest, mildest))
  turn = each(1, 60, 120, 200, 300, 450, 600)
  var window = Window.new([text])
  window.write_page_in(ticks => if ticks < turn { from } else { to })

  for size in [(80, 24), (100, 30)] { expect_both_short_strokes(edit window, size) }
}

test "ㅕ shows two short strokes beside a wet stem, on a line that a mark crowds further" {
  (text, sun) = each(("셛뼏녅엲 엮뼞 셛 셥 뼉.", 4), ("녃냡먏햒 면뺯 댭 폆 엲?", 3))
  spells = Spells { first: Weather { sun, breeze: 1 }, later: [mildest] }
  var window = Window.new([text])
  window.write_page_in(ticks => spells.at(ticks))
  expect_both_short_strokes(edit window, (80, 24))
}

test "ㅒ and ㅖ show two short strokes as well" {
  var window = Window.new(["옛 얘 녭 걘 곈 몛 옐 섕 톈 꼥"])
  window.write_page()
  expect_both_short_strokes(edit window, (80, 24))
}

test "별 doesn't read as 벌 if the breeze drops with a petal on it" {
  var window = Window.new(["봄 비 눈 꽃 달 별 산 강 숲 길"])
  for _ in 0..100 { window.tick() }
  _ = window.after_keys("\x1b[D")
  while window.studio().writing is not none { window.tick() }
  expect_both_short_strokes(edit window, (80, 24))
}
