// The bars of ㅂ and ㅁ, and those of the ㄹ of 월, are seen apart.
import colors { ColorSupport }
import /src/block { Stroke }
import /src/end_mark { EndMark }
import /src/helpers { Spells, fiercest, mildest, with_mark }
import /src/layout { Half, Square }
import /src/phrase { Page }
import /src/view { Window }
import ./screen { Screen, is_parted, screen_of }

// The strokes that set off level.
fn bars_in(square: Square) -> List<Stroke> {
  square.strokes().filter(stroke => stroke.path[0].y == stroke.path[1].y)
}

test "on 80 by 24 every bar of 봄 is seen apart, on the most crowded line in a turn of weather" {
  var window = Window.new(["봄 비 눈 꽃 달 별 산 강 숲 길"])
  window.studio().weather = mildest
  while (window.studio().writing?.finished else 0) == 0 { window.tick() }
  window.studio().weather = fiercest
  window.write_page()

  // Two are in ㅂ, one in ㅗ and two in ㅁ.
  screen = screen_of(edit window, each(ColorSupport.true_color, :no_color))
  bars = bars_in(screen.squares[0])
  expect bars.size == 5
  for index in 1..bars.size { expect screen.are_bars_apart(bars[index - 1], bars[index]) }
}

test "the ㅂ of 복 and 받 and the ㅁ of 많 are open from 80 by 24 up to 160 by 46" {
  set_time_limit(120s)
  palette = each(ColorSupport.true_color, :no_color)
  var window = Window.new(["새해 복 많이 받으세요"])
  window.write_page()

  // The stone's size goes by the columns or by the rows, whichever leave less room.
  sizes = List.filled_by(81, more => (80 + more, 25 + more * 11 / 40))
    + List.filled_by(23, more => (81 + 4 * more, 24 + more))
  for size in [(80, 24), (84, 26), (87, 27), (90, 30)] + sizes {
    window.session.resize(size)
    screen = screen_of(edit window, palette)
    for index in [2, 3, 5] {
      bars = bars_in(screen.squares[index])
      expect screen.are_bars_apart(bars[0], bars[1])
    }
  }
}

// Whether the ㄹ of 월 shows three bars, for at least half of the way between its ends. Any other
// syllable passes.
fn shows_three_bars(screen: Screen, square: Square) -> Bool {
  if square.syllable.symbol() != '월' { return true }
  strokes = square.strokes().last_items(3)
  (left, top) = screen.pixel_at(strokes[0].path[0])
  middle = screen.pixel_at(strokes[1].path[0]).1
  (right, bottom) = screen.pixel_at(strokes[2].path[2])
  columns = List.filled_by(right - left - 1, across => screen.column(left + 1 + across))
  2 * columns.count(column => is_parted(column, top, middle) and is_parted(column, middle, bottom))
    >= columns.size
}

fn expect_three_bars_in_each_wol(edit window: Window, half: Half = :upper) {
  for palette in [ColorSupport.true_color, :no_color] {
    expect screen_of(edit window, palette, half).syllables_failing(shows_three_bars) == ""
  }
}

test "on 80 by 24 the ㄹ of 월 has three bars, or it would read as 웜" {
  var window = Window.new([each("월요일은 쉽니다", "월요일은 쉽니다.", "삼월 휴무", "월요일")])
  for half in [Half.upper, :lower] {
    window.write_page()
    expect_three_bars_in_each_wol(edit window, half)
  }
}

// Every line of up to four syllables with at most one space.
const roomy_lines = [
  "월", "월월", "월 월", "월월월", "월 월월", "월월 월", "월월월월", "월 월월월", "월월 월월",
  "월월월 월",
]

fn has_roomy_lines(page: Page) -> Bool {
  page.passage.lines.all(line => line.size <= 2 and line.sum(word => word.size) <= 4)
}

test "on 80 by 24 월 has three bars in every place on lines of four syllables and a space" {
  set_time_limit(120s)
  (upper, mark) = (each(roomy_lines), each(none, some(EndMark.question)))
  for lower in [""][..] + roomy_lines[..] {
    var window = Window.new([with_mark("{upper} {lower}", mark)])
    if not has_roomy_lines(window.pages[0]) { continue }
    for half in Half.all[..if lower == "" { 2 } else { 1 }] {
      window.write_page()
      expect_three_bars_in_each_wol(edit window, half)
    }
  }
}

test "on 80 by 24 a large 월 has three bars, though the weather swings between the extremes" {
  var window = Window.new(["월월월"])
  swings = Spells { first: mildest, later: [fiercest] }
  window.write_page_in(ticks => swings.at(ticks, ticks_a_spell: 19))
  expect_three_bars_in_each_wol(edit window)
}

type RoomyLine = Int where 0 <= it < roomy_lines.size

test "on 80 by 24 월 has three bars on such lines, however the weather changes" (
  lines: [RoomyLine; 2],
  mark: EndMark?,
  spells: Spells,
) {
  set_time_limit(120s)
  var window = Window.new([with_mark(lines.map(line => roomy_lines[line]).join(" "), mark)])
  if not has_roomy_lines(window.pages[0]) { return }
  window.write_page_in(ticks => spells.at(ticks))
  expect_three_bars_in_each_wol(edit window)
}
