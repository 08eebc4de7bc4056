import ./block { Stroke }
import ./end_mark { EndMark }
import ./geometry { Point, Rect }
import ./hangul { Final, Initial, Letter, Medial, Syllable }
import ./helpers {
  Spells, TenBools, UpToTen, arrow, fiercest, mildest, noon, phrase_of, sun_and_breeze, with_mark,
}
import ./layout { Half, Square }
import ./notice
import ./phrase { Page }
import ./stone
import ./turns { Turns }
import ./weather { Weather }

pub data Window { pages: List<Page>, scene: Scene, session: ui.Session }

pub fn Window.new(phrases: [Str], size: (Int, Int) = (80, 24)) -> Window {
  parts: List<notice.Parts> = phrases.map(text => phrase.pages(text))
  scene = Scene.new(Studio.new(Turns.of_phrases(parts)))
  var window = Window {
    pages: parts.flat_map(pages => pages),
    scene,
    session: ui.Session.new(size),
  }

  _ = window.text()
  window
}

pub fn Window.studio(self) -> edit Studio { @scene.studio }

pub fn Window.in_force(self) -> InForce? { @scene.in_force }

// Lets a tick pass without drawing it.
pub fn Window.tick(edit self) { @scene.tick(noon) }

pub fn Window.frame(edit self, palette: ColorSupport) -> tui.Frame {
  edit scene = @scene
  @session.render((edit provider) => with ui.View = edit provider {
    show(edit scene, noon, palette)
  })
}

pub fn Window.text(edit self) -> Text { @frame(:no_color).text() }

pub fn Window.after_keys(edit self, keys: Str) -> Text {
  @session.send_keys(keys)
  @text()
}

// Lets ticks pass until the screen has this text.
pub fn Window.wait_for(edit self, wanted: Str) -> Text {
  for _ in 0..2000 {
    @session.advance(weather.tick)
    text = @text()
    if text.contains(wanted) { return text }
  }

  panic("it never showed {wanted}")
}

// Writes the next page without drawing it, and stops at the tick when it's whole.
pub fn Window.write_page(edit self) {
  steady = @scene.studio.weather
  @write_page_in(_ => steady)
}

// `weather_at` is given the number of ticks since the page began.
pub fn Window.write_page_in(edit self, weather_at: fn(Int) -> Weather) {
  @scene.studio.weather = weather_at(0)
  while @scene.studio.writing is none { @tick() }
  var ticks = 0
  while @scene.studio.writing is not none {
    ticks += 1
    @scene.studio.weather = weather_at(ticks)
    @tick()
  }
}

test "the brush dips, writes each letter in turn, and waits" {
  var window = Window.new(["물"], (60, 8))
  expect window.wait_for("물  dipping").contains("brush ░░░░░░░░░░")
  expect window.wait_for("writing ㅁ, slow and firm").contains("brush ██████████")
  _ = window.wait_for("writing ㅜ")
  _ = window.wait_for("writing ㄹ")
  expect window.wait_for("물  waiting for the stone to dry").contains("▓")
}

test "the status line names a mark as it names a letter" {
  mark = each("!", "?", ".")
  var window = Window.new(["물{mark}"])
  for letter in ["ㅁ", "ㅜ", "ㄹ", mark] { _ = window.wait_for("물{mark}  writing {letter}, ") }
  expect window.wait_for("waiting").lines()[22] == " 물{mark}  waiting for the stone to dry"
}

test "on 80 columns the caption has the whole phrase, beside all that the brush is doing" {
  text =
    each("새해 복 많이 받으세요", "봄 비 눈 꽃 달 별 산 강 숲 길", "뷁 뷁 뷁 뷁 뷁 뷁 뷁 뷁 뷁 뷁")
  caption = text + each("", "?")
  gap = if caption.char_count() == 20 { " " } else { "  " }
  var window = Window.new([caption])
  level = each(0, max_level)
  window.studio().weather = sun_and_breeze(level)
  window.tick()
  var seen = Set<Text>()
  while window.studio().writing is some(writing) {
    (doing, held) = (activity(writing), gauge(writing.brush))
    if seen.add(doing) {
      status = window.text().lines()[22]
      expect status.starts_with(" {caption}{gap}{doing} ")
      expect status.contains(" brush {held}")
    }

    window.tick()
  }
}

test "the writing carries on through a resize" {
  var window = Window.new(["물"], (60, 8))
  _ = window.wait_for("writing ㅜ")
  window.session.resize(each((1, 1), (3, 2), (200, 60)))
  _ = window.text()
  window.session.resize((60, 8))
  expect window.text().contains("writing ㅜ") and window.text().contains("▓")
}

// A pixel is plainly darker than another, or than bare stone, if it's darker by more than this.
pub const plainly_darker = 0.3

// `pixels` has the darkness of each, row by row, from 0 for bare stone to 1 for black. `squares`
// says where the page's syllables should be.
pub data Screen { pixels: List<List<F64>>, squares: List<Square> }

// The window has to be showing its first page, on this half of the stone.
pub fn screen_of(edit window: Window, palette: ColorSupport, half: Half = :upper) -> Screen {
  frame = window.frame(palette)
  lines = frame.runs()[..frame.rows - 2]
  var rows = List<List<F64>>()
  for line in lines {
    halves = line.flat_map(run => run.text.char_list().map(char => halves_of(char, run.style)))
    rows.push(halves.map(both => both.0))
    rows.push(halves.map(both => both.1))
  }

  for edit row in rows { row.grow_to(frame.columns, 1.0) }
  bare = rows[0][0]
  Screen {
    pixels: rows.map(row => row.map(light => 1.0 - light / bare)),
    squares: layout.arrange(window.pages[0], half).squares,
  }
}

// How much light comes from the upper and the lower half of a character.
fn halves_of(char: Char, style: Style) -> (F64, F64) {
  if style.color is :rgb(_, upper, _) and style.background is :rgb(_, lower, _) {
    return (F64(upper), F64(lower))
  }

  // The last 24 of the 256 colors are even steps of gray.
  if style.color is :numbered(upper) and style.background is :numbered(lower) {
    return (8.0 + 10.0 * F64(upper - 232), 8.0 + 10.0 * F64(lower - 232))
  }

  match char {
    '▀' => (0.0, 1.0)
    '▄' => (1.0, 0.0)
    else => {
      shade = [' ', '░', '▒', '▓', '█'].find(char) else panic("{char} isn't a shade")
      (1.0 - F64(shade) / 4.0, 1.0 - F64(shade) / 4.0)
    }
  }
}

// The column and the row of the pixel that shows a point of the stone.
pub fn Screen.pixel_at(self, point: Point) -> (Int, Int) {
  (width, height) = (F64(@pixels[0].size), F64(@pixels.size))

  // Until the terminal has both 100 columns and 30 rows, a pixel is two cells.
  if 80.0 <= width and 44.0 <= height and (width < 100.0 or height < 56.0) {
    (left, top) = ((@pixels[0].size - 80) / 2, (@pixels.size - 44) / 4 * 2)
    return (left + (point.x / 2.0).to_int_clamped(), top + (point.y / 2.0).to_int_clamped())
  }

  scale = min(width / F64(stone.width), height / F64(stone.height))
  x = width / 2.0 + (point.x - F64(stone.width) / 2.0) * scale
  y = height / 2.0 + (point.y - F64(stone.height) / 2.0) * scale
  (x.to_int_clamped(), y.to_int_clamped())
}

pub fn Screen.column(self, x: Int) -> List<F64> { @pixels.map(row => row[x]) }

pub fn Screen.is_dark(self, x: Int, y: Int) -> Bool {
  y < @pixels.size and @pixels[y][x] > plainly_darker
}

// The syllables that don't pass a check, so that a test which fails names them.
pub fn Screen.syllables_failing(self, check: fn(Screen, Square) -> Bool) -> Text {
  failing = @squares.filter(square => not check(self, square))
  failing.map(square => "{square.syllable.symbol()}").join("")
}

// Whether, along a row or a column of pixels, plainly lighter stone lies between two strokes that
// cross it at `first` and `last`.
pub fn is_parted(line: [F64], first: Int, last: Int) -> Bool {
  any between in first + 1..last {
    dark = line[between] + plainly_darker
    line[first - 1..between].any(one => one > dark)
      and line[between + 1..min(last + 2, line.size)].any(one => one > dark)
  }
}

// How many pixels in a row pass the test, starting from the first.
pub fn run_length(passes: fn(Int) -> Bool) -> Int {
  var count = 0
  while passes(count) { count += 1 }
  count
}

// How many columns or rows a terminal has beyond some size.
pub type Extra = Int where 0 <= it <= 40

// Whether two level strokes are parted somewhere along the upper one.
fn are_bars_apart(screen: Screen, upper: Stroke, lower: Stroke) -> Bool {
  (left, top) = screen.pixel_at(upper.path[0])
  (right, bottom) = (screen.pixel_at(upper.path[1]).0, screen.pixel_at(lower.path[0]).1)
  any x in left..=right { is_parted(screen.column(x), top, bottom) }
}

// A syllable passes if its vowel hasn't two short strokes.
fn shows_both_short_strokes(screen: Screen, square: Square) -> Bool {
  bars =
    square.strokes().filter(stroke => stroke.letter is :upright(_) and arrow(stroke.path) == "→")
  [upper, lower] = bars else return true
  are_bars_apart(screen, upper, lower)
}

fn expect_both_short_strokes(edit window: Window, size: (Int, Int), half: Half = :upper) {
  window.session.resize(size)
  for palette in [ColorSupport.true_color, :no_color] {
    expect screen_of(edit window, palette, half).syllables_failing(shows_both_short_strokes) == ""
  }
}

test "on 80 by 24 the short strokes of 녕 are two, on either half of the stone" {
  var window = Window.new(["안녕하세요"])
  for half in [Half.upper, :lower] {
    window.write_page()
    expect_both_short_strokes(edit window, (80, 24), half)
  }
}

test "on 80 by 24 the short strokes of 양, 념, 겨, 향 and 경 are two" {
  var window = Window.new(["양념 겨울향 경력"])
  window.write_page()
  expect_both_short_strokes(edit window, (80, 24))
}

test "every syllable with ㅑ or ㅕ shows two short strokes, on the most crowded line" {
  set_time_limit(120s)
  (final, mark) = (each(Final.all), each("", "?"))
  syllables = [Medial.ya, :yeo].flat_map(medial => {
    Initial.all.map(initial => "{Syllable { initial, medial, final }.symbol()}")
  })

  for first in [0, 10, 20, syllables.size - 10] {
    var window = Window.new([syllables[first..first + 10].join(" ") + mark])
    window.write_page()

    // From 100 by 30, the pixels cut across the stone's cells, and at first are hardly finer.
    for size in [(80, 24), (83, 25), (84, 26), (100, 30), (103, 31)] {
      expect_both_short_strokes(edit window, size)
    }
  }
}

fn with_ya_or_yeo(syllables: [Syllable], is_ya: TenBools) -> List<Syllable> {
  List.filled_by(syllables.size, index => {
    Syllable { ..syllables[index], medial: if is_ya[index] { :ya } else { :yeo } }
  })
}

test "ㅑ and ㅕ show two short strokes on any page, in any steady weather, from 80 by 24 up" (
  drawn: UpToTen,
  is_ya: TenBools,
  has_space: TenBools,
  mark: EndMark?,
  steady: Weather,
  more_columns: Extra,
  more_rows: Extra,
) {
  set_time_limit(120s)
  var window = Window.new([phrase_of(with_ya_or_yeo(drawn, is_ya), has_space, mark)])
  window.studio().weather = steady
  window.write_page()
  expect_both_short_strokes(edit window, (80, 24))
  expect_both_short_strokes(edit window, (80 + more_columns, 24 + more_rows))
}

test "ㅑ and ㅕ show two short strokes on any page, however the weather changes" (
  drawn: UpToTen,
  is_ya: TenBools,
  has_space: TenBools,
  mark: EndMark?,
  spells: Spells,
  more_columns: Extra,
  more_rows: Extra,
) {
  set_time_limit(120s)
  var window = Window.new([phrase_of(with_ya_or_yeo(drawn, is_ya), has_space, mark)])
  window.write_page_in(ticks => spells.at(ticks))
  expect_both_short_strokes(edit window, (80, 24))
  expect_both_short_strokes(edit window, (100 + more_columns, 30 + more_rows))
}

// A turn to fierce leaves the first strokes faint, and one to mild leaves them wide and wet.
test "ㅑ and ㅕ show two short strokes if the weather turns from one extreme to the other" {
  set_time_limit(120s)
  text = each("안녕하세요", "녕 뺣 곁 향 폈 뾟 뾟 뾟 뼗 얇") + each("", "?")
  (from, to) = each((mildest, fiercest), (fiercest, mildest))
  turn = each(1, 60, 120, 200, 300, 450, 600)
  var window = Window.new([text])
  window.write_page_in(ticks => if ticks < turn { from } else { to })

  for size in [(80, 24), (100, 30)] { expect_both_short_strokes(edit window, size) }
}

test "ㅕ shows two short strokes beside a wet stem, on a line that a mark crowds further" {
  (text, sun) = each(("셛뼏녅엲 엮뼞 셛 셥 뼉.", 4), ("녃냡먏햒 면뺯 댭 폆 엲?", 3))
  spells = Spells { first: Weather { sun, breeze: 1 }, later: [mildest] }
  var window = Window.new([text])
  window.write_page_in(ticks => spells.at(ticks))
  expect_both_short_strokes(edit window, (80, 24))
}

test "ㅒ and ㅖ show two short strokes as well" {
  var window = Window.new(["옛 얘 녭 걘 곈 몛 옐 섕 톈 꼥"])
  window.write_page()
  expect_both_short_strokes(edit window, (80, 24))
}

// The strokes that set off level.
fn bars_in(square: Square) -> List<Stroke> {
  square.strokes().filter(stroke => stroke.path[0].y == stroke.path[1].y)
}

test "on 80 by 24 every bar of 봄 is seen apart, on the most crowded line in a turn of weather" {
  var window = Window.new(["봄 비 눈 꽃 달 별 산 강 숲 길"])
  window.studio().weather = mildest
  while (window.studio().writing?.finished else 0) == 0 { window.tick() }
  window.studio().weather = fiercest
  window.write_page()

  // Two are in ㅂ, one in ㅗ and two in ㅁ.
  screen = screen_of(edit window, each(ColorSupport.true_color, :no_color))
  bars = bars_in(screen.squares[0])
  expect bars.size == 5
  for index in 1..bars.size { expect are_bars_apart(screen, bars[index - 1], bars[index]) }
}

test "on 80 by 24 the ㅗ of 복 has its post, or the greeting would read 븍" {
  var window = Window.new(["새해 복 많이 받으세요"])
  window.write_page()
  screen = screen_of(edit window, each(ColorSupport.true_color, :no_color))
  strokes = screen.squares[2].strokes()
  [post, _] = strokes.filter(stroke => stroke.letter is :flat(:o)) else panic("ㅗ has two strokes")
  (x, foot) = screen.pixel_at(post.path[1])
  expect screen.pixels[foot - 1][x] > screen.pixels[foot - 1][x + 2] + plainly_darker
}

test "the ㅂ of 복 and 받 and the ㅁ of 많 are open from 80 by 24 up to 160 by 46" {
  set_time_limit(120s)
  palette = each(ColorSupport.true_color, :no_color)
  var window = Window.new(["새해 복 많이 받으세요"])
  window.write_page()

  // The stone's size goes by the columns or by the rows, whichever leave less room.
  sizes = List.filled_by(81, more => (80 + more, 25 + more * 11 / 40))
    + List.filled_by(23, more => (81 + 4 * more, 24 + more))
  for size in [(80, 24), (84, 26), (87, 27), (90, 30)] + sizes {
    window.session.resize(size)
    screen = screen_of(edit window, palette)
    for index in [2, 3, 5] {
      bars = bars_in(screen.squares[index])
      expect are_bars_apart(screen, bars[0], bars[1])
    }
  }
}

test "without color, the ㅗ of 회 has its post, or 회사 would read 희사" {
  var window = Window.new(["우리 회사 이야기"])
  window.write_page()
  screen = screen_of(edit window, :no_color)
  strokes = screen.squares[2].strokes()
  [post, _] = strokes.filter(stroke => stroke.letter is :flat(:o)) else panic("ㅗ has two strokes")
  (x, foot) = screen.pixel_at(post.path[1])
  expect any near in x - 1..=x + 1 { screen.is_dark(near, foot - 1) }
}

test "without color, the ㅊ of 좇 has its top stroke, or it would read as ㅈ" {
  var window = Window.new(["좇 아 가 는 길 위에 핀 꽃"])
  window.studio().weather = Weather { sun: 2, breeze: 0 }
  window.write_page()
  screen = screen_of(edit window, :no_color)
  strokes = screen.squares[0].strokes()
  top = strokes.first_where(stroke => stroke.letter is :consonant(:chieut)) else panic("no ㅊ")
  (x, y) = screen.pixel_at(top.path[0].toward(top.path[1], 0.5))
  expect screen.is_dark(x, y)
}

// Whether a letter's first two vertical strokes are parted for at least half of the way between
// their ends.
fn are_verticals_apart(screen: Screen, square: Square, letter: Letter) -> Bool {
  verticals = square.strokes().filter(one => one.letter == letter and arrow(one.path) == "↓")
  (left, top) = screen.pixel_at(verticals[0].path[0])
  (right, bottom) = screen.pixel_at(verticals[1].path[1])
  rows = screen.pixels[top + 1..bottom]
  2 * rows.count(row => is_parted(row, left, right)) >= max(rows.size, 1)
}

// It looks at the stems of ㅔ, and at the posts of ㅍ beside an upright vowel.
fn shows_both_verticals(screen: Screen, square: Square) -> Bool {
  vowel = square.syllable.medial.upright else return true
  (vowel is not :e or are_verticals_apart(screen, square, :upright(:e)))
    and (square.syllable.initial is not :p
      or are_verticals_apart(screen, square, :consonant(:pieup)))
}

fn expect_both_verticals(edit window: Window) {
  for palette in [ColorSupport.true_color, :no_color] {
    expect screen_of(edit window, palette).syllables_failing(shows_both_verticals) == ""
  }
}

test "on 80 by 24 the stems of ㅔ in 세 and 네, and the posts of ㅍ in 피, are two" {
  var window = Window.new([
    each("사과는 세 개 참외는 네 개!", "사과는 네 개 참외는 세 개!", "따뜻한 커피 한 잔 더 어때?"),
  ])
  window.write_page()
  expect_both_verticals(edit window)
}

test "on 80 by 24 every ㅔ has two stems, and ㅍ beside an upright vowel two posts, on a full line" {
  set_time_limit(120s)
  (final, mark) = (each(Final.all), each("", "?"))
  syllables = (
    Initial.all.map(initial => Syllable { initial, medial: :e, final })
      + Medial.all.map(medial => Syllable { initial: :p, medial, final })
  ).map(syllable => "{syllable.symbol()}")

  // The lines have from none to four spaces, so that the syllables come in each of the small sizes.
  for page, ten in syllables.chunks(10).list() {
    spaces = (Int(final) + page) % 5
    lines = ten.chunks(5).map(five => five[..=spaces].join(" ") + five[spaces + 1..].join(""))
    var window = Window.new([lines.join(" ") + mark])
    window.write_page()
    expect_both_verticals(edit window)
  }
}

type Fewer = Int where 0 <= it <= 9

test "on 80 by 24 ㅔ has two stems and ㅍ two posts on any page, however the weather changes" (
  drawn: [Syllable; 10],
  is_e: TenBools,
  has_space: TenBools,
  left_out: Fewer,
  mark: EndMark?,
  spells: Spells,
) {
  set_time_limit(120s)
  syllables = List.filled_by(10 - left_out, index => if is_e[index] {
    Syllable { ..drawn[index], medial: :e }
  } else {
    Syllable { ..drawn[index], initial: :p }
  })

  var window = Window.new([phrase_of(syllables, has_space, mark)])
  window.write_page_in(ticks => spells.at(ticks))
  expect_both_verticals(edit window)
}

// Whether the ㄹ of 월 shows three bars, for at least half of the way between its ends. Any other
// syllable passes.
fn shows_three_bars(screen: Screen, square: Square) -> Bool {
  if square.syllable.symbol() != '월' { return true }
  strokes = square.strokes().last_items(3)
  (left, top) = screen.pixel_at(strokes[0].path[0])
  middle = screen.pixel_at(strokes[1].path[0]).1
  (right, bottom) = screen.pixel_at(strokes[2].path[2])
  columns = List.filled_by(right - left - 1, across => screen.column(left + 1 + across))
  2 * columns.count(column => is_parted(column, top, middle) and is_parted(column, middle, bottom))
    >= columns.size
}

fn expect_three_bars_in_each_wol(edit window: Window, half: Half = :upper) {
  for palette in [ColorSupport.true_color, :no_color] {
    expect screen_of(edit window, palette, half).syllables_failing(shows_three_bars) == ""
  }
}

test "on 80 by 24 the ㄹ of 월 has three bars, or it would read as 웜" {
  var window = Window.new([each("월요일은 쉽니다", "월요일은 쉽니다.", "삼월 휴무", "월요일")])
  for half in [Half.upper, :lower] {
    window.write_page()
    expect_three_bars_in_each_wol(edit window, half)
  }
}

// Every line of up to four syllables with at most one space.
const roomy_lines = [
  "월", "월월", "월 월", "월월월", "월 월월", "월월 월", "월월월월", "월 월월월", "월월 월월",
  "월월월 월",
]

fn has_roomy_lines(page: Page) -> Bool {
  page.lines.all(line => line.size <= 2 and line.sum(word => word.size) <= 4)
}

test "on 80 by 24 월 has three bars in every place on lines of four syllables and a space" {
  set_time_limit(120s)
  (upper, mark) = (each(roomy_lines), each(none, some(EndMark.question)))
  for lower in [""][..] + roomy_lines[..] {
    var window = Window.new([with_mark("{upper} {lower}", mark)])
    if not has_roomy_lines(window.pages[0]) { continue }
    for half in Half.all[..if lower == "" { 2 } else { 1 }] {
      window.write_page()
      expect_three_bars_in_each_wol(edit window, half)
    }
  }
}

test "on 80 by 24 a large 월 has three bars, though the weather swings between the extremes" {
  var window = Window.new(["월월월"])
  swings = Spells { first: mildest, later: [fiercest] }
  window.write_page_in(ticks => swings.at(ticks, ticks_a_spell: 19))
  expect_three_bars_in_each_wol(edit window)
}

type RoomyLine = Int where 0 <= it < roomy_lines.size

test "on 80 by 24 월 has three bars on such lines, however the weather changes" (
  lines: [RoomyLine; 2],
  mark: EndMark?,
  spells: Spells,
) {
  set_time_limit(120s)
  var window = Window.new([with_mark(lines.map(line => roomy_lines[line]).join(" "), mark)])
  if not has_roomy_lines(window.pages[0]) { return }
  window.write_page_in(ticks => spells.at(ticks))
  expect_three_bars_in_each_wol(edit window)
}

// A stroke can still be made out if it's darker than bare stone by more than this.
const faintly_darker = 0.15

// Whether the pixel at a point, or one within a cell of it, is at least faintly dark.
fn is_damp_near(screen: Screen, point: Point) -> Bool {
  [(-1.0, -1.0), (1.0, -1.0), (0.0, 0.0), (-1.0, 1.0), (1.0, 1.0)].any(((right, down)) => {
    (x, y) = screen.pixel_at(Point { x: point.x + right, y: point.y + down })
    screen.pixels.get(y) is some(row) and row.get(x) is some(dark) and dark > faintly_darker
  })
}

// Whether a stroke is seen for four fifths of its length. Its very tip may be too fine.
fn is_seen(screen: Screen, stroke: Stroke) -> Bool {
  var seen = 0.0, unseen = 0.0
  for index in 1..stroke.path.size {
    (from, to) = (stroke.path[index - 1], stroke.path[index])
    for part in 0..8 {
      if is_damp_near(screen, from.toward(to, (F64(part) + 0.5) / 8.0)) {
        seen += from.distance_to(to)
      } else {
        unseen += from.distance_to(to)
      }
    }
  }

  seen >= 4.0 * unseen
}

fn shows_every_stroke(screen: Screen, square: Square) -> Bool {
  square.strokes().all(stroke => is_seen(screen, stroke))
}

test "every stroke of a whole page is on the screen, in any weather and colors, from 80 by 24 up" (
  syllables: [Syllable; 10],
  has_space: TenBools,
  mark: EndMark?,
  spells: Spells,
  more_columns: Extra,
  more_rows: Extra,
) {
  set_time_limit(120s)
  var window = Window.new([phrase_of(syllables, has_space, mark)])
  window.write_page_in(ticks => spells.at(ticks))
  for size in [(80, 24), (100 + more_columns, 30 + more_rows)] {
    window.session.resize(size)
    for palette in [ColorSupport.true_color, :ansi256, :no_color] {
      expect screen_of(edit window, palette).syllables_failing(shows_every_stroke) == ""
    }
  }
}

test "별 doesn't read as 벌 if the breeze drops with a petal on it" {
  var window = Window.new(["봄 비 눈 꽃 달 별 산 강 숲 길"])
  for _ in 0..100 { window.tick() }
  _ = window.after_keys("\x1b[D")
  while window.studio().writing is not none { window.tick() }
  expect_both_short_strokes(edit window, (80, 24))
}

// How the ㅓ or ㅔ of a syllable with ㅝ or ㅞ looks, in pixels. `overhang` is how far its stems
// show below the short stroke, and `is_clear` is whether plainly lighter stone lies between that
// stroke and the final consonant.
data Eo { thickness: Int, overhang: Int, is_clear: Bool }

fn eo_in(screen: Screen, square: Square) -> Eo? {
  if square.syllable.medial is not :weo | :we { return none }
  strokes = square.strokes()
  vowel = strokes.filter(stroke => stroke.letter is :upright(_))
  (x, y) = screen.pixel_at(vowel[0].path[0].toward(vowel[0].path[1], 0.5))
  top = y + 1 - run_length(up => screen.is_dark(x, y - up))
  under = y + run_length(down => screen.is_dark(x, y + down))

  // The final consonant doesn't count as part of a stem, so only rows above it do.
  after_vowel = (strokes.find_last_where(stroke => stroke.letter is :upright(_)) else 0) + 1
  final_rows =
    strokes[after_vowel..].flat_map(stroke => stroke.path.map(at => screen.pixel_at(at).1))
  final_top = final_rows.min() else screen.pixels.size
  overhangs = vowel[1..].map(stem => {
    column = screen.pixel_at(stem.path[1]).0
    run_length(down => {
      row = under + down
      row < final_top
        and not screen.is_dark(x, row)
        and any near in column - 1..=column + 1 { screen.is_dark(near, row) }
    })
  })

  Eo {
    thickness: under - top,
    overhang: overhangs.min() else panic("no stem"),
    is_clear: any row in y + 1..final_top {
      screen.pixels[row][x] < screen.pixels[y][x] - plainly_darker
    },
  }
}

// Whether it's clear of the final consonant, and overhangs at all. A syllable with neither ㅝ nor
// ㅞ passes this and the next.
fn shows_overhang(screen: Screen, square: Square) -> Bool {
  eo = eo_in(screen, square) else return true
  eo.is_clear and eo.overhang > 0
}

fn shows_plain_overhang(screen: Screen, square: Square) -> Bool {
  eo = eo_in(screen, square) else return true
  eo.is_clear and eo.overhang >= eo.thickness > 0
}

test "the ㅓ of 월 and 원 isn't a corner, and doesn't lie on the final consonant" {
  (text, size) = each(
    ("월 뭘 권", (160, 46)),
    ("원 웬 웹", (160, 46)),
    ("훨훨", (160, 46)),
    ("워 웨", (160, 46)),
    ("월요일", (80, 24)),
  )
  var window = Window.new([text], size)
  window.write_page()
  expect screen_of(edit window, :true_color).syllables_failing(shows_plain_overhang) == ""
}

test "on 160 by 46 every ㅝ and ㅞ is plain, on two lines of three" {
  set_time_limit(120s)
  (final, mark) = (each(Final.all), each("", "?"))
  syllables = [Medial.weo, :we].flat_map(medial => {
    Initial.all.map(initial => "{Syllable { initial, medial, final }.symbol()}")
  })

  for six in syllables.chunks(6) {
    var window = Window.new([(six + syllables)[..6].join(" ") + mark], (160, 46))
    window.write_page()
    for palette in [ColorSupport.true_color, :no_color] {
      expect screen_of(edit window, palette).syllables_failing(shows_plain_overhang) == ""
    }
  }
}

test "on 160 by 46 ㅝ and ㅞ show on any page in any weather, and are plain on lines of three" (
  drawn: UpToTen,
  is_we: TenBools,
  has_space: TenBools,
  mark: EndMark?,
  spells: Spells,
) {
  set_time_limit(120s)
  syllables = List.filled_by(drawn.size, index => {
    Syllable { ..drawn[index], medial: if is_we[index] { :we } else { :weo } }
  })

  var window = Window.new([phrase_of(syllables, has_space, mark)], (160, 46))
  window.write_page_in(ticks => spells.at(ticks))
  screen = screen_of(edit window, :true_color)
  expect screen.syllables_failing(shows_overhang) == ""
  if window.pages[0].lines.all(line => line.sum(word => word.size) <= 3) {
    expect screen.syllables_failing(shows_plain_overhang) == ""
  }
}

// The size of a dark shape in pixels, and its lowest row.
data Blot { width: Int, height: Int, foot: Int }

// The dark shapes to the right of a square, from the top down. Only what lies beyond a column of
// lighter stone counts, so nothing does if it touches the syllable.
fn blots_beside(screen: Screen, square: Rect) -> List<Blot> {
  (edge, top) = screen.pixel_at(Point { x: square.right, y: square.top })
  bottom = screen.pixel_at(Point { x: square.right, y: square.bottom + 1.0 }).1
  rows = screen.pixels[top..=min(bottom, screen.pixels.size - 1)]
  gap = edge
    + run_length(right => rows.any(row => (row.get(edge + right) else 0.0) > plainly_darker))
  var blots = List<Blot>(), y = top
  for run in rows.chunks_by(row => row[gap..].any(dark => dark > plainly_darker)) {
    y += run.size
    columns =
      List.filled_by(run[0].size - gap, right => run.any(row => row[gap + right] > plainly_darker))
    first = columns.find(true) else continue
    last = columns.find_last_where(is_dark => is_dark) else first
    blots.push(Blot { width: last - first + 1, height: run.size, foot: y - 1 })
  }

  blots
}

// What a passerby would take the end of the page for. This doesn't look at the mark's own strokes.
fn mark_on(screen: Screen) -> Text {
  square = (screen.squares.last() else panic("no squares")).rect
  top = screen.pixel_at(Point { x: square.right, y: square.top }).1

  // This is the row in which a final consonant ends.
  foot = screen.pixel_at(square.place(Point { x: 100.0, y: 94.0 })).1
  side = foot - top
  blots = blots_beside(screen, square)
  dot = blots.last() else return ""
  is_dot = dot.width * dot.height >= 2 and 3 * max(dot.width, dot.height) <= side + 2
  is_at_foot = dot.foot - dot.height <= foot <= dot.foot + 1
  if not (is_dot and is_at_foot) { return "{blots}" }
  match blots {
    [_] => "."
    [tall, _] if 2 * tall.height >= side and 2 * tall.width < tall.height => "!"
    [tall, _] if 2 * tall.height >= side and 2 * tall.width > tall.height and tall.width >= 4 => "?"
    else => "{blots}"
  }
}

test "on 80 by 24 a mark is seen to the right of its phrase, on either half of the stone" {
  (text, mark) =
    each(("물", "!"), ("누구요", "?"), ("고맙다", "."), ("어서 오세요", "!"), ("불", ""))
  var window = Window.new([text + mark])
  for half in [Half.upper, :lower] {
    window.write_page()
    for palette in [ColorSupport.true_color, :ansi256, :no_color] {
      expect mark_on(screen_of(edit window, palette, half)) == mark
    }
  }
}

test "a mark is clear of the widest syllables and can be told, on a line of any width" {
  set_time_limit(120s)
  (mark, count, level) = (each("!", "?", "."), each(1..=5), each(0, max_level))
  for spaces in 0..count {
    for last in ["예", "야", "요"] {
      var window =
        Window.new(["가 ".repeat(spaces) + "가".repeat(count - spaces - 1) + last + mark])
      window.studio().weather = sun_and_breeze(level)
      window.write_page()
      for palette in [ColorSupport.true_color, :no_color] {
        expect mark_on(screen_of(edit window, palette)) == mark
      }
    }
  }
}

test "a hook is clear of its syllable under the most crowded line" {
  var window = Window.new(["봄 비 눈 꽃 달 별 산 강 숲 {each("예", "야")}?"])
  level = each(0, max_level)
  window.studio().weather = sun_and_breeze(level)
  window.write_page()
  expect mark_on(screen_of(edit window, each(ColorSupport.true_color, :no_color))) == "?"
}

test "a dot is more than a speck under a heavy stroke" {
  var window = Window.new(["믯켲 쑤무!"])
  spells = Spells { first: mildest, later: [Weather { sun: 1, breeze: 0 }] }
  window.write_page_in(ticks => spells.at(ticks))
  expect mark_on(screen_of(edit window, each(ColorSupport.true_color, :ansi256, :no_color))) == "!"
}

test "a heavy stroke above a light dot isn't a hook" {
  var window = Window.new(["쀐 쵄!"], each((80, 24), (100, 30)))
  spells = Spells { first: Weather { sun: 2, breeze: 0 }, later: [sun_and_breeze(2), mildest] }
  window.write_page_in(ticks => spells.at(ticks))
  expect mark_on(screen_of(edit window, each(ColorSupport.true_color, :ansi256, :no_color))) == "!"
}

test "a mark can be told on any page, in any weather and colors, from 80 by 24 up" (
  syllables: UpToTen,
  has_space: TenBools,
  mark: EndMark,
  spells: Spells,
  more_columns: Extra,
  more_rows: Extra,
) {
  set_time_limit(120s)
  last_part = phrase.pages(phrase_of(syllables, has_space, mark)).last() else panic("no page")
  var window = Window.new([last_part.text()])
  window.write_page_in(ticks => spells.at(ticks))
  for size in [
    (80, 24),
    (80 + more_columns, 24 + more_rows),
    (100 + more_columns, 30 + more_rows),
  ] {
    window.session.resize(size)
    for palette in [ColorSupport.true_color, :ansi256, :no_color] {
      expect mark_on(screen_of(edit window, palette)) == "{mark.symbol}"
    }
  }
}
