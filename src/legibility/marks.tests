// The three marks can be told apart, and are clear of the last syllable.
import colors { ColorSupport }
import /src/end_mark { EndMark }
import /src/geometry { Point, Rect }
import /src/helpers { Spells, TenBools, UpToTen, mildest, phrase_of, sun_and_breeze }
import /src/layout { Half }
import /src/phrase
import /src/view { Window }
import /src/weather { Weather, max_level }
import ./screen { Extra, Screen, plainly_darker, run_length, screen_of }

// The size of a dark shape in pixels, and its lowest row.
data Blot { width: Int, height: Int, foot: Int }

// The dark shapes to the right of a square, from the top down. Only what lies beyond a column of
// lighter stone counts, so nothing does if it touches the syllable.
fn blots_beside(screen: Screen, square: Rect) -> List<Blot> {
  (edge, top) = screen.pixel_at(Point { x: square.right, y: square.top })
  bottom = screen.pixel_at(Point { x: square.right, y: square.bottom + 1.0 }).1
  rows = screen.pixels[top..=min(bottom, screen.pixels.size - 1)]
  gap = edge
    + run_length(right => rows.any(row => (row.get(edge + right) else 0.0) > plainly_darker))
  var blots = List<Blot>(), y = top
  for run in rows.chunks_by(row => row[gap..].any(dark => dark > plainly_darker)) {
    y += run.size
    columns =
      List.filled_by(run[0].size - gap, right => run.any(row => row[gap + right] > plainly_darker))
    first = columns.find(true) else continue
    last = columns.find_last_where(is_dark => is_dark) else first
    blots.push(Blot { width: last - first + 1, height: run.size, foot: y - 1 })
  }

  blots
}

// What a passerby would take the end of the page for. This doesn't look at the mark's own strokes.
fn mark_on(screen: Screen) -> Text {
  square = (screen.squares.last() else panic("no squares")).rect
  top = screen.pixel_at(Point { x: square.right, y: square.top }).1

  // This is the row in which a final consonant ends.
  foot = screen.pixel_at(square.place(Point { x: 100.0, y: 94.0 })).1
  side = foot - top
  blots = blots_beside(screen, square)
  dot = blots.last() else return ""
  is_dot = dot.width * dot.height >= 2 and 3 * max(dot.width, dot.height) <= side + 2
  is_at_foot = dot.foot - dot.height <= foot <= dot.foot + 1
  if not (is_dot and is_at_foot) { return "{blots}" }
  match blots {
    [_] => "."
    [tall, _] if 2 * tall.height >= side and 2 * tall.width < tall.height => "!"
    [tall, _] if 2 * tall.height >= side and 2 * tall.width > tall.height and tall.width >= 4 => "?"
    else => "{blots}"
  }
}

test "on 80 by 24 a mark is seen to the right of its phrase, on either half of the stone" {
  (text, mark) =
    each(("물", "!"), ("누구요", "?"), ("고맙다", "."), ("어서 오세요", "!"), ("불", ""))
  var window = Window.new([text + mark])
  for half in [Half.upper, :lower] {
    window.write_page()
    for palette in [ColorSupport.true_color, :ansi256, :no_color] {
      expect mark_on(screen_of(edit window, palette, half)) == mark
    }
  }
}

test "a mark is clear of the widest syllables and can be told, on a line of any width" {
  set_time_limit(120s)
  (mark, count, level) = (each("!", "?", "."), each(1..=5), each(0, max_level))
  for spaces in 0..count {
    for last in ["예", "야", "요"] {
      var window =
        Window.new(["가 ".repeat(spaces) + "가".repeat(count - spaces - 1) + last + mark])
      window.studio().weather = sun_and_breeze(level)
      window.write_page()
      for palette in [ColorSupport.true_color, :no_color] {
        expect mark_on(screen_of(edit window, palette)) == mark
      }
    }
  }
}

test "a hook is clear of its syllable under the most crowded line" {
  var window = Window.new(["봄 비 눈 꽃 달 별 산 강 숲 {each("예", "야")}?"])
  level = each(0, max_level)
  window.studio().weather = sun_and_breeze(level)
  window.write_page()
  expect mark_on(screen_of(edit window, each(ColorSupport.true_color, :no_color))) == "?"
}

test "a dot is more than a speck under a heavy stroke" {
  var window = Window.new(["믯켲 쑤무!"])
  spells = Spells { first: mildest, later: [Weather { sun: 1, breeze: 0 }] }
  window.write_page_in(ticks => spells.at(ticks))
  expect mark_on(screen_of(edit window, each(ColorSupport.true_color, :ansi256, :no_color))) == "!"
}

test "a heavy stroke above a light dot isn't a hook" {
  var window = Window.new(["쀐 쵄!"], each((80, 24), (100, 30)))
  spells = Spells { first: Weather { sun: 2, breeze: 0 }, later: [sun_and_breeze(2), mildest] }
  window.write_page_in(ticks => spells.at(ticks))
  expect mark_on(screen_of(edit window, each(ColorSupport.true_color, :ansi256, :no_color))) == "!"
}

test "a mark can be told on any page, in any weather and colors, from 80 by 24 up" (
  syllables: UpToTen,
  has_space: TenBools,
  mark: EndMark,
  spells: Spells,
  more_columns: Extra,
  more_rows: Extra,
) {
  set_time_limit(120s)
  last_part = phrase.pages(phrase_of(syllables, has_space, mark)).last() else panic("no page")
  var window = Window.new([last_part.text()])
  window.write_page_in(ticks => spells.at(ticks))
  for size in [
    (80, 24),
    (80 + more_columns, 24 + more_rows),
    (100 + more_columns, 30 + more_rows),
  ] {
    window.session.resize(size)
    for palette in [ColorSupport.true_color, :ansi256, :no_color] {
      expect mark_on(screen_of(edit window, palette)) == "{mark.symbol}"
    }
  }
}
