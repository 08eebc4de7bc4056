// No stroke of a whole page is missing from the screen.
import colors { ColorSupport }
import /src/block { Stroke }
import /src/end_mark { EndMark }
import /src/geometry { Point }
import /src/hangul { Syllable }
import /src/helpers { Spells, TenBools, phrase_of }
import /src/layout { Square }
import /src/view { Window }
import /src/weather { Weather }
import ./screen { Extra, Screen, plainly_darker, screen_of }

// A stroke can still be made out if it's darker than bare stone by more than this.
const faintly_darker = 0.15

// Whether the pixel at a point, or one within a cell of it, is at least faintly dark.
fn is_damp_near(screen: Screen, point: Point) -> Bool {
  [(-1.0, -1.0), (1.0, -1.0), (0.0, 0.0), (-1.0, 1.0), (1.0, 1.0)].any(((right, down)) => {
    (x, y) = screen.pixel_at(Point { x: point.x + right, y: point.y + down })
    screen.pixels.get(y) is some(row) and row.get(x) is some(dark) and dark > faintly_darker
  })
}

// Whether a stroke is seen for four fifths of its length. Its very tip may be too fine.
fn is_seen(screen: Screen, stroke: Stroke) -> Bool {
  var seen = 0.0, unseen = 0.0
  for index in 1..stroke.path.size {
    (from, to) = (stroke.path[index - 1], stroke.path[index])
    for part in 0..8 {
      if is_damp_near(screen, from.toward(to, (F64(part) + 0.5) / 8.0)) {
        seen += from.distance_to(to)
      } else {
        unseen += from.distance_to(to)
      }
    }
  }

  seen >= 4.0 * unseen
}

fn shows_every_stroke(screen: Screen, square: Square) -> Bool {
  square.strokes().all(stroke => is_seen(screen, stroke))
}

test "every stroke of a whole page is on the screen, in any weather and colors, from 80 by 24 up" (
  syllables: [Syllable; 10],
  has_space: TenBools,
  mark: EndMark?,
  spells: Spells,
  more_columns: Extra,
  more_rows: Extra,
) {
  set_time_limit(120s)
  var window = Window.new([phrase_of(syllables, has_space, mark)])
  window.write_page_in(ticks => spells.at(ticks))
  for size in [(80, 24), (100 + more_columns, 30 + more_rows)] {
    window.session.resize(size)
    for palette in [ColorSupport.true_color, :ansi256, :no_color] {
      expect screen_of(edit window, palette).syllables_failing(shows_every_stroke) == ""
    }
  }
}

test "on 80 by 24 the ㅗ of 복 has its post, or the greeting would read 븍" {
  var window = Window.new(["새해 복 많이 받으세요"])
  window.write_page()
  screen = screen_of(edit window, each(ColorSupport.true_color, :no_color))
  strokes = screen.squares[2].strokes()
  [post, _] = strokes.filter(stroke => stroke.letter is :flat(:o)) else panic("ㅗ has two strokes")
  (x, foot) = screen.pixel_at(post.path[1])
  expect screen.pixels[foot - 1][x] > screen.pixels[foot - 1][x + 2] + plainly_darker
}

test "without color, the ㅗ of 회 has its post, or 회사 would read 희사" {
  var window = Window.new(["우리 회사 이야기"])
  window.write_page()
  screen = screen_of(edit window, :no_color)
  strokes = screen.squares[2].strokes()
  [post, _] = strokes.filter(stroke => stroke.letter is :flat(:o)) else panic("ㅗ has two strokes")
  (x, foot) = screen.pixel_at(post.path[1])
  expect any near in x - 1..=x + 1 { screen.is_dark(near, foot - 1) }
}

test "without color, the ㅊ of 좇 has its top stroke, or it would read as ㅈ" {
  var window = Window.new(["좇 아 가 는 길 위에 핀 꽃"])
  window.studio().weather = Weather { sun: 2, breeze: 0 }
  window.write_page()
  screen = screen_of(edit window, :no_color)
  strokes = screen.squares[0].strokes()
  top = strokes.first_where(stroke => stroke.letter is :consonant(:chieut)) else panic("no ㅊ")
  (x, y) = screen.pixel_at(top.path[0].toward(top.path[1], 0.5))
  expect screen.is_dark(x, y)
}
