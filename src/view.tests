// The Window that all the tests of the screen use, and the tests of the status line.
import ./helpers { noon, sun_and_breeze }
import ./notice
import ./phrase { Page }
import ./turns { Turns }
import ./weather { Weather }

pub data Window { pages: List<Page>, scene: Scene, session: ui.Session }

pub fn Window.new(phrases: [Str], size: (Int, Int) = (80, 24)) -> Window {
  parts: List<notice.Parts> = phrases.map(text => phrase.pages(text))
  scene = Scene.new(Studio.new(Turns.of_phrases(parts)))
  var window = Window {
    pages: parts.flat_map(pages => pages),
    scene,
    session: ui.Session.new(size),
  }

  _ = window.text()
  window
}

pub fn Window.studio(self) -> edit Studio { @scene.studio }

pub fn Window.in_force(self) -> InForce? { @scene.in_force }

// Lets a tick pass without drawing it.
pub fn Window.tick(edit self) { @scene.tick(noon) }

pub fn Window.frame(edit self, palette: ColorSupport) -> tui.Frame {
  edit scene = @scene
  @session.render((edit provider) => with ui.View = edit provider {
    show(edit scene, noon, palette)
  })
}

pub fn Window.text(edit self) -> Text { @frame(:no_color).text() }

pub fn Window.after_keys(edit self, keys: Str) -> Text {
  @session.send_keys(keys)
  @text()
}

// Lets ticks pass until the screen has this text.
pub fn Window.wait_for(edit self, wanted: Str) -> Text {
  for _ in 0..2000 {
    @session.advance(weather.tick)
    text = @text()
    if text.contains(wanted) { return text }
  }

  panic("it never showed {wanted}")
}

// Writes the next page without drawing it, and stops at the tick when it's whole.
pub fn Window.write_page(edit self) {
  steady = @scene.studio.weather
  @write_page_in(_ => steady)
}

// `weather_at` is given the number of ticks since the page began.
pub fn Window.write_page_in(edit self, weather_at: fn(Int) -> Weather) {
  @scene.studio.weather = weather_at(0)
  while @scene.studio.writing is none { @tick() }
  var ticks = 0
  while @scene.studio.writing is not none {
    ticks += 1
    @scene.studio.weather = weather_at(ticks)
    @tick()
  }
}

test "the brush dips, writes each letter in turn, and waits" {
  var window = Window.new(["물"], (60, 8))
  expect window.wait_for("물  dipping").contains("brush ░░░░░░░░░░")
  expect window.wait_for("writing ㅁ, slow and firm").contains("brush ██████████")
  _ = window.wait_for("writing ㅜ")
  _ = window.wait_for("writing ㄹ")
  expect window.wait_for("물  waiting for the stone to dry").contains("▓")
}

test "the status line names a mark as it names a letter" {
  mark = each("!", "?", ".")
  var window = Window.new(["물{mark}"])
  for letter in ["ㅁ", "ㅜ", "ㄹ", mark] { _ = window.wait_for("물{mark}  writing {letter}, ") }
  expect window.wait_for("waiting").lines()[22] == " 물{mark}  waiting for the stone to dry"
}

test "on 80 columns the caption has the whole phrase, beside all that the brush is doing" {
  text =
    each("새해 복 많이 받으세요", "봄 비 눈 꽃 달 별 산 강 숲 길", "뷁 뷁 뷁 뷁 뷁 뷁 뷁 뷁 뷁 뷁")
  caption = text + each("", "?")
  gap = if caption.char_count() == 20 { " " } else { "  " }
  var window = Window.new([caption])
  level = each(0, max_level)
  window.studio().weather = sun_and_breeze(level)
  window.tick()
  var seen = Set<Text>()
  while window.studio().writing is some(writing) {
    (doing, held) = (activity(writing), gauge(writing.brush))
    if seen.add(doing) {
      status = window.text().lines()[22]
      expect status.starts_with(" {caption}{gap}{doing} ")
      expect status.contains(" brush {held}")
    }

    window.tick()
  }
}

test "the writing carries on through a resize" {
  var window = Window.new(["물"], (60, 8))
  _ = window.wait_for("writing ㅜ")
  window.session.resize(each((1, 1), (3, 2), (200, 60)))
  _ = window.text()
  window.session.resize((60, 8))
  expect window.text().contains("writing ㅜ") and window.text().contains("▓")
}
