import ./phrase

const noon = TimeOfDay { hour: 12, minute: 0, second: 0, ms: 0 }

type Window { scene: Scene, session: ui.Session }

fn Window.new(phrases: [Str], size: (Int, Int) = (80, 24)) -> Window {
  pages = phrases.flat_map(text => phrase.pages(text))
  var window = Window { scene: Scene.new(Studio.new(pages)), session: ui.Session.new(size) }
  _ = window.text()
  window
}

fn Window.text(edit self) -> Text {
  edit scene = @scene
  frame = @session.render((edit provider) => with ui.View = edit provider {
    show(edit scene, noon, :no_color)
  })

  frame.text()
}

fn Window.after_keys(edit self, keys: Str) -> Text {
  @session.send_keys(keys)
  @text()
}

// Lets ticks pass until the screen has this text.
fn Window.wait_for(edit self, wanted: Str) -> Text {
  for _ in 0..2000 {
    @session.advance(weather.tick)
    text = @text()
    if text.contains(wanted) { return text }
  }

  panic("it never showed {wanted}")
}

test "the brush dips, writes each letter in turn, and waits" {
  var window = Window.new(["물"], (60, 8))
  expect window.wait_for("물  dipping").contains("brush ░░░░░░░░░░")
  expect window.wait_for("writing ㅁ, slow and firm").contains("brush ██████████")
  _ = window.wait_for("writing ㅜ")
  _ = window.wait_for("writing ㄹ")
  expect window.wait_for("물  waiting for the stone to dry").contains("▓")
}

test "on 80 columns the caption has the whole phrase, beside all that the brush is doing" {
  text =
    each("새해 복 많이 받으세요", "봄 비 눈 꽃 달 별 산 강 숲 길", "뷁 뷁 뷁 뷁 뷁 뷁 뷁 뷁 뷁 뷁")
  var window = Window.new([text])
  level = each(0, max_level)
  window.scene.studio.weather = weather.Weather { sun: level, breeze: level }
  window.scene.tick(noon)
  var seen = Set<Text>()
  while window.scene.studio.writing is some(writing) {
    (doing, held) = (activity(writing), gauge(writing.brush))
    if seen.add(doing) {
      status = window.text().lines()[22]
      expect status.starts_with(" {text}  {doing} ")
      expect status.contains(" brush {held}")
    }

    window.scene.tick(noon)
  }
}

test "the arrows change the sun and the breeze, as far as they go" {
  var window = Window.new([])
  expect window.text().contains("sun ●●○○   ←→ breeze ●○○○   q quit")
  expect window.after_keys("\x1b[A\x1b[C").contains("sun ●●●○   ←→ breeze ●●○○")
  expect window.after_keys("\x1b[A\x1b[D".repeat(5)).contains("sun ●●●●   ←→ breeze ○○○○")
  expect window.after_keys("\x1b[B\x1b[C".repeat(5)).contains("sun ○○○○   ←→ breeze ●●●●")
}

test "t changes to the time, and back" {
  var window = Window.new(["물"], (60, 8))
  expect window.text().contains("t time next")
  expect window.after_keys(each("t", "ㅅ")).contains("t phrase next")
  _ = window.wait_for("열두 시 정각")
  expect window.after_keys("t").contains("t time next")
}

test "q quits, on either keyboard" {
  var window = Window.new([])
  _ = window.after_keys(each("q", "ㅂ"))
  expect window.session.has_quit()
}

test "the writing carries on through a resize" {
  var window = Window.new(["물"], (60, 8))
  _ = window.wait_for("writing ㅜ")
  window.session.resize(each((1, 1), (3, 2), (200, 60)))
  _ = window.text()
  window.session.resize((60, 8))
  expect window.text().contains("writing ㅜ") and window.text().contains("▓")
}
