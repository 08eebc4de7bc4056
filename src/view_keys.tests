// What each key does, as the screen shows it.
import ./view { Window }
import ./weather

test "the arrows change the sun and the breeze, as far as they go" {
  var window = Window.new([])
  expect window.text().contains("sun ●●○○   ←→ breeze ●○○○   q quit")
  expect window.after_keys("\x1b[A\x1b[C").contains("sun ●●●○   ←→ breeze ●●○○")
  expect window.after_keys("\x1b[A\x1b[D".repeat(5)).contains("sun ●●●●   ←→ breeze ○○○○")
  expect window.after_keys("\x1b[B\x1b[C".repeat(5)).contains("sun ○○○○   ←→ breeze ●●●●")
}

test "t changes to the time, and back" {
  var window = Window.new(["물"], (60, 8))
  expect window.text().contains("t time next")
  expect window.after_keys(each("t", "ㅅ")).contains("t phrase next")
  _ = window.wait_for("열두 시 정각")
  expect window.after_keys("t").contains("t time next")
}

test "q quits, on either keyboard" {
  var window = Window.new([])
  _ = window.after_keys(each("q", "ㅂ"))
  expect window.session.has_quit()
}

// Writes the next page, and presses the keys when `key_tick` ticks of it have passed. Returns how
// many it took, and the status line as each stroke after the keys was begun.
fn write_page_with(edit window: Window, keys: Str, key_tick: Int) -> (Int, List<Text>) {
  while window.studio().writing is none { window.tick() }
  var ticks = 0, statuses = List<Text>(), last_seen = -1
  while window.studio().writing is some(writing) {
    stroke = writing.finished
    is_new = ticks >= key_tick and stroke != last_seen and writing.plan?.dip_ticks == 0
    if ticks == key_tick { _ = window.after_keys(keys) }
    if is_new {
      statuses.push(window.text().lines()[22])
      last_seen = stroke
    }

    window.tick()
    ticks += 1
  }

  (ticks, statuses)
}

test "turning up the sun halfway hurries the brush, which is slow if no key is pressed" {
  (text, halfway, usual, least_gain) =
    each(("물로 쓴 글씨", 11s, 21_880ms, 1s), ("어서 오세요!", 6s, 12_600ms, weather.tick))
  var left_alone = Window.new([text]), sunny = Window.new([text])
  (usual_ticks, usual_statuses) = write_page_with(edit left_alone, "", 0)
  expect weather.tick * usual_ticks == usual
  expect usual_statuses.all(status => status.contains(", slow and "))

  (ticks, statuses) = write_page_with(edit sunny, "\x1b[A\x1b[A", halfway.ms() / weather.tick.ms())
  expect statuses[1..].all(status => status.contains("writing") and not status.contains("slow"))
  expect weather.tick * ticks <= usual - least_gain
}

test "turning up the breeze halfway, and not the sun, leaves the brush slow" {
  var window = Window.new(["물로 쓴 글씨"])
  (ticks, statuses) = write_page_with(edit window, "\x1b[C".repeat(3), 11s.ms() / weather.tick.ms())
  expect window.text().contains("sun ●●○○   ←→ breeze ●●●●")
  expect not statuses.is_empty() and statuses.all(status => status.contains(", slow and "))
  expect weather.tick * ticks == 22_680ms
}

test "after the keys turn the weather down to nothing, the clock goes on and the controls stay" {
  var window = Window.new([])
  _ = window.after_keys("\x1b[A\x1b[C".repeat(4))
  for _ in 0..150 { window.tick() }
  _ = window.after_keys("\x1b[B\x1b[D".repeat(4))
  window.write_page()
  for _ in 0..1500 {
    if window.studio().writing is none { window.tick() }
  }

  expect window.text().contains("열두 시 정각  dipping")
  expect window.text().contains("sun ○○○○   ←→ breeze ○○○○")
}
