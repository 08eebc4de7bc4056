// What the window does when its file of notices changes.
import io
import ./notice_file { BadLine }
import ./view { Window }
import ./watch { InForce }

fn window_of(text: Str) -> Window {
  var window = Window.new([])
  window.scene.follow(InForce.new(notice_file.parse(text)))
  window
}

fn change_file(edit window: Window, change: fn(edit InForce)) {
  var latest = window.in_force() else panic("it has no file")
  change(edit latest)
  window.scene.follow(latest)
}

fn save(edit window: Window, text: Str) {
  file = notice_file.parse(text)
  change_file(edit window, (edit latest) => latest.accept(file))
}

// Stops as the last of `count` more pages begins, and returns their captions.
fn next_captions(edit window: Window, count: Size) -> Text {
  var captions = List<Text>()
  for _ in 0..count {
    while window.studio().writing is not none { window.tick() }
    while window.studio().writing is none { window.tick() }
    captions.push(window.studio().caption)
  }

  captions.join(", ")
}

test "a new file starts from the top, once the notice that has begun is finished" {
  var window = window_of("물\ntime\n여러분 안녕하십니까")
  expect next_captions(edit window, 3) == "물, 열두 시 정각, 여러분"
  for _ in 0..100 { window.tick() }
  before = window.text()
  save(edit window, "봄\n꽃")
  expect window.text() == before
  expect next_captions(edit window, 4) == "안녕하십니까, 봄, 꽃, 봄"
}

test "the same text keeps the turn, even after a bad file, and any other text doesn't" {
  var window = window_of("봄\n꽃\n눈")
  expect next_captions(edit window, 1) == "봄"
  change_file(edit window, (edit latest) => latest.reject(:too_large))
  save(edit window, "봄\r\n꽃\r\n눈\r\n")
  expect next_captions(edit window, 1) == "꽃"
  save(edit window, "봄\n꽃\n눈\n# a comment")
  expect next_captions(edit window, 1) == "봄"
}

test "t works while the file is empty, and outlasts a change to it" {
  var window = window_of("")
  expect window.text().contains("t time next")
  expect window.after_keys("t").contains("t notice next")
  save(edit window, "물")
  expect next_captions(edit window, 1) == "열두 시 정각"
  expect window.after_keys("t").contains("t time next") and next_captions(edit window, 1) == "물"
}

test "on 80 by 24 a warning stands beside all the keys until it's mended, and moves nothing else" {
  (problem, words) = each(
    (watch.Problem.bad_line(BadLine { number: 2, fault: :no_condition }), "file line 2 is bad"),
    (:bad_line(BadLine { number: 100_000, fault: :not_utf8 }), "file line 100000 is bad"),
    (:unreadable(io.error("notices.txt", :missing)), "file can't be read"),
    (:too_large, "file is too large"),
  )
  var window = window_of("새해 복 많이 받으세요")
  window.write_page()
  before = window.after_keys("t")
  change_file(edit window, (edit latest) => latest.reject(problem))
  warned = window.text()
  expect warned.lines()[..23] == before.lines()[..23]
  expect warned.lines()[23] == " {words} {before.lines()[23]}"
  save(edit window, "새해 복 많이 받으세요")
  expect window.text() == before
}
