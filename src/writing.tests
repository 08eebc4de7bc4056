import time { TimeOfDay }
import ./clock
import ./end_mark { EndMark }
import ./geometry
import ./hangul
import ./helpers {
  Spells, TenBools, UpToTen, all_syllables, fiercest, is_legible, layout_of, mildest, phrase_of,
}
import ./phrase
import ./weather { Level, Weather }

// What happened while a page was written.
data Outcome { stone: Stone, ticks: Int, dips: Int, touches: List<Touch> }

// Writes the page, and checks the brush's rules from outside at every tick.
fn write(page: Layout, weather_at: fn(Int) -> Weather) -> Outcome {
  var writing = Writing.new(page, weather_at(0))
  var outcome = Outcome { stone: Stone.new(), ticks: 0, dips: 0, touches: [] }
  var was_dipping = false
  while writing.plan is some(plan) {
    (touch, held, step) = (plan.touch, writing.brush.held, writing.step)
    needed = plan.steps.sum(dabs => dabs.sum(dab => dab.drops(touch.depth())))
    if plan.dip_ticks == 0 and step == 0 { expect held >= needed }
    if outcome.touches.size == writing.finished { outcome.touches.push(touch) }

    now = weather_at(outcome.ticks)
    outcome.stone.dry(now)
    writing.tick(edit outcome.stone, now)
    outcome.ticks += 1

    is_dipping = writing.brush.held > held
    if is_dipping { expect step == 0 }
    if is_dipping and not was_dipping { outcome.dips += 1 }
    was_dipping = is_dipping
  }

  outcome
}

test "in steady weather a phrase is whole, and stays so for five seconds" {
  page = layout_of(each("물", "안녕하세요", "열한 시 오십구 분"))
  steady = each(mildest, Weather {}, fiercest)
  var stone = write(page, _ => steady).stone
  for _ in 0..125 { stone.dry(steady) }
  expect is_legible(page, stone)
}

test "a phrase is whole even if the weather turns as fierce as it can" {
  page = layout_of("여덟 시 삼십팔 분")
  turn = each(1, 30, 150, 300, 450, 600)
  expect is_legible(page, write(page, tick => if tick < turn { mildest } else { fiercest }).stone)
}

test "ten syllables with spaces are whole if the weather turns fierce after the first stroke" {
  page = layout_of("봄 비 눈 꽃 달 별 산 강 숲 길")
  var writing = Writing.new(page, mildest), stone = Stone.new()
  while not writing.is_whole() {
    now = if writing.finished == 0 { mildest } else { fiercest }
    stone.dry(now)
    writing.tick(edit stone, now)
  }

  expect page.squares.size == 10 and is_legible(page, stone)
}

fn is_within(reach: F64, rect: geometry.Rect, point: geometry.Point) -> Bool {
  rect.left - reach < point.x < rect.right + reach
    and rect.top - reach < point.y < rect.bottom + reach
}

test "ten syllables with spaces don't touch, and none is cut off" {
  page = layout_of("봄 비 눈 꽃 달 별 산 강 숲 길")
  steady = each(mildest, Weather {}, fiercest)
  slab = write(page, _ => steady).stone
  patch = page.patch
  for y in 0..stone.height {
    for x in 0..stone.width {
      if slab.at(x, y).water() == 0 { continue }

      // Four cells are two pixels on a terminal of 80 by 24.
      center = geometry.Point { x: F64(x) + 0.5, y: F64(y) + 0.5 }
      expect page.squares.count(square => is_within(4.0, square.rect, center)) == 1
      expect patch.left < x < patch.right and patch.top < y < patch.bottom
    }
  }
}

fn layouts_of(text: Str) -> List<Layout> {
  phrase.pages(text).map(part => layout.arrange(part, :upper))
}

test "any page is whole in any changing weather" (
  syllables: UpToTen,
  has_space: TenBools,
  mark: EndMark?,
  spells: Spells,
) {
  set_time_limit(120s)
  for page in layouts_of(phrase_of(syllables, has_space, mark)) {
    expect is_legible(page, write(page, tick => spells.at(tick)).stone)
  }
}

// The stroke that the brush is on during a tick, and its pace.
data Beat { stroke: Size, pace: pacing.Pace }

// Has one for each tick that the page takes. The brush never looks at the stone, so it isn't dried.
fn beats(page: Layout, weather_at: fn(Int) -> Weather) -> List<Beat> {
  var writing = Writing.new(page, weather_at(0)), slab = Stone.new(), seen = List<Beat>()
  while writing.plan is some(plan) {
    now = weather_at(seen.size)
    seen.push(Beat { stroke: writing.finished, pace: plan.touch.pace })
    writing.tick(edit slab, now)
  }

  seen
}

// `usual_ticks` is how long the page takes in the starting weather.
fn expect_hurried_by_the_sun(page: Layout, usual_ticks: Int) {
  halfway = usual_ticks / 2
  sunny = beats(page, tick => Weather { sun: if tick < halfway { 2 } else { 4 } })
  expect sunny.all(beat => beat.stroke <= sunny[halfway].stroke or beat.pace is not :slow)
  expect sunny.size < usual_ticks
}

test "every time is written slowly, and hurried if the sun is turned up halfway" {
  set_time_limit(120s)
  hour = each(0..12)
  for minute in 0..60 {
    page = layout.arrange(clock.page(TimeOfDay { hour, minute, second: 0, ms: 0 }), :upper)
    usual = beats(page, _ => Weather {})
    expect usual.all(beat => beat.pace is :slow)
    expect_hurried_by_the_sun(page, usual.size)
  }
}

// The pace of the last stroke, if the sun changes to each of these levels in turn, four seconds
// apart.
fn last_pace(suns: [Level]) -> pacing.Pace {
  seen =
    beats(layout_of("물로 쓴 글씨"), tick => Weather { sun: suns[min(tick / 100, suns.size - 1)] })
  seen[seen.size - 1].pace
}

test last_pace {
  [2, 3]    => :steady
  [4, 2, 4] => :steady
  [2, 4, 3] => :steady
  [2, 4, 2] => :slow
  [0, 2]    => :slow
  [4, 3]    => :slow
  [4]       => :slow
}

test "any page that takes ten seconds or more is hurried if the sun is turned up halfway" (
  syllables: UpToTen,
  has_space: TenBools,
  mark: EndMark?,
) {
  set_time_limit(120s)
  for page in layouts_of(phrase_of(syllables, has_space, mark)) {
    usual_ticks = beats(page, _ => Weather {}).size
    if weather.tick * usual_ticks >= 10s { expect_hurried_by_the_sun(page, usual_ticks) }
  }
}

// The syllable that takes longest to rush through, at the size that a page of `count` has.
fn hardest_syllable(count: Size) -> Char {
  rect = layout_of("가".repeat(count)).squares[0].rect
  hardest = all_syllables().max_by(syllable => {
    pacing.rush_ticks(block.strokes(syllable, rect).map(stroke => trail.step_count(stroke)))
  })

  (hardest else panic("there are syllables")).symbol()
}

test "the hardest pages of each length are whole in the fiercest weather" {
  set_time_limit(120s)
  count = each(1..=10)
  hardest = "{hardest_syllable(count)}"

  // 아 and 그 have long strokes, and the first stroke of a page is the wettest.
  for first in [hardest[..], "아", "그"] {
    for space in ["", " "] {
      for mark in ["", "?"] {
        page = layout_of(first + "{space}{hardest}".repeat(count - 1) + mark)
        expect page.squares.size == count and is_legible(page, write(page, _ => fiercest).stone)
      }
    }
  }
}

test "one dip is enough for the wettest stroke of any syllable, at the least and greatest size" {
  set_time_limit(120s)
  page = layout_of(each("가 나 다 라 마 바 사 아 자 차", "가나 다라마", "가"))
  brush = Writing.new(page, fiercest).brush
  var most = 0
  for syllable in all_syllables() {
    strokes = block.strokes(syllable, page.squares[0].rect)
    stroke = strokes.max_by(one => F64(trail.step_count(one)) * one.radius) else panic("no strokes")
    plan = plan_stroke(stroke, trail.step_count(stroke), pacing.rush, page.patch, brush)
    most = max(most, plan.steps.sum(dabs => dabs.sum(dab => dab.drops(pacing.rush.depth()))))
  }

  // The tenth to spare is for other sizes, and for how a stroke falls on the cells.
  expect most <= brush.capacity * 9 / 10
}

// test/page_check.stet relies on this, and tries only a rush.
test "no touch wets a cell that a rush doesn't, or gives it a greater share" (
  syllable: hangul.Syllable,
  touch: Touch,
) {
  page = layout_of(each("가 나 다 라 마 바 사 아 자 차", "가"))
  for stroke in block.strokes(syllable, page.squares[0].rect) {
    widest = shares_of(stroke, pacing.rush, page.patch)
    for cell, share in shares_of(stroke, touch, page.patch) { expect share <= widest[cell] }
  }
}

fn shares_of(stroke: Stroke, touch: Touch, patch: Patch) -> Map<(Int, Int), Int> {
  steps = trail.of_stroke(stroke, trail.step_count(stroke), touch.spread(), patch)
  Map.of(steps.flat_map(dabs => dabs), dab => ((Int(dab.x), Int(dab.y)), Int(dab.share)))
}

test "the brush dips when it needs to, and more often when it writes heavily" {
  page = layout_of("열한 시 오십구 분")
  (mild, fierce) = (write(page, _ => mildest), write(page, _ => fiercest))
  expect 1 < mild.dips < fierce.dips < fierce.touches.size / 3
  expect fierce.ticks < mild.ticks
}

test "the first strokes, which have to last longest, are the wettest" {
  touches = write(layout_of("열한 시 오십구 분"), _ => Weather {}).touches
  expect touches[0].depth() > 2 * touches[touches.size - 1].depth()
}

fn passes_near(stroke: Stroke, point: geometry.Point) -> Bool {
  any index in 1..stroke.path.size {
    any part in 0..=60 {
      on_path = stroke.path[index - 1].toward(stroke.path[index], F64(part) / 60.0)
      on_path.distance_to(point) < 1.5 * stroke.radius + 1.0
    }
  }
}

test "water reaches the stone one stroke at a time, in the order of the letters" {
  (mark, its_strokes) = each(("", ""), ("!", "!!"), ("?", "??"), (".", "."))
  var writing = Writing.new(layout_of("한 괘 닭{mark}"), fiercest), slab = Stone.new()
  var wetted = List<Size>()
  while not writing.is_whole() {
    (before, current) = (copy slab, writing.finished)
    writing.tick(edit slab, fiercest)
    for y in 0..stone.height {
      for x in 0..stone.width {
        if slab.at(x, y) == before.at(x, y) { continue }
        center = geometry.Point { x: F64(x) + 0.5, y: F64(y) + 0.5 }
        expect passes_near(writing.strokes[current], center)
        if wetted.last() != current { wetted.push(current) }
      }
    }
  }

  expect wetted == List.filled_by(20 + its_strokes.size, index => index)
  expect wetted.map(index => "{writing.strokes[index].letter.symbol()}").join("")
    == "ㅎㅎㅎㅏㅏㄴ" + "ㄱㅗㅗㅐㅐㅐ" + "ㄷㄷㅏㅏㄹㄹㄹㄱ" + its_strokes
}
