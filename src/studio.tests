import ./hangul { Syllable }
import ./helpers { Spells, fiercest, is_legible, local_time, mildest, noon, phrase_of }
import ./notice_file
import ./phrase { Page }
import ./stone { Patch }
import ./weather { Level }

fn studio_with(phrases: [Str]) -> Studio {
  Studio.new(Turns.of_phrases(phrases.map(text => phrase.pages(text))))
}

fn Studio.next_page(self) -> Page { @turns.next(noon).0 }

// Runs until another page begins, and returns how many ticks the brush waited for it.
fn begin_next(edit studio: Studio, now: LocalTime = noon) -> Int {
  while studio.writing is not none { studio.tick(now) }
  var waited = 0
  loop {
    studio.tick(now)
    if studio.writing is not none { return waited }
    waited += 1
  }
}

fn next_caption(edit studio: Studio, now: LocalTime = noon) -> Text {
  _ = begin_next(edit studio, now)
  studio.caption
}

test "with no phrase it writes the time, as it is when the brush begins" {
  var studio = studio_with([])
  expect next_caption(edit studio) == "열두 시 정각"
  studio.toggle_telling_time()
  expect next_caption(edit studio, local_time("2027-01-09 12:01")) == "열두 시 일 분"
}

test "phrases are written in turn, and the time can come between them" {
  var studio = studio_with(["봄", "여름"])
  expect next_caption(edit studio) == "봄"
  studio.toggle_telling_time()
  expect studio.caption == "봄" and next_caption(edit studio) == "열두 시 정각"
  studio.toggle_telling_time()
  expect next_caption(edit studio) == "여름"
  expect next_caption(edit studio) == "봄"
}

test "the parts of a long phrase are written in turn, and the time waits for the last" {
  var studio = studio_with(["사랑해 고마워 행복해", "봄"])
  expect next_caption(edit studio) == "사랑해 고마워"
  studio.toggle_telling_time()
  for caption in ["행복해", "열두 시 정각"] { expect next_caption(edit studio) == caption }
  studio.toggle_telling_time()
  for caption in ["봄", "사랑해 고마워"] { expect next_caption(edit studio) == caption }
}

// Begins the next page, and returns its caption and the letters that its strokes belong to.
fn next_written(edit studio: Studio) -> Text {
  _ = begin_next(edit studio)
  var letters =
    (studio.writing else panic("it has begun")).strokes.map(one => "{one.letter.symbol()}")
  letters.dedup()
  "{studio.caption} {letters.join("")}"
}

test "a mark is written last, and only in its phrase's last part" {
  text = "아이들 좋아하십니까?"
  var studio = if each(true, false) { studio_with([text]) } else { studio_of(text) }
  expect next_written(edit studio) == "아이들 ㅇㅏㅇㅣㄷㅡㄹ"
  expect next_written(edit studio) == "좋아하십니까? ㅈㅗㅎㅇㅏㅎㅏㅅㅣㅂㄴㅣㄱㅏ?"
  expect next_written(edit studio) == "아이들 ㅇㅏㅇㅣㄷㅡㄹ"
}

test "a mark isn't carried over to the next phrase, or to the time" {
  var studio = studio_with(["물!", "불"])
  for written in ["물! ㅁㅜㄹ!", "불 ㅂㅜㄹ", "물! ㅁㅜㄹ!"] {
    expect next_written(edit studio) == written
  }

  studio.toggle_telling_time()
  expect next_written(edit studio) == "열두 시 정각 ㅇㅕㄹㄷㅜㅅㅣㅈㅓㅇㄱㅏㄱ"
}

fn studio_of(file: Str) -> Studio { Studio.new(Turns.new(notice_file.parse(file).notices)) }

test "notices are written in turn, and the time alone waits for a notice's last part" {
  var studio = studio_of("물\ntime\n여러분 안녕하십니까")
  for caption in ["물", "열두 시 정각", "여러분", "안녕하십니까", "물", "열두 시 정각", "여러분"] {
    expect next_caption(edit studio) == caption
  }

  studio.toggle_telling_time()
  for caption in ["안녕하십니까", "열두 시 정각", "열두 시 정각", "열두 시 정각"] {
    expect next_caption(edit studio) == caption
  }

  studio.toggle_telling_time()
  expect next_caption(edit studio) == "물"
}

test "what's due is judged when the brush begins, and not earlier in the wait" {
  var studio = studio_of("10:00-10:30 | 물")
  whole_at = local_time("2027-01-09 10:29:50")
  expect next_caption(edit studio, whole_at) == "물"
  while studio.writing is not none { studio.tick(whole_at) }
  var now = whole_at
  while studio.writing is none {
    now = now.plus(weather.tick) else panic("not a time")
    studio.tick(now)
  }

  expect studio.caption == "열 시 반"
}

test "a due notice waits for its patch, though the patch of the one after it is dry" {
  var studio = studio_of("가나다라\n물\n고마워요")
  for caption in ["가나다라", "물", "고마워요"] { expect next_caption(edit studio) == caption }
}

test "a phrase waits for its own patch, and not for the rest of the stone" {
  var studio = studio_with(["가나다라", "고마워요", "물"])
  expect begin_next(edit studio) == 0
  expect begin_next(edit studio) == 0
  expect not studio.stone.is_dry(Patch { left: 0, top: 0, right: 159, bottom: 43 })
  expect begin_next(edit studio) > 250
}

test "the sun shortens the wait" {
  var fair = studio_with([])
  _ = begin_next(edit fair)
  while fair.writing is not none { fair.tick(noon) }
  var sunny = copy fair
  sunny.weather.sun = 4
  expect begin_next(edit sunny) < begin_next(edit fair) < 1000
}

const ticks_a_second = 25
const six_forty_one = local_time("2027-01-09 06:41")

// Begins a page in the fiercest weather, turns that to the mildest six seconds later, and stops at
// the tick when the page is whole. With no text, the page is the time.
fn after_a_lull(text: Str?) -> Studio {
  var studio = if text is some(supplied) { studio_with([supplied]) } else { studio_with([]) }
  studio.weather = fiercest
  _ = begin_next(edit studio, six_forty_one)
  for _ in 0..6 * ticks_a_second { studio.tick(six_forty_one) }
  studio.weather = mildest
  while studio.writing is not none { studio.tick(six_forty_one) }
  studio
}

fn cells_of(slab: Stone) -> List<stone.Cell> {
  List.filled_by(
    stone.width * stone.height,
    index => slab.at(index % stone.width, index / stone.width),
  )
}

test "if the weather drops to nothing during the writing, the next still begins within a minute" {
  var studio = after_a_lull(each(none, "새해 복 많이 받으세요", "물"))
  expect begin_next(edit studio, six_forty_one) < 60 * ticks_a_second
  expect studio.writing is some(writing) and studio.stone.is_dry(writing.patch)
  expect studio.weather == mildest
}

test "20 seconds after such a writing is whole, it has lost only what the weather took" {
  (text, drops) =
    each((none, 56_672_233), (some("새해 복 많이 받으세요"), 58_420_450), (some("물"), 60_489_039))
  var studio = after_a_lull(text)
  var by_weather = copy studio.stone
  for _ in 0..20 * ticks_a_second {
    studio.tick(six_forty_one)
    by_weather.dry(mildest)
  }

  for slab in [studio.stone, by_weather] {
    expect cells_of(slab).sum(cell => cell.water()) == drops
  }
}

// Writes the next page, and returns whether all of it is legible at the tick when the brush leaves
// it. `weather_at` is given the number of ticks since the page began.
fn is_whole_when_left(edit studio: Studio, page: Page, weather_at: fn(Int) -> Weather) -> Bool {
  arranged = layout.arrange(page, studio.half)
  studio.weather = weather_at(0)
  _ = begin_next(edit studio)
  var ticks = 0
  while studio.writing is not none {
    ticks += 1
    studio.weather = weather_at(ticks)
    studio.tick(noon)
  }

  is_legible(arranged, studio.stone)
}

test "a page is whole when the brush leaves it, even if the weather turns as fierce as it can" {
  set_time_limit(120s)
  var studio = studio_with([each("새해 복 많이 받으세요", "뾟뾟뾟뾟뾟 뾟뾟뾟뾟뾟", "물")])
  (page, turn) = (studio.next_page(), each(1, 40, 200, 500))
  expect is_whole_when_left(edit studio, page, ticks => if ticks < turn {
    mildest
  } else {
    fiercest
  })
}

// These tests are slow, so they draw a list of records, which is short more often than `UpToTen`.
data Spaced { syllable: Syllable, has_space: Bool }
type Phrase = List<Spaced> where 1 <= it.size <= 14

fn parts_of(spaced: Phrase) -> List<Page> {
  phrase.pages(phrase_of(spaced.map(one => one.syllable), spaced.map(one => one.has_space), none))
}

test "each part of any phrase is whole when the brush leaves it, in any changing weather" (
  spaced: Phrase,
  spells: Spells,
) {
  set_time_limit(120s)
  parts = parts_of(spaced)
  var studio = Studio.new(Turns.of_phrases([parts]))
  for part in parts {
    expect is_whole_when_left(edit studio, part, ticks => spells.at(ticks))
  }
}

// Waits for the next page, and watches the old one fade. `weather_at` is given the number of ticks
// since that was whole.
fn check_wait(edit studio: Studio, weather_at: fn(Int) -> Weather) {
  var ticks = 0
  while studio.writing is none {
    sky = weather_at(ticks)
    before = cells_of(studio.stone)
    var by_weather = copy studio.stone
    by_weather.dry(sky)
    studio.weather = sky
    studio.tick(noon)
    ticks += 1
    expect ticks <= 60 * ticks_a_second and studio.weather == sky

    // After 20 seconds it may fade sooner, but just as the weather would have had it.
    if ticks > 20 * ticks_a_second {
      for _ in 0..20 {
        if by_weather != studio.stone { by_weather.dry(sky) }
      }
    }

    is_as_by_weather = by_weather == studio.stone
    expect is_as_by_weather

    // It isn't wiped away.
    after = cells_of(studio.stone)
    expect every index, cell in before {
      cell.film - after[index].film <= 4 * weather.fiercest_rate
    }
  }
}

test "whatever the weather is or has been, a page fades and the next begins within a minute" (
  spaced: Phrase,
  first: Weather,
  later: Spells,
  is_time_next: Bool,
) {
  set_time_limit(120s)
  var studio = Studio.new(Turns.of_phrases([parts_of(spaced)]))
  expect is_whole_when_left(edit studio, studio.next_page(), ticks => if ticks < 150 {
    first
  } else {
    later.first
  })

  if is_time_next { studio.toggle_telling_time() }
  check_wait(edit studio, ticks => later.at(ticks, ticks_a_spell: 200))
}

test "so does the wettest page, even if the weather helps at first and then drops" {
  set_time_limit(120s)
  var studio = after_a_lull("뾟뾟뾟뾟뾟 뾟뾟뾟뾟뾟")
  turn = each(0, 550, 1000)
  check_wait(edit studio, ticks => if 500 <= ticks < turn { fiercest } else { mildest })
}

type Change = sun(Level) | breeze(Level) | press_t
type Changes = List<Change> where it.size <= 12

test "whatever the keys do, water falls only on a patch that was dry" (changes: Changes) {
  set_time_limit(120s)
  var studio = studio_with(["가나다라", "고마워요", "물"])
  for change in changes + [:press_t] {
    match change {
      :sun(level) => studio.weather.sun = level
      :breeze(level) => studio.weather.breeze = level
      :press_t => studio.toggle_telling_time()
    }

    for _ in 0..150 { check_tick(edit studio) }
  }
}

fn check_tick(edit studio: Studio) {
  before = copy studio.stone
  patch = studio.writing?.patch
  studio.tick(noon)
  begun = if patch is none { studio.writing?.patch } else { none }
  for y in 0..stone.height {
    for x in 0..stone.width {
      cell = studio.stone.at(x, y)
      if cell.film == 0 and cell.pool == 0 { continue }
      if cell.water() > before.at(x, y).water() { expect holds(patch, x, y) }
      expect not holds(begun, x, y)
    }
  }
}

fn holds(area: Patch?, x: Int, y: Int) -> Bool {
  area is some(patch) and patch.left <= x <= patch.right and patch.top <= y <= patch.bottom
}

type Hour = Int where 0 <= it <= 3
type Choice = Int where 0 <= it < texts.size

// A notice whose hours start at `from`, and last for one hour more than `length`.
data Posted { text: Choice, from: Hour, length: Hour, is_only: Bool }
type Board = List<Posted> where it.size <= 5
type Event = post(Board) | press_t | set_hour(Hour) | set_weather(Weather)
type Events = List<Event> where it.size <= 10

const texts = ["물", "time", "가나다라", "여러분 안녕하십니까 반갑습니다"]

fn notices_on(board: Board) -> List<Notice> {
  lines = board.map(one => {
    only = if one.is_only { "only" } else { "" }
    "0{one.from}:00-0{one.from + one.length + 1}:00 {only} | {texts[one.text]}"
  })

  notice_file.parse(lines.join("\n")).notices
}

// The rules for turns, as README.md words them.
type Model { board: Board, last: Int = -1, to_finish: List<Text> = [], is_time_alone: Bool = false }

fn Model.begin(edit self, hour: Hour) -> Text {
  if not @to_finish.is_empty() { return @to_finish.remove(0) }
  told = ["열두", "한", "두", "세"][hour] + " 시 정각"
  if @is_time_alone { return told }
  are_met = @board.map(one => one.from <= hour <= one.from + one.length)
  has_only = any place, one in @board { are_met[place] and one.is_only }
  for step in 1..=@board.size {
    place = (@last + step) % @board.size
    if not are_met[place] or (has_only and not @board[place].is_only) { continue }
    @last = place
    text = texts[@board[place].text]
    if text == "time" { return told }
    if not text.has(' ') { return text }
    @to_finish = ["안녕하십니까", "반갑습니다"]
    return "여러분"
  }

  told
}

test "whatever the file, the clock and the keys do, each page is the model's, dry, whole and soon" (
  first: Board,
  events: Events,
) {
  set_time_limit(120s)
  var studio = Studio.new(Turns.new(notices_on(first))), model = Model { board: first }
  var now = local_time("2027-01-09 00:00"), waited = 0
  var begun: Layout? = none
  for event in events + [:press_t] {
    match event {
      :post(board) => {
        studio.change_notices(notices_on(board))
        (model.board, model.last) = (board, -1)
      }
      :press_t => {
        studio.toggle_telling_time()
        model.is_time_alone = not model.is_time_alone
      }
      :set_hour(hour) => now.time.hour = hour
      :set_weather(sky) => studio.weather = sky
    }

    for _ in 0..20 * ticks_a_second {
      (was_writing, half, before) = (studio.writing is not none, studio.half, copy studio.turns)
      studio.tick(now)
      waited = if studio.writing is none { waited + 1 } else { 0 }
      expect waited < 60 * ticks_a_second
      if not was_writing and studio.writing is some(writing) {
        expect studio.caption == model.begin(now.time.hour) and studio.stone.is_dry(writing.patch)
        begun = layout.arrange(before.next(now).0, half)
      } else if was_writing and studio.writing is none {
        expect begun is some(page) and is_legible(page, studio.stone)
      }
    }
  }
}

type Choices = List<Choice> where it.size <= 5

test "however t is pressed, phrases on the command line take the turns that notices would" (
  choices: Choices,
  presses_t: List<Bool>,
) {
  board = choices
    .filter(text => texts[text] != "time")
    .map(text => Posted { text, from: 0, length: 0, is_only: false })
  var turns = studio_with(board.map(one => texts[one.text])).turns, model = Model { board }
  for is_pressed in presses_t {
    if is_pressed {
      turns.tells_time = not turns.tells_time
      model.is_time_alone = not model.is_time_alone
    }

    (page, after) = turns.next(local_time("2027-01-09 00:00"))
    expect page.text() == model.begin(0)
    turns = after
  }
}
