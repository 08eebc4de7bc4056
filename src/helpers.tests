// What the tests of several modules share.
import time { Date, TimeOfDay }
import zone { LocalTime }
import ./end_mark { EndMark }
import ./geometry { Point }
import ./hangul { Syllable }
import ./layout { Half, Layout }
import ./phrase
import ./stone { Stone }
import ./weather { Level, Weather }

// Reads a moment such as 2027-01-09 10:00, with or without seconds.
pub fn local_time(moment: Str) -> LocalTime {
  date = Date.parse(moment[..10]) else panic("not a date")
  LocalTime { date, time: TimeOfDay.parse(moment[11..]) else panic("not a time") }
}

pub const noon = local_time("2027-01-09 12:00")

pub fn sun_and_breeze(level: Level) -> Weather { Weather { sun: level, breeze: level } }

pub const mildest = sun_and_breeze(0)
pub const fiercest = sun_and_breeze(4)

// Changing weather. Its spells come in turn, round and round.
pub data Spells { first: Weather, later: List<Weather> }

pub fn Spells.at(self, tick: Int, ticks_a_spell: Int = 60) -> Weather {
  spell = tick / ticks_a_spell % (1 + @later.size)
  if spell == 0 { @first } else { @later[spell - 1] }
}

// Draw a page as these two, and not as one list of records. Stet draws about six syllables here,
// but only about three records that each hold a syllable, and so hardly ever a crowded page.
pub type UpToTen = List<Syllable> where 1 <= it.size <= 10
pub type TenBools = [Bool; 10]

// `has_space` says whether one follows each syllable.
pub fn phrase_of(syllables: [Syllable], has_space: [Bool], mark: EndMark?) -> Text {
  var text = ""
  for index, syllable in syllables {
    text.push_char(syllable.symbol())
    if has_space[index] { text.add(" ") }
  }

  with_mark(text, mark)
}

pub fn typed(words: [List<Syllable>]) -> Text {
  words.map(word => word.map(syllable => "{syllable.symbol()}").join("")).join(" ")
}

pub fn with_mark(text: Str, mark: EndMark?) -> Text {
  if mark is some(one) { "{text.trim_end()}{one.symbol}" } else { text }
}

// Lays out the first part of a phrase.
pub fn layout_of(text: Str, half: Half = :upper) -> Layout {
  layout.arrange(phrase.pages(text)[0], half)
}

pub fn all_syllables() -> List<Syllable> {
  List.filled_by(11_172, index => {
    char = Char.of(u32(0xAC00 + index)) else panic("not a character")
    hangul.split(char) else panic("not a syllable")
  })
}

// An arrow from where a stroke starts to where it ends, or ○ if it comes back to its start.
pub fn arrow(path: [Point]) -> Str {
  (start, end) = (path[0], path[path.size - 1])
  if start.distance_to(end) < 0.001 { return "○" }
  match ((end.x - start.x).sign().to_int(), (end.y - start.y).sign().to_int()) {
    (some(1), some(0)) => "→"
    (some(0), some(1)) => "↓"
    (some(1), some(1)) => "↘"
    (some(-1), some(1)) => "↙"
    else => "backward"
  }
}

// Whether one letter's bars go from the top down, and its posts from left to right.
pub fn are_in_reading_order(paths: [List<Point>]) -> Bool {
  bars = paths.filter(path => arrow(path) == "→").map(path => path[0].y)
  posts = paths.filter(path => arrow(path) == "↓").map(path => path[0].x)
  [bars, posts].all(places => every index in 1..places.size { places[index - 1] < places[index] })
}

// Whether every stroke can be followed from end to end on the stone. This goes by the strokes'
// own paths, and not by the brush's dabs or its reserve.
pub fn is_legible(page: Layout, stone: Stone) -> Bool {
  page.strokes().all(stroke => {
    every index in 1..stroke.path.size {
      every tenth in 0..=10 {
        is_wet_near(stone, stroke.path[index - 1].toward(stroke.path[index], F64(tenth) / 10.0))
      }
    }
  })
}

// Looks at the four cells whose centers surround the point.
fn is_wet_near(stone: Stone, point: Point) -> Bool {
  (left, top) = ((point.x - 0.5).to_int_clamped(), (point.y - 0.5).to_int_clamped())
  [(0, 0), (1, 0), (0, 1), (1, 1)].any(((right, down)) => {
    stone.at(left + right, top + down).film >= 5000
  })
}
