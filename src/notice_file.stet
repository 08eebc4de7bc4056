// Reads the text of a file of notices.
import time { Date, TimeOfDay }
import unicode
import ./end_mark
import ./notice { Conditions, Content, Dates, Hours, Minute, Notice, Weekday, minutes_a_day }
import ./phrase

const day_names = ['월', '화', '수', '목', '금', '토', '일']

// `lines` is all of its text, without a byte order mark or line ends.
pub data NoticeFile { lines: List<Text>, notices: List<Notice> }

pub data BadLine { number: Size, fault: Fault }

// Each Text is the condition that's at fault.
pub type Fault =
  | not_utf8
  | no_condition
  | not_a_condition(Text)
  | repeated_kind(Text)
  | bad_hours(Text)
  | empty_hours(Text)
  | bad_date(Text)
  | backward_dates(Text)
  | mark_after_time
  | bad_phrase(phrase.Problem)

// Fails with the first bad line.
pub fn parse(bytes: [u8]) -> NoticeFile {
  var file = NoticeFile { lines: [], notices: [] }
  text = (bytes.strip_prefix("\u{feff}") else bytes).replace("\r\n", "\n").replace("\r", "\n")
  for index, raw in text.split('\n').list() {
    number = index + 1
    line = raw.utf8() else fail BadLine { number, fault: :not_utf8 }
    file.lines.push(line)
    if line.starts_with("#") or unicode.trim(line).is_empty() { continue }
    file.notices.push(parse_notice(line, number) catch fault { fail BadLine { number, fault } })
  }

  // The last line is the same with or without its end.
  if file.lines.last() == "" { file.lines.pop() }
  file
}

fn parse_notice(line: Str, line_number: Size) -> Notice {
  (before, after) = line.cut('|')
  text = after else return Notice { content: parse_content(line), line_number }
  conditions = parse_conditions(before)
  Notice { content: parse_content(text), conditions, line_number }
}

fn parse_content(text: Str) -> Content {
  if unicode.trim(text) == "time" { return :time }
  if end_mark.split_off(text).0 == "time" { fail Fault.mark_after_time }
  :phrase(phrase.pages(text) catch problem { fail Fault.bad_phrase(problem) })
}

// As in a phrase, the name of a day may be spelled as separate letters.
fn parse_conditions(text: Str) -> Conditions {
  composed = unicode.nfc(text)
  words = unicode.words(composed)
  if words.is_empty() { fail Fault.no_condition }

  var conditions = Conditions {}
  for word in words {
    is_repeated = if word == "only" {
      replace(edit conditions.is_only, true)
    } else if word.has(':') {
      replace(edit conditions.hours, parse_hours(word)) is not none
    } else if word[0].is_digit() {
      replace(edit conditions.dates, parse_dates(word)) is not none
    } else {
      replace(edit conditions.days, parse_days(word)) is not none
    }

    if is_repeated { fail Fault.repeated_kind(word) }
  }

  conditions
}

fn parse_days(word: Str) -> List<Weekday> {
  word.char_list().map(char => day_names.find(char) else fail Fault.not_a_condition(word))
}

fn parse_hours(word: Str) -> Hours {
  (from, some(to)) = word.cut('-') else fail Fault.bad_hours(word)
  start = parse_minute(from) else fail Fault.bad_hours(word)
  end = (if to == "24:00" { minutes_a_day } else { parse_minute(to) })
    else fail Fault.bad_hours(word)
  if start == end { fail Fault.empty_hours(word) }
  Hours { start, end }
}

fn parse_minute(text: Str) -> Minute? { parse_time(text).map(at => at.hour * 60 + at.minute) }

fn parse_dates(word: Str) -> Dates {
  (from, to) = word.cut_text("..")
  first = Date.parse(from) else fail Fault.bad_date(word)
  last = Date.parse(to else from) else fail Fault.bad_date(word)
  if last < first { fail Fault.backward_dates(word) }
  Dates { first, last }
}

// Takes only HH:MM, with no seconds.
pub fn parse_time(text: Str) -> TimeOfDay? {
  if text.size == 5 { TimeOfDay.parse(text) } else { none }
}
