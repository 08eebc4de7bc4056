import random

fn fault_in(line: Str) -> Fault? {
  _ = parse("# the window\n\n{line}\nnor is this good\n") catch bad {
    if bad.number == 3 { return bad.fault }
  }

  none
}

test fault_in {
  "10:00-10:00 | 물"                   => :empty_hours("10:00-10:00")
  "00:00-00:00 | 물"                   => :empty_hours("00:00-00:00")
  "24:00-02:00 | 물"                   => :bad_hours("24:00-02:00")
  "9:00-17:00 | 물"                    => :bad_hours("9:00-17:00")
  "10:00-24:01 | 물"                   => :bad_hours("10:00-24:01")
  "10:60-12:00 | 물"                   => :bad_hours("10:60-12:00")
  "+1:00-12:00 | 물"                   => :bad_hours("+1:00-12:00")
  "10:00:00-12:00:00 | 물"             => :bad_hours("10:00:00-12:00:00")
  "10:00 - 12:00 | 물"                 => :bad_hours("10:00")
  "2027-02-29 | 물"                    => :bad_date("2027-02-29")
  "2027-2-6 | 물"                      => :bad_date("2027-2-6")
  "2027-02-06.. | 물"                  => :bad_date("2027-02-06..")
  "2027-02-09..2027-02-06 | 물"        => :backward_dates("2027-02-09..2027-02-06")
  "월 화 | 물"                         => :repeated_kind("화")
  "only 월 only | 물"                  => :repeated_kind("only")
  "10:00-11:00 12:00-13:00 | 물"       => :repeated_kind("12:00-13:00")
  "2027-02-06 2027-02-07 | 물"         => :repeated_kind("2027-02-07")
  "월요일 | 물"                        => :not_a_condition("월요일")
  "월 |"                               => :bad_phrase(:blank)
  "| 물"                               => :no_condition
  "월 | 물 | 불"                       => :bad_phrase(:not_a_syllable('|'))
  "open"                               => :bad_phrase(:not_a_syllable('o'))
  "time 물"                            => :bad_phrase(:not_a_syllable('t'))
  " # not at the start"                => :bad_phrase(:not_a_syllable('#'))
  "time!"                              => :mark_after_time
  "월 | time. "                        => :mark_after_time
  "월 | ?"                             => :bad_phrase(:not_a_syllable('?'))
  "월 | 물?  "                         => none
  "월 물"                              => none
  "월|물"                              => none
  "\t \u{3000}"                        => none
  "  time  "                           => none
  "00:00-24:00 | time"                 => none
  "2028-02-29..2028-02-29 토일토 | 물" => none
}

test "a line with no bar is a phrase, even if it begins with a day" {
  expect parse("월 물").notices
    == [Notice { content: :phrase(phrase.pages("월 물")), line_number: 1 }]
}

test "a byte order mark, Windows line ends and the last line's end make no difference" {
  plain = parse("# 창\n\n월 | 물\ntime\n")
  expect plain.notices.map(one => one.line_number) == [3, 4]
  expect parse("\u{feff}# 창\r\n\r\n월 | 물\r\ntime\r\n") == plain
  expect parse("# 창\n\n월 | 물\ntime") == plain
}

table LineEnd     | text: Str {
  line_feed       | "\n"
  carriage_return | "\r"
  both            | "\r\n"
}

table Line | text: Str {
  blank    | ""
  comment  | "# 창"
  phrase   | "물"
  bad      | "물 x"
}

test "each line end ends one line, however they're mixed" (drawn: List<(Line, LineEnd)>) {
  var text = "", lines = List<Line>()
  for (line, end) in drawn {
    // A line feed that comes straight after a carriage return only completes that line's end.
    if not (text.ends_with("\r") and line is :blank and end is :line_feed) { lines.push(line) }
    text.add("{line.text}{end.text}")
  }

  if lines.find(:bad) is some(index) {
    expect parse(text) fails BadLine { number: index + 1, fault: :bad_phrase(:not_a_syllable('x')) }
    return
  }

  file = parse(text)
  expect file.lines == lines.map(line => Text(line.text))
  expect file.notices.size == lines.count(line => line is :phrase)
  expect file.notices.all(one => lines[one.line_number - 1] is :phrase)
}

test "days and phrases may be spelled as separate letters" {
  expect parse(unicode.nfd("월금 | 물")).notices == parse("월금 | 물").notices
}

test "a file with no notices is good" {
  expect parse(each("", "\u{feff}", "\n\n", "# nothing yet")).notices.is_empty()
}

test "a line that isn't UTF-8 is bad, unless an earlier one is" {
  in_euc_kr: List<u8> = [0xB9, 0xB0]
  expect parse(concat(["물\n# ", in_euc_kr])) fails BadLine { number: 2, fault: :not_utf8 }
  expect parse(concat(["open\n", in_euc_kr])) fails BadLine { number: 1, .. }
}

fn clock_text(minute: Int) -> Text { "{(minute / 60).zero_pad(2)}:{(minute % 60).zero_pad(2)}" }

test "any conditions are read back as they were written, in any order" (
  days: List<Weekday>,
  hours: Hours?,
  ends: (Date, Date)?,
  is_only: Bool,
  seed: u8,
) {
  dates = ends.map(((one, other)) => Dates { first: min(one, other), last: max(one, other) })
  var words = List<Text>()
  if not days.is_empty() {
    words.push(days.map(day => "월화수목금토일"[3 * day..3 * day + 3]).join(""))
  }

  if hours is some(open) {
    words.push("{clock_text(open.start)}-{clock_text(open.end)}")
  }

  if dates is some(Dates { first, last }) {
    words.push(if first == last { "{first}" } else { "{first}..{last}" })
  }

  if is_only { words.push("only") }
  var order = random.new(seed)
  order.shuffle(edit words)
  line = if words.is_empty() { "time" } else { "{words.join(" ")} | time" }
  conditions = Conditions { days: if days.is_empty() { none } else { days }, hours, dates, is_only }
  expect parse(line).notices == [Notice { content: :time, conditions, line_number: 1 }]
}
