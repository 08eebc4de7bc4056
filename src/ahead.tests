import ./helpers { local_time }
import ./turns { Turns }

const window = """
  # the window
  time
  화수목금토 10:00-19:00 | 어서 오세요
  월 | 오늘은 쉽니다
  금 22:00-02:00 | 밤 글씨 교실
  2027-02-06..2027-02-09 only | 새해 복 많이 받으세요
  10:00-10:30 | 여러분 안녕하십니까
  """

fn due_at(moment: Str) -> Text {
  report(notice_file.parse(window).notices, local_time(moment)).join("\n")
}

test due_at {
  "2027-01-09 10:00" => "2 열 시 정각\n3 어서 오세요\n7 여러분 / 안녕하십니까"
  "2027-01-09 19:00" => "2 일곱 시 정각"
  "2027-01-11 10:30" => "2 열 시 반\n4 오늘은 쉽니다"
  "2027-01-09 01:59" => "2 한 시 오십구 분\n5 밤 글씨 교실"
  "2027-01-09 02:00" => "2 두 시 정각"
  "2027-01-08 01:59" => "2 한 시 오십구 분"
  "2027-02-06 00:00" => "6 새해 복 많이 받으세요"
  "2027-02-09 10:15" => "6 새해 복 많이 받으세요"
  "2027-02-09 23:59" => "6 새해 복 많이 받으세요"
  "2027-02-10 00:00" => "2 열두 시 정각"
}

expect report([], local_time("2027-01-09 15:05")) == ["- 세 시 오 분"]

expect parse_moment("2028-02-29 23:59") == local_time("2028-02-29 23:59")

test "a moment is a real date, a space and a time" {
  text = each(
    "",
    "2027-01-09",
    "2027-02-29 10:00",
    "2027-01-09 24:00",
    "2027-01-09 9:00",
    "2027-01-09T10:00",
    "2027-01-09 10:00:00",
  )
  expect parse_moment(text) is none
}

type MinuteOfFortnight = Int where 0 <= it < 14 * 1440

test "the brush writes just what's reported, in that order, and then starts again" (
  minute: MinuteOfFortnight,
  has_time: Bool,
) {
  now = local_time("2027-02-01 00:00").plus(1m * minute) else panic("not a time")
  notices = notice_file.parse(if has_time { window } else { window.replace("time", "") }).notices
  captions = report(notices, now).flat_map(line => {
    (line.cut(' ').1 else panic("no caption")).split_text(" / ").map(part => Text(part))
  })

  var taken = Turns.new(notices)
  for caption in captions + captions {
    (page, after) = taken.next(now)
    expect page.text() == caption
    taken = after
  }
}
