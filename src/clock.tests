fn told(hour: Int, minute: Int) -> Text {
  page(TimeOfDay.of(hour, minute, 59) else panic("not a time")).text()
}

test told {
  0, 0   => "열두 시 정각"
  1, 1   => "한 시 일 분"
  2, 10  => "두 시 십 분"
  3, 30  => "세 시 반"
  4, 12  => "네 시 십이 분"
  5, 23  => "다섯 시 이십삼 분"
  6, 34  => "여섯 시 삼십사 분"
  7, 45  => "일곱 시 사십오 분"
  8, 56  => "여덟 시 오십육 분"
  9, 7   => "아홉 시 칠 분"
  10, 8  => "열 시 팔 분"
  12, 20 => "열두 시 이십 분"
  13, 40 => "한 시 사십 분"
  23, 59 => "열한 시 오십구 분"
}

test "every minute of a half day has its own words, which the afternoon repeats" {
  var seen = Set<Text>()
  for hour in 0..12 {
    for minute in 0..60 {
      seen.add(told(hour, minute))
      expect told(hour + 12, minute) == told(hour, minute)
    }
  }

  expect seen.size == 720
}
