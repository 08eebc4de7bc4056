import ./helpers { local_time }
import ./notice_file

fn turns_of(text: Str) -> Turns { Turns.new(notice_file.parse(text).notices) }

// Begins `count` pages at this time on a Saturday, and returns their captions.
fn Turns.captions(edit self, count: Size, at: Str = "12:00") -> Text {
  var captions = List<Text>()
  for _ in 0..count {
    (page, after) = @next(local_time("2027-01-09 {at}"))
    captions.push(page.text())
    self = after
  }

  captions.join(", ")
}

test "due notices are taken from the top, round and round" {
  var turns = turns_of("월 | 달\n봄\n일 | 해\ntime\n토 | 꽃\n화 | 불")
  expect turns.captions(5) == "봄, 열두 시 정각, 꽃, 봄, 열두 시 정각"
}

test "the time is written while nothing is due, and doesn't move the turn" {
  var turns = turns_of("10:00-11:00 | 봄\n12:00-13:00 | 꽃\n12:00-13:00 | 눈")
  expect turns.captions(1, "12:00") == "꽃"
  expect turns.captions(2, "11:00") == "열한 시 정각, 열한 시 정각"
  expect turns.captions(2, "12:00") == "눈, 꽃"
}

test "with no notices it's the time" {
  var turns = turns_of("")
  expect turns.captions(2) == "열두 시 정각, 열두 시 정각"
}

test "after a notice with `only`, the turn goes on from there" {
  var turns = turns_of("봄\n10:00-11:00 only | 꽃\n눈")
  expect turns.captions(2, "10:59") == "꽃, 꽃" and turns.captions(2, "11:00") == "눈, 봄"
}

test "a notice is finished though its hours end, or one with `only` falls due" {
  var turns = turns_of("10:00-10:30 | 여러분 안녕하십니까\n10:30-11:00 only | 꽃")
  expect turns.captions(1, "10:29") == "여러분" and turns.captions(2, "10:30") == "안녕하십니까, 꽃"
}

test "the time alone waits for the last part, and the turn is kept meanwhile" {
  var turns = turns_of("물\n여러분 안녕하십니까\n꽃")
  expect turns.captions(2) == "물, 여러분"
  turns.tells_time = true
  expect turns.captions(3) == "안녕하십니까, 열두 시 정각, 열두 시 정각"
  turns.tells_time = false
  expect turns.captions(2) == "꽃, 물"
}
