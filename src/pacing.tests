const mild = 48
const fair = 108

fn strokes(count: Size) -> List<Length> { List.filled(count, 20) }

fn unurged_touch(count: Size, reserve: Int, rate: Rate) -> Touch {
  choose(strokes(count), reserve, rate, is_urged: false)
}

fn first_touch(count: Size, rate: Rate) -> Touch { unurged_touch(count, rush.reserve(), rate) }

test "a slower or heavier stroke leaves more water" (pressure: Pressure) {
  for index in 1..Pace.all.size {
    slower = Touch { pace: Pace.all[index - 1], pressure }
    expect slower.depth() > Touch { pace: Pace.all[index], pressure }.depth()
    if pressure > 1 {
      expect slower.depth() > Touch { ..slower, pressure: pressure - 1 }.depth()
    }
  }
}

test "the brush takes its time in fair weather, and goes faster in fierce" {
  expect first_touch(40, fair).pace == :slow
  expect first_touch(40, fiercest_rate).pace == :brisk
}

test "it writes more heavily in drier weather, and when more is left to write" {
  expect first_touch(20, fiercest_rate).pressure > first_touch(20, mild).pressure
  expect first_touch(40, fair).pressure > first_touch(2, fair).pressure
}

test "it hurries when what it has written is running dry" {
  expect unurged_touch(20, 60_000, fair).pace == :slow
  expect unurged_touch(20, 45_000, fair).pace == :steady
  expect unurged_touch(20, 40_000, fair).pace == :brisk
  expect unurged_touch(20, 30_000, fiercest_rate).pace == :rushing
}

test "even in mild weather, it writes heavily enough to survive a change" {
  expect first_touch(60, mild).reserve() >= fiercest_rate * rush_ticks(strokes(60))
}
