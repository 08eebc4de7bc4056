import ./weather { Level }

// Wets the square of five cells by five around (x, 10).
fn puddle_at(x: Column) -> Stone {
  var stone = Stone.new()
  for y in 8..=12 {
    for column in x - 2..=x + 2 { stone.pour(column, y, 2000) }
  }

  stone
}

fn ticks_to_dry(take stone: Stone, x: Column, weather: Weather) -> Int {
  var ticks = 0
  while stone.at(x, 10).water() > 0 {
    stone.dry(weather)
    ticks += 1
  }

  ticks
}

test "a crossing pools, and outlasts the strokes that made it" {
  var crossed = puddle_at(10)
  crossed.pour(10, 10, 1500)
  expect crossed.at(10, 10) == Cell { film: 2000, pool: 1500 }
  expect ticks_to_dry(crossed, 10, Weather {}) > ticks_to_dry(puddle_at(10), 10, Weather {})
}

test "an edge dries before the middle, even if they began as deep" {
  expect ticks_to_dry(puddle_at(10), 8, Weather {}) < ticks_to_dry(puddle_at(10), 10, Weather {})
}

fn ticks_in(sun: Level, breeze: Level) -> Int {
  ticks_to_dry(puddle_at(10), 10, Weather { sun, breeze })
}

test "each step of sun or breeze dries the stone sooner" {
  level = each(0..4)
  expect ticks_in(level + 1, 0) < ticks_in(level, 0)
  expect ticks_in(0, level + 1) < ticks_in(0, level)
}

test "the side that the breeze comes from dries first" {
  windy = Weather { sun: 0, breeze: 4 }
  expect ticks_to_dry(puddle_at(4), 4, windy) < ticks_to_dry(puddle_at(154), 154, windy)
}

test "a deep puddle with a crossing is dry in the time that it's given, its edge first" {
  (weather, ticks) = (each(Weather { sun: 0, breeze: 0 }, Weather { sun: 0, breeze: 4 }), 50)
  var stone = Stone.new()
  for y in 8..=12 {
    for x in 148..=152 { stone.pour(x, y, 30_000) }
  }

  stone.pour(150, 10, 30_000)
  var was_edge_first = false
  for left in reverse 1..=ticks {
    stone.dry_within(left, weather)
    if stone.at(148, 10).water() == 0 and stone.at(149, 10).water() > 0 { was_edge_first = true }
    if left > 5 { expect stone.at(150, 10).water() > 0 }
  }

  expect stone == Stone.new() and was_edge_first
}

test "water that the weather will dry in time isn't hurried" {
  var given_time = puddle_at(10), left_alone = puddle_at(10)
  for left in reverse 1..=25 {
    given_time.dry_within(left, Weather {})
    left_alone.dry(Weather {})
    expect given_time == left_alone
  }
}

test "one drop makes a patch wet, if it's inside the patch" {
  var stone = Stone.new()
  stone.pour(20, 30, 1)
  expect not stone.is_dry(Patch { left: 20, top: 30, right: 40, bottom: 50 })
  expect not stone.is_dry(Patch { left: 0, top: 0, right: 20, bottom: 30 })
  expect stone.is_dry(Patch { left: 21, top: 0, right: 159, bottom: 87 })
  expect stone.is_dry(Patch { left: 0, top: 0, right: 159, bottom: 29 })
}
