import time { TimeOfDay }
import ./helpers { local_time }

fn is_met(conditions: Conditions, moment: Str) -> Bool { conditions.are_met(local_time(moment)) }

fn only_on(date: Str) -> Dates {
  day = Date.parse(date) else panic("not a date")
  Dates { first: day, last: day }
}

test "hours include their start and not their end" {
  open = Conditions { hours: Hours { start: 600, end: 1140 } }
  expect is_met(open, "2027-01-09 10:00:00") and is_met(open, "2027-01-09 18:59:59")
  expect not is_met(open, "2027-01-09 09:59:59") and not is_met(open, "2027-01-09 19:00:00")
}

test "hours that end at 00:00 or 24:00 stop at midnight" {
  late = Conditions { hours: Hours { start: 1320, end: each(0, 1440) } }
  expect is_met(late, "2027-01-09 23:59:59") and not is_met(late, "2027-01-10 00:00:00")
}

test "hours past midnight belong to the day and the date on which they start" {
  hours = Hours { start: 1320, end: 120 }
  night = each(Conditions { hours, days: [3] }, Conditions { hours, dates: only_on("2026-12-31") })
  expect is_met(night, "2026-12-31 22:00") and is_met(night, "2027-01-01 01:59")
  for moment in ["2026-12-31 01:59", "2027-01-01 02:00", "2027-01-01 22:00"] {
    expect not is_met(night, moment)
  }
}

test "the calendar's first and last days are like any other" {
  hours = Hours { start: 1320, end: 120 }
  expect is_met(Conditions { hours, days: [4] }, "0000-01-01 01:00")
  expect is_met(Conditions { hours, dates: only_on("9999-12-31") }, "9999-12-31 23:59")
}

test "the days of the week are the calendar's" (date: Date) {
  now = LocalTime { date, time: TimeOfDay { hour: 0, minute: 0, second: 0, ms: 0 } }
  for day in 0..7 {
    expect Conditions { days: [day] }.are_met(now) == (date.weekday() == day + 1)
  }
}

type Offset = Int where 0 <= it <= 8

// The model sets the hand of a clock at the start of each day's hours, and walks it to their end.
test "conditions are met in just the minutes that a walk through their hours passes" (
  hours: Hours,
  days: List<Weekday>?,
  offsets: (Offset, Offset)?,
) {
  start = local_time("2028-02-25 00:00")
  after = List.filled_by(11, count => start.date.plus_days(count) else panic("not a date"))
  dates = offsets.map(((one, other)) => {
    Dates { first: after[min(one, other) + 1], last: after[max(one, other) + 1] }
  })

  var passed = List.filled(12 * 1440, false)
  for count, date in after {
    if days is some(listed) and not listed.has(date.weekday() - 1) { continue }
    if dates is some(range) and not (range.first <= date <= range.last) { continue }
    var hand = count * 1440 + hours.start
    loop {
      passed[hand] = true
      hand += 1
      if hand % 1440 == hours.end % 1440 { break }
    }
  }

  conditions = Conditions { days, hours, dates }
  for minute in 1440..11 * 1440 {
    expect conditions.are_met(start.plus(1m * minute) else panic("not a time")) == passed[minute]
  }
}

test "notices with `only` put the others aside, but only while one of them is due" {
  notices = [
    Notice { content: :time },
    Notice { content: :time, conditions: Conditions { days: [5, 6], is_only: true } },
    Notice { content: :time, conditions: Conditions { days: [6], is_only: true } },
  ]
  expect which_are_due(notices, local_time("2027-01-08 12:00")) == [true, false, false]
  expect which_are_due(notices, local_time("2027-01-09 12:00")) == [false, true, false]
  expect which_are_due(notices, local_time("2027-01-10 12:00")) == [false, true, true]
}
