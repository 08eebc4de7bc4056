// What a notice is, and when it's due.
import time { Date }
import zone { LocalTime }
import ./clock
import ./phrase { Page }

pub const minutes_a_day = 1440

// From 0 for Monday.
pub type Weekday = Int where 0 <= it <= 6

// Counted from midnight, up to 24:00.
pub type Minute = Int where 0 <= it <= minutes_a_day

// The start is included and the end isn't. If the end is the earlier, they run past midnight.
pub data Hours { start: Minute, end: Minute } where start < minutes_a_day and start != end

// Both are included.
pub data Dates { first: Date, last: Date }

pub data Conditions {
  days: List<Weekday>? = none,
  hours: Hours? = none,
  dates: Dates? = none,
  is_only: Bool = false,
}

pub type Parts = List<Page> where not it.is_empty()
pub type Content = time | phrase(Parts)

// `line_number` is 0 if it isn't from a file.
pub data Notice { content: Content, conditions: Conditions = Conditions {}, line_number: Size = 0 }

// What the brush writes for it, if it begins now.
pub fn Notice.parts(self, now: LocalTime) -> Parts {
  match @content {
    :time => [clock.page(now.time)]
    :phrase(parts) => parts
  }
}

// Whether `now` is in the stretch of time that starts on this day, which is counted from 1970.
spec fn Conditions.cover(self, day: Int, now: LocalTime) -> Bool {
  minute = (now.date.day_number() - day) * 1440 + now.time.hour * 60 + now.time.minute
  is_in_hours = match @hours {
    none => 0 <= minute < 1440
    some(Hours { start, end }) => start <= minute < if end < start { end + 1440 } else { end }
  }

  is_in_hours
    and (if @days is some(days) { days.has((day + 3).floor_mod(7)) })
    and (if @dates is some(dates) { dates.first.day_number() <= day <= dates.last.day_number() })
}

spec fn Conditions.hold_at(self, now: LocalTime) -> Bool {
  @cover(now.date.day_number(), now) or @cover(now.date.day_number() - 1, now)
}

// Whether it's due, if it's one of these notices.
pub spec fn Notice.is_due(self, notices: [Notice], now: LocalTime) -> Bool {
  @conditions.hold_at(now)
    and (@conditions.is_only
      or not any other in notices { other.conditions.is_only and other.conditions.hold_at(now) })
}

fn Conditions.are_met(self, now: LocalTime) -> Bool {
  claim result == @hold_at(now)

  var day: Int = now.date.day_number()
  if @hours is some(Hours { start, end }) {
    minute = now.time.hour * 60 + now.time.minute
    if end < start and minute < end {
      day -= 1  // These hours began yesterday.
    } else if minute < start or start < end <= minute {
      return false
    }
  }

  // 1970 began on a Thursday.
  if @days is some(days) and not days.has((day + 3).floor_mod(7)) { return false }
  dates = @dates else return true
  dates.first.day_number() <= day <= dates.last.day_number()
}

// Whether each of the notices is due.
pub fn which_are_due(notices: [Notice], now: LocalTime) -> List<Bool> {
  claim result.size == notices.size
  claim every index, notice in notices { result[index] == notice.is_due(notices, now) }

  has_only = notices.any(notice => notice.conditions.is_only and notice.conditions.are_met(now))
  notices.map(
    notice => (notice.conditions.is_only or not has_only) and notice.conditions.are_met(now)
  )
}
