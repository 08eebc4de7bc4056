// Says what would be due at a moment, for --at.
import time { Date }
import zone { LocalTime }
import ./clock
import ./notice { Notice }
import ./notice_file

// Takes only the form 2027-01-09 10:00.
pub fn parse_moment(text: Str) -> LocalTime? {
  (day, time_of_day) = text.cut(' ')
  LocalTime { date: try Date.parse(day), time: try notice_file.parse_time(try time_of_day) }
}

pub fn report(notices: [Notice], now: LocalTime) -> List<Text> {
  var lines = List<Text>()
  for place, is_due in notice.which_are_due(notices, now) {
    if not is_due { continue }
    captions = notices[place].parts(now).map(page => page.text())
    lines.push("{notices[place].line_number} {captions.join(" / ")}")
  }

  if lines.is_empty() { ["- {clock.page(now.time).text()}"] } else { lines }
}
