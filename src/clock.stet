// Tells the time in Korean words. Hours take the native numbers, and minutes the Sino-Korean ones.
import time { TimeOfDay }
import ./breaking { Line, Passage }
import ./phrase { Page }

// From twelve o'clock on.
const hours = ["열두", "한", "두", "세", "네", "다섯", "여섯", "일곱", "여덟", "아홉", "열", "열한"]
const tens = ["", "십", "이십", "삼십", "사십", "오십"]
const units = ["", "일", "이", "삼", "사", "오", "육", "칠", "팔", "구"]

// The hour is on one line, and the minutes are under it.
pub fn page(now: TimeOfDay) -> Page {
  claim result.mark is none

  minutes: Text = match now.minute {
    0 => "정각"
    30 => "반"
    else => "{tens[now.minute / 10]}{units[now.minute % 10]} 분"
  }

  Page { passage: Passage { lines: [line("{hours[now.hour % 12]} 시"), line(minutes)] } }
}

fn line(text: Str) -> Line {
  phrase.read_words(text) catch _ { panic("the time is told in syllables") }
}
