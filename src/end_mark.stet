// The marks that a phrase may end with.
import unicode

pub table EndMark | symbol: Char {
  exclamation     | '!'
  question        | '?'
  full_stop       | '.'
}

pub fn of_char(char: Char) -> EndMark? { EndMark.all.first_where(mark => mark.symbol == char) }

// Returns a phrase without its mark, and the mark. Only one that stands directly after the last
// word counts, so any other stays in the text, to be refused there.
pub fn split_off(text: Str) -> (Str, EndMark?) {
  // Nothing is taken off but one mark and the spaces around the phrase.
  claim match result.1 {
    none => result.0 == text
    some(mark) => unicode.trim(text).bytes == result.0.bytes + [u8(Int(mark.symbol))]
      and ends_in_a_word(result.0)
  }

  trimmed = unicode.trim(text)
  for mark in EndMark.all {
    before = trimmed.strip_suffix("{mark.symbol}") else continue
    if ends_in_a_word(before) { return (before, mark) }
  }

  (text, none)
}

fn ends_in_a_word(text: Str) -> Bool {
  text.char_list().last() is some(last) and not last.is_space()
}

test split_off {
  "물"                => ("물", none)
  "물!"               => ("물", some(:exclamation))
  " 누구요? \u{3000}" => ("누구요", some(:question))
  "봄 소식."          => ("봄 소식", some(:full_stop))
  "물?!"              => ("물?", some(:exclamation))
  "물\u{3000}!"       => ("물\u{3000}!", none)
  " !"                => (" !", none)
}
