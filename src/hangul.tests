import unicode

fn spelled(char: Char) -> Text? {
  syllable = try split(char)
  syllable.letters().map(letter => "{letter.symbol()}").join("")
}

test spelled {
  '가'       => "ㄱㅏ"
  '물'       => "ㅁㅜㄹ"
  '의'       => "ㅇㅡㅣ"
  '꽃'       => "ㄱㄱㅗㅊ"
  '닭'       => "ㄷㅏㄹㄱ"
  '뷁'       => "ㅂㅜㅔㄹㄱ"
  '힣'       => "ㅎㅣㅎ"
  'ㄱ'       => none
  'a'        => none
  '\u{ABFF}' => none
  '\u{D7A4}' => none
}

// How each of Unicode's conjoining letters is spelled, from U+1100, U+1161 and U+11A8 on.
const initials = "ㄱ ㄱㄱ ㄴ ㄷ ㄷㄷ ㄹ ㅁ ㅂ ㅂㅂ ㅅ ㅅㅅ ㅇ ㅈ ㅈㅈ ㅊ ㅋ ㅌ ㅍ ㅎ"
const medials = "ㅏ ㅐ ㅑ ㅒ ㅓ ㅔ ㅕ ㅖ ㅗ ㅗㅏ ㅗㅐ ㅗㅣ ㅛ ㅜ ㅜㅓ ㅜㅔ ㅜㅣ ㅠ ㅡ ㅡㅣ ㅣ"

const finals = "ㄱ ㄱㄱ ㄱㅅ ㄴ ㄴㅈ ㄴㅎ ㄷ ㄹ ㄹㄱ ㄹㅁ ㄹㅂ ㄹㅅ ㄹㅌ ㄹㅍ ㄹㅎ "
  + "ㅁ ㅂ ㅂㅅ ㅅ ㅅㅅ ㅇ ㅈ ㅊ ㅋ ㅌ ㅍ ㅎ"

test "every syllable has the letters that Unicode decomposes it into" {
  var spellings = Map<Int, Text>()
  for (first, row) in [(0x1100, initials[..]), (0x1161, medials[..]), (0x11A8, finals[..])] {
    for offset, word in row.words().list() { spellings[first + offset] = word }
  }

  for code in 0xAC00..=0xD7A3 {
    char = Char.of(u32(code)) else panic("not a character")
    var expected = ""
    for part in unicode.nfd("{char}").chars {
      expected.add(spellings.get(Int(part)) else panic("not a conjoining letter"))
    }

    expect spelled(char) == expected
  }
}
