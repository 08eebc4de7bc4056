import ./helpers { are_in_reading_order, arrow }

fn arrows(letter: Letter) -> Text {
  "{letter.symbol()}" + of_letter(letter, false).map(shape => arrow(shape.path)).join("")
}

test "each consonant's strokes go in the order that schools teach" {
  expect Consonant.all.map(consonant => arrows(:consonant(consonant))).join(" ")
    == "ㄱ↘ ㄴ↘ ㄷ→↘ ㄹ↘→↘ ㅁ↓↘→ ㅂ↓↓→→ ㅅ↙↘ ㅇ○ ㅈ↙↘ ㅊ→↙↘ ㅋ↘→ ㅌ→→↘ ㅍ→↓↓→ ㅎ→→○"
}

test "each vowel's strokes go in the order that schools teach" {
  expect FlatVowel.all.map(vowel => arrows(:flat(vowel))).join(" ") == "ㅗ↓→ ㅛ↓↓→ ㅜ→↓ ㅠ→↓↓ ㅡ→"
  expect UprightVowel.all.map(vowel => arrows(:upright(vowel))).join(" ")
    == "ㅏ↓→ ㅐ↓→↓ ㅑ↓→→ ㅒ↓→→↓ ㅓ→↓ ㅔ→↓↓ ㅕ→→↓ ㅖ→→↓↓ ㅣ↓"
}

fn all_letters() -> List<Letter> {
  Consonant.all.map(consonant => Letter.consonant(consonant))
    + FlatVowel.all.map(vowel => Letter.flat(vowel))
    + UprightVowel.all.map(vowel => Letter.upright(vowel))
}

test "a letter's bars go from the top down, and its posts from left to right" {
  for letter in all_letters() {
    expect are_in_reading_order(of_letter(letter, false).map(shape => shape.path))
  }
}

test "level strokes are bars, and vertical ones are an upright vowel's stems or else posts" {
  is_beside_vowel = each(false, true)
  for letter in all_letters() {
    for shape in of_letter(letter, is_beside_vowel) {
      match (shape.path.size, arrow(shape.path)) {
        (2, "→") => expect shape.kind is :bar
        (2, "↓") => expect shape.kind == if letter is :upright(_) { :stem } else { :post }
        else => expect shape.kind is :bend | :sweep
      }
    }
  }
}

test "a ring goes counterclockwise from its top" {
  path = of_letter(:consonant(:ieung), false)[0].path
  expect path[0].y == 0.0 and path[1].x < path[0].x
}

test "beside a vowel, ㄱ and ㅋ curve and keep their number of strokes" {
  expect of_letter(:consonant(:giyeok), true).map(shape => shape.kind) == [:sweep]
  expect of_letter(:consonant(:kieuk), true).map(shape => shape.kind) == [:sweep, :bar]
}

test "a mark ends with a dot, and any stroke before that ends above it" {
  expect EndMark.all.map(mark => arrows(:mark(mark))).join(" ") == "!↓↓ ?↘↓ .↓"
  for mark in EndMark.all {
    strokes = of_letter(:mark(mark), false)
    (earlier, dot) = (strokes[..strokes.size - 1], strokes[strokes.size - 1])
    expect dot.kind is :dot and not earlier.any(shape => shape.kind is :dot)
    for shape in earlier {
      expect shape.path.last()?.x == dot.path[0].x
      expect shape.path.all(point => point.y < dot.path[0].y)
    }
  }
}
