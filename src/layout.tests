fn layout_of(text: Str, half: Half = :upper) -> Layout { arrange(phrase.pages(text)[0], half) }

test "a short phrase is large, and in the middle" {
  expect layout_of("물").patch == Patch { left: 44, top: 8, right: 115, bottom: 79 }
  expect layout_of("물", :lower).patch == layout_of("물").patch
}

test "a line that needs only half of the stone leaves the other half alone" {
  expect layout_of("안녕하세요", :upper).patch == Patch { left: 0, top: 12, right: 159, bottom: 43 }
  expect layout_of("안녕하세요", :lower).patch == Patch { left: 0, top: 44, right: 159, bottom: 75 }
}

type ShortWord = List<Syllable> where 1 <= it.size <= 7

test "syllables are square, in reading order and in the patch" (
  first: ShortWord,
  rest: List<ShortWord>,
  half: Half,
) {
  words = [first] + rest
  text = words.map(word => word.map(syllable => "{syllable.symbol()}").join("")).join(" ")
  for page in phrase.pages(text) {
    Layout { patch, squares } = arrange(page, half)
    expect squares.map(square => square.syllable) == page.syllables()
    is_crowded = page.lines.any(line => line.size > 2 and line.sum(word => word.size) == 5)
    least_side = if is_crowded { 23.0 } else { 27.0 }
    for index, square in squares {
      rect = square.rect
      expect rect.width() > least_side and rect.width().is_near(rect.height(), 0.001)
      expect F64(patch.left) < rect.left and rect.right < F64(patch.right + 1)
      expect F64(patch.top) < rect.top and rect.bottom < F64(patch.bottom + 1)
      for earlier in squares[..index] {
        is_on_same_line = earlier.rect.top == rect.top
        expect (is_on_same_line and earlier.rect.right < rect.left)
          or earlier.rect.bottom < rect.top
      }
    }
  }
}
