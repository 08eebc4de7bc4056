import ./helpers { layout_of, typed, with_mark }

test "a short phrase is large, and in the middle" {
  expect layout_of("물").patch == Patch { left: 44, top: 8, right: 115, bottom: 79 }
  expect layout_of("물", :lower).patch == layout_of("물").patch
}

test "a line that needs only half of the stone leaves the other half alone" {
  expect layout_of("안녕하세요", :upper).patch == Patch { left: 0, top: 12, right: 159, bottom: 43 }
  expect layout_of("안녕하세요", :lower).patch == Patch { left: 0, top: 44, right: 159, bottom: 75 }
}

type ShortWord = List<Syllable> where 1 <= it.size <= 7

test "syllables are square, in reading order and in the patch" (
  first: ShortWord,
  rest: List<ShortWord>,
  half: Half,
  mark: EndMark?,
) {
  text = typed([first] + rest)
  for page in phrase.pages(with_mark(text, mark)) {
    Layout { patch, squares, .. } = arrange(page, half)
    expect squares.map(square => square.syllable) == page.syllables()
    is_crowded = page.passage.lines.any(line => line.size > 2 and line.sum(word => word.size) == 5)
    least_side = match (is_crowded, page.mark) {
      (false, none) => 27.0
      (true, none) => 23.0
      (false, some(_)) => 24.5
      (true, some(_)) => 21.0
    }

    for index, square in squares {
      rect = square.rect
      expect rect.width() > least_side and rect.width().is_near(rect.height(), 0.001)
      expect F64(patch.left) < rect.left and rect.right < F64(patch.right + 1)
      expect F64(patch.top) < rect.top and rect.bottom < F64(patch.bottom + 1)
      for earlier in squares[..index] {
        is_on_same_line = earlier.rect.top == rect.top
        expect (is_on_same_line and earlier.rect.right < rect.left)
          or earlier.rect.bottom < rect.top
      }
    }
  }
}

test "a mark stands just to the right of the last syllable, on its line and in the patch" (
  first: ShortWord,
  rest: List<ShortWord>,
  half: Half,
  mark: EndMark,
) {
  text = typed([first] + rest)
  page = arrange(phrase.pages(with_mark(text, mark)).last() else panic("no page"), half)
  last = page.squares[page.squares.size - 1].rect
  strokes = (page.slot else panic("no slot")).strokes()
  expect strokes[0].path[0].x < last.right + last.width() / 3.0
  for stroke in strokes {
    for point in stroke.path {
      expect last.right < point.x - stroke.radius < last.right + 0.6 * last.width()
      expect point.x + stroke.radius < F64(page.patch.right)
      expect last.top < point.y < last.bottom
    }
  }
}

test "a mark makes a page smaller only if its line wouldn't fit" {
  (text, is_smaller) =
    each(("물", false), ("좋아하십니까", false), ("고맙습니다 네", false), ("안녕하세요", true))
  (plain, marked) = (layout_of(text).squares[0].rect, layout_of("{text}!").squares[0].rect)
  expect marked.width().is_near(plain.width(), 0.001) == not is_smaller
}
