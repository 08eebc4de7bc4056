import ./breaking { width }
import ./helpers { typed }

// Shows a break between lines as /, and one between pages as |.
fn broken(text: Str) -> Text {
  pages(text).map(page => page.passage.lines.map(line => line_text(line)).join("/")).join("|")
}

test broken {
  "물"                                  => "물"
  "안녕하세요"                          => "안녕하세요"
  " 봄 \t 바람\n"                       => "봄 바람"
  "봄\u{3000}비"                        => "봄 비"
  "물로 쓴 글씨"                        => "물로 쓴/글씨"
  "이 또한 곧 가"                       => "이 또한/곧 가"
  "고맙습니다만"                        => "고맙습/니다만"
  "나 보기가 역겨워 가실 때에는 말없이" => "나 보기가/역겨워 가실|때에는/말없이"
  "가나다라마바사아자차카"              => "가나다라/마바사아|자차카"
  "아이들 좋아하십니까?"                => "아이들|좋아하/십니까"
  "\u{1112}\u{1161}\u{11AB}"            => "한"
}

test "a line holds five syllables, however many spaces stand between them" {
  expect broken("새해 복 많이 받으세요") == "새해 복 많이/받으세요"
  expect broken("봄 비 눈 꽃 달 별 산 강 숲 길") == "봄 비 눈 꽃 달/별 산 강 숲 길"
  expect broken("봄 비 눈 꽃 달 별 산 강 숲 길 끝") == "봄 비 눈 꽃 달/별 산 강 숲 길|끝"
  expect broken("사랑해 고마워 행복해") == "사랑해/고마워|행복해"
}

test "a word of up to ten syllables isn't torn between two parts" {
  (text, parts) = each(
    ("여러분 안녕하십니까", "여러분|안녕하/십니까"),
    ("안녕하십니까 여러분", "안녕하/십니까|여러분"),
    ("진심으로 감사드립니다", "진심으로|감사드/립니다"),
    ("생일 축하드립니다", "생일 축하드/립니다"),
    ("안녕하십니까 손님", "안녕하/십니까 손님"),
    ("봄 비 눈 꽃 달 별 안녕하십니까", "봄 비 눈/꽃 달 별|안녕하/십니까"),
    ("가 나다라마바사아자차", "가|나다라마바/사아자차"),
  )
  expect broken(text) == parts
}

test "a longer word is shared among parts" {
  expect broken("봄 가나다라마바사아자차카") == "봄 가나다라/마바사아|자차카"
  expect broken("여러분 가나다라마바사아자차카 봄") == "여러분/가나다라|마바사아/자차카 봄"
}

test "a caption has no space where a word is cut" {
  (text, captions) = each(
    ("생일 축하드립니다", "생일 축하드립니다"),
    ("안녕하십니까 손님", "안녕하십니까 손님"),
    ("여러분 안녕하십니까", "여러분|안녕하십니까"),
    ("안녕하십니까 여러분", "안녕하십니까|여러분"),
    ("봄 가나다라마바사아자차카", "봄 가나다라마바사아|자차카"),
  )
  expect pages(text).map(page => page.text()).join("|") == captions
}

test "anything but syllables, spaces and a mark at the end is refused" {
  expect pages("") fails Problem.blank
  expect pages("  ") fails Problem.blank
  expect pages("안녕,") fails Problem.not_a_syllable(',')
  expect pages("안녕 !") fails Problem.not_a_syllable('!')
  expect pages("안녕?!") fails Problem.not_a_syllable('?')
  expect pages("ㅋㅋ") fails Problem.not_a_syllable('ㅋ')
}

test "the pages have the phrase's syllables, in order" (first: Word, rest: List<Word>) {
  words = [first] + rest
  expect pages(typed(words)).flat_map(page => page.syllables()) == words.flat_map(word => word)
}

// Each caption has to be the next stretch of the phrase, just as it was typed.
fn expect_captions_spell(text: Str) {
  var rest = text.trim()
  for page in pages(text) {
    expect rest.starts_with(page.text())
    rest = rest.trim_prefix(page.text()).trim()
  }

  expect rest == ""
}

test "the captions spell the phrase, however long its words are" (first: Word, rest: List<Word>) {
  expect_captions_spell(typed([first] + rest))
}

// Every way to put spaces among this many syllables.
fn spacings(count: Size) -> List<Text> {
  List.filled_by(1 << (count - 1), spaces => {
    var text = ""
    for index, char in "가나다라마바사아자차카타파".char_list()[..count] {
      text.push_char(char)
      if (spaces >> index) & 1 == 1 { text.add(" ") }
    }

    text
  })
}

fn words_of(page: Page) -> List<Word> { page.passage.lines.flat_map(line => line) }

// Whether some space leaves five syllables at most on each side.
fn fits_two_lines(words: [Word]) -> Bool {
  any cut in 0..=words.size {
    words[..cut].sum(word => word.size) <= 5 and words[cut..].sum(word => word.size) <= 5
  }
}

// The pieces that begin a page and have to stay together: both, if they're those of a word of six
// to ten syllables, and otherwise just the first.
fn opening_of(page: Page, whole_words: [Word]) -> List<Word> {
  words = words_of(page)
  if words is [first, second, ..] and whole_words.has(first + second) {
    [first, second]
  } else {
    [words[0]]
  }
}

test "however a phrase is spaced, each part takes as many words as two lines hold" {
  for text in spacings(each(1..=13)) {
    parts = pages(text)
    expect parts.map(page => page.text()).join("").replace(" ", "") == text.replace(" ", "")
    if fits_two_lines(read_words(text)) { expect parts.size == 1 }
    for index, page in parts {
      expect page.passage.lines.all(line => line.sum(word => word.size) <= 5)
      if parts.get(index + 1) is some(next) {
        expect not fits_two_lines(words_of(page) + opening_of(next, read_words(text)))
      }
    }
  }
}

test "however a phrase is spaced, a word of up to ten syllables is on the stone all at once" {
  for text in spacings(each(1..=13)) {
    parts = pages(text).map(page => page.syllables())
    for word in read_words(text).filter(one => one.size <= 10) {
      // No syllable comes twice in these phrases.
      expect parts.any(part => word.all(syllable => part.has(syllable)))
    }
  }
}

test "however a phrase is spaced, its captions have those spaces and no others" {
  for text in spacings(each(1..=13)) { expect_captions_spell(text) }
}

test "however a phrase is spaced, its lines break where they can be largest" {
  for page in spacings(each(1..=10)).flat_map(text => pages(text)) {
    (words, count) = (words_of(page), page.syllables().size)
    expect (page.passage.lines.size == 1) == (count < 5 or (count == 5 and words.size <= 2))
    [first, second] = page.passage.lines else continue
    chosen = max(width(first), width(second))
    for cut in 1..words.size {
      other = max(width(words[..cut]), width(words[cut..]))

      // In a tie, the first line is the longer.
      expect chosen < other or (chosen == other and cut <= first.size)
    }
  }
}

test "a mark may follow a syllable that's spelled as separate letters" {
  expect pages(unicode.nfd("물?")) == pages("물?")
}

test "however a phrase is spaced, a mark ends its last part and changes nothing else" {
  (mark, after) = each((EndMark.exclamation, ""), (:question, "  "), (:full_stop, "\u{3000}"))
  for text in spacings(each(1..=12)) {
    (plain, marked) = (pages(text), pages("{text}{mark.symbol}{after}"))
    last = plain.size - 1
    expect plain.all(page => page.mark is none)
    expect marked == plain[..last] + [Page { ..plain[last], mark }]
    expect marked[last].text() == "{plain[last].text()}{mark.symbol}"
  }
}
