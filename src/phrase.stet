// Reads a phrase, and breaks it into pages that fit on the stone.
import unicode
import ./end_mark { EndMark }
import ./hangul { Syllable }

// A line's width is counted in tenths of a syllable.
pub const syllable_width = 10
pub const space_width = 3

// What a line holds, however many spaces it has. More would be too small to read on 80 columns.
const max_syllables = 5

// A page that's wider than five syllables and a space takes two lines, even if it would fit on one.
const max_lone_line_width = max_syllables * syllable_width + space_width

pub type Word = List<Syllable> where not it.is_empty()
pub type Line = List<Word> where not it.is_empty() and fits_on_a_line(it)

// What the stone shows at once: a whole phrase, or a part of a long one. If it `breaks_in_a_word`,
// the phrase has no space between its two lines. The mark follows the last syllable.
pub data Page { lines: List<Line>, breaks_in_a_word: Bool = false, mark: EndMark? = none }
  where 1 <= lines.size <= 2

pub type Problem = blank | not_a_syllable(Char)

fn fits_on_a_line(words: [Word]) -> Bool { words.sum(word => word.size) <= max_syllables }

pub fn width(words: [Word]) -> Int {
  words.sum(word => word.size * syllable_width) + (words.size - 1) * space_width
}

pub spec fn syllables_of(words: [Word]) -> [Syllable] { words.flat_map(word => word) }

pub spec fn words_in(lines: [Line]) -> [Word] { lines.flat_map(line => line) }

spec fn syllables_on(pages: [Page]) -> [Syllable] {
  pages.flat_map(page => syllables_of(words_in(page.lines)))
}

// Whether some space leaves five syllables at most on each side.
spec fn can_break_in_two(words: [Word]) -> Bool {
  any cut in 0..=words.size { is_good_break(words, cut) }
}

spec fn is_good_break(words: [Word], cut: Int) -> Bool {
  0 <= cut <= words.size
    and words[..cut].sum(word => word.size) <= 5
    and words[cut..].sum(word => word.size) <= 5
}

// Whether stopping after `count` syllables would leave a word of up to ten half written.
spec fn tears_a_word(words: [Word], count: Int) -> Bool {
  any index, word in words {
    word.size <= 10 and 0 < count - syllables_of(words[..index]).size < word.size
  }
}

// Whether no page begins in the middle of such a word.
spec fn keep_words_whole(pages: [Page], words: [Word]) -> Bool {
  every index in 0..pages.size { not tears_a_word(words, syllables_on(pages[..index]).size) }
}

pub fn Page.syllables(self) -> List<Syllable> {
  @lines.flat_map(line => line.flat_map(word => word))
}

pub fn Page.text(self) -> Text {
  var text = @lines.map(line => line_text(line)).join(if @breaks_in_a_word { "" } else { " " })
  if @mark is some(mark) { text.push_char(mark.symbol) }
  text
}

fn line_text(line: Line) -> Text {
  line.map(word => word.map(syllable => "{syllable.symbol()}").join("")).join(" ")
}

spec fn spells(word: [Syllable], chars: [Char]) -> Bool {
  word.size == chars.size and every index, char in chars { hangul.split(char) == word[index] }
}

// Some systems spell a syllable as separate letters, so the text is composed first.
pub fn read_words(text: Str) -> List<Word> {
  // Each character between the spaces becomes its own syllable.
  claim if succeeds {
    spec typed = unicode.words(unicode.nfc(text))
    result.size == typed.size > 0
      and every index, word in result { spells(word, typed[index].char_list()) }
  }

  // Nothing else is refused.
  claim if fails {
    spec typed = unicode.words(unicode.nfc(text))
    typed.is_empty() or any word in typed {
      any char in word.char_list() { char is not '가'..='힣' }
    }
  }

  var words = List<Word>()
  for word in unicode.words(unicode.nfc(text)) {
    words.push(
      word.char_list().map(char => hangul.split(char) else fail Problem.not_a_syllable(char))
    )
  }

  if words.is_empty() { fail Problem.blank }
  words
}

// A mark has no say in where the phrase breaks.
pub fn pages(text: Str) -> List<Page> {
  spec bare = end_mark.split_off(text).0
  spec ending = end_mark.split_off(text).1

  // All that's claimed of a phrase without a mark holds with one.
  claim succeeds == (read_words(bare) succeeds)
  claim if succeeds { syllables_on(result) == syllables_of(read_words(bare)) }
  claim if succeeds and can_break_in_two(read_words(bare)) { result.size == 1 }
  claim if succeeds { keep_words_whole(result, read_words(bare)) }

  // The parts are the same as without the mark.
  claim if succeeds {
    spec plain = unmarked_pages(bare)
    result.size == plain.size
      and every index, page in result { Page { ..page, mark: none } == plain[index] }
  }

  // The last part has the mark, and no other has any.
  claim if succeeds { result.size > 0 and result[result.size - 1].mark == ending }
  claim if succeeds {
    every page in result[..result.size - 1] { page.mark is none }
  }

  (words, mark) = end_mark.split_off(text)
  var made = unmarked_pages(words)
  made[made.size - 1].mark = mark
  made
}

fn unmarked_pages(text: Str) -> List<Page> {
  // The pages have each of the phrase's syllables once, in order.
  claim if succeeds { syllables_on(result) == syllables_of(read_words(text)) }

  claim if read_words(text) succeeds { succeeds }
  claim if succeeds {
    every page in result { page.mark is none }
  }

  // A phrase that fits on two lines is one page.
  claim if succeeds and can_break_in_two(read_words(text)) { result.size == 1 }

  // A word of up to ten syllables is all on one page, wherever it stands.
  claim if succeeds { keep_words_whole(result, read_words(text)) }

  filled = filled_pages(read_words(text))
  made = filled.map(page => balanced(page))
  prove every end in 0..=made.size { syllables_on(made[..end]) == syllables_on(filled[..end]) }
  made
}

// Each page takes as many words as it holds.
fn filled_pages(words: [Word]) -> List<Page> {
  claim syllables_on(result) == syllables_of(words)
  claim if can_break_in_two(words) { result.size <= 1 }
  claim keep_words_whole(result, words)
  claim every page in result { page.mark is none }

  var made = List<Page>()
  for index, word in words {
    invariant syllables_on(made) == syllables_of(words[..index])
    invariant keep_words_whole(made, words)
    invariant every cut in 0..=words.size {
      if is_good_break(words, cut) { is_one_page(made, words[..cut].sum(one => one.size)) }
    }

    prove every cut in 0..=words.size {
      if is_good_break(words, cut) {
        fits_beside_a_break(word, syllables_on(made).size, words[..cut].sum(one => one.size))
      }
    } by {
      good_break_leaves_room(words, cut, index)
    }

    if word.size <= 2 * max_syllables {
      proof tears_no_other_word(words, index, 0)
      add(edit made, word, follows_a_cut: false)
    } else {
      // No page could hold it, so its pieces count as words.
      cut = pieces(word)
      for place, piece in cut {
        invariant syllables_on(made) == syllables_of(words[..index]) + syllables_of(cut[..place])

        proof tears_no_other_word(words, index, syllables_of(cut[..place]).size)
        add(edit made, piece, follows_a_cut: place > 0)
      }
    }
  }

  made
}

// Puts all of a word on the last page, or else on a new one.
fn add(edit made: List<Page>, word: Word, follows_a_cut: Bool) {
  claim syllables_on(made) == syllables_on(old made) + word
  claim made.size <= (old made).size + 1
  claim if (every page in old made { page.mark is none }) {
    every page in made { page.mark is none }
  }

  claim every end in 0..made.size { made[..end] == (old made)[..end] }
  claim every upper in 0..=5 {
    if is_one_page(old made, upper)
        and fits_beside_a_break(word, syllables_on(old made).size, upper) {
      is_one_page(made, upper)
    }
  }

  if made.last()?.followed_by(word, follows_a_cut) is some(fuller) {
    made[made.size - 1] = fuller
  } else {
    lines: List<Line> = pieces(word).map(piece => [piece])
    made.push(Page { breaks_in_a_word: lines.size == 2, lines })
  }
}

// Returns none if the page hasn't room for all of the word. No line holds two pieces of one word,
// so a piece that follows a cut always begins a line.
fn Page.followed_by(self, word: Word, follows_a_cut: Bool) -> Page? {
  claim if result is some(page) {
    syllables_of(words_in(page.lines)) == syllables_of(words_in(@lines)) + word
  }

  claim if @mark is none { result?.mark is none }

  claim every upper in 0..=5 {
    if @breaks_no_sooner(upper)
        and fits_beside_a_break(word, syllables_of(words_in(@lines)).size, upper) {
      result is some(page) and page.breaks_no_sooner(upper)
    }
  }

  prove words_in(@lines) == if @lines.size == 1 { @lines[0] } else { @lines[0] + @lines[1] }
  prove every line in @lines { syllables_of(line).size == line.sum(one => one.size) }
  match (@lines, pieces(word)) {
    ([upper], [_]) if fits_on_a_line(upper + [word]) => Page { lines: [upper + [word]] }
    ([upper], [_]) => Page { lines: [upper, [word]], breaks_in_a_word: follows_a_cut }
    ([upper], [first, second]) if fits_on_a_line(upper + [first]) => {
      Page { lines: [upper + [first], [second]], breaks_in_a_word: true }
    }
    ([upper, lower], [_]) if fits_on_a_line(lower + [word]) => {
      Page { ..self, lines: [upper, lower + [word]] }
    }
    else => none
  }
}

// Whether there's one page at most, and it has no break in its first `upper` syllables.
spec fn is_one_page(pages: [Page], upper: Int) -> Bool {
  pages.is_empty() or (pages.size == 1 and pages[0].breaks_no_sooner(upper))
}

spec fn Page.breaks_no_sooner(self, upper: Int) -> Bool {
  @lines.size == 1 or @lines[0].sum(word => word.size) >= upper
}

// Whether a word that follows `start` syllables lies on one of two lines, if the first has `upper`.
spec fn fits_beside_a_break(word: Word, start: Int, upper: Int) -> Bool {
  start + word.size <= upper or (upper <= start and start + word.size <= upper + 5)
}

proof fn good_break_leaves_room(words: [Word], cut: Int, index: Int) {
  require is_good_break(words, cut), 0 <= index < words.size

  claim fits_beside_a_break(
    words[index],
    syllables_of(words[..index]).size,
    words[..cut].sum(word => word.size),
  )

  prove syllables_of(words[..index]).size == words[..index].sum(word => word.size)
  prove words[..index + 1].sum(word => word.size) <= words.sum(word => word.size)
  prove words.sum(word => word.size)
    == words[..cut].sum(word => word.size) + words[cut..].sum(word => word.size)
}

proof fn tears_no_other_word(words: [Word], index: Int, written: Int) {
  require 0 <= index < words.size, 0 <= written <= words[index].size
  require written == 0 or words[index].size > 10

  claim not tears_a_word(words, syllables_of(words[..index]).size + written)
}

// A word that's too long for a line is cut into nearly equal pieces.
fn pieces(word: Word) -> List<Word> {
  claim syllables_of(result) == word
  claim if word.size <= 5 { result == [word] }

  count = word.size.ceil_div(max_syllables)
  List.filled_by(count, index => {
    copy word[(index * word.size).ceil_div(count)..((index + 1) * word.size).ceil_div(count)]
  })
}

// Puts the break between two lines where the wider is narrowest, so that they can be larger. That
// never overfills one, since any line that fits is narrower than six syllables and a space. For the
// same reason, it never moves a break that's in a word.
fn balanced(page: Page) -> Page {
  claim words_in(result.lines) == words_in(page.lines)
  claim if page.mark is none { result.mark is none }

  words = page.lines.flat_map(line => line)
  if width(words) <= max_lone_line_width { return Page { lines: [words] } }

  var best = page.lines[0].size
  for cut in reverse 1..page.lines[0].size {
    if widest(words, cut) < widest(words, best) { best = cut }
  }

  Page { ..page, lines: [copy words[..best], copy words[best..]] }
}

fn widest(words: [Word], cut: Size) -> Int { max(width(words[..cut]), width(words[cut..])) }
