// Reads a phrase, and breaks it into pages that fit on the stone.
import unicode
import ./hangul { Syllable }

// A line's width is counted in tenths of a syllable.
pub const syllable_width = 10
pub const space_width = 3

// What a line holds, however many spaces it has. More would be too small to read on 80 columns.
const max_syllables = 5

// A page that's wider than five syllables and a space takes two lines, even if it would fit on one.
const max_lone_line_width = max_syllables * syllable_width + space_width

pub type Word = List<Syllable> where not it.is_empty()
pub type Line = List<Word> where not it.is_empty() and fits_on_a_line(it)

// What the stone shows at once: a whole phrase, or a part of a long one.
pub data Page { lines: List<Line> } where 1 <= lines.size <= 2

pub type Problem = blank | not_a_syllable(Char)

fn fits_on_a_line(words: [Word]) -> Bool { words.sum(word => word.size) <= max_syllables }

pub fn width(words: [Word]) -> Int {
  words.sum(word => word.size * syllable_width) + (words.size - 1) * space_width
}

pub spec fn syllables_of(words: [Word]) -> [Syllable] { words.flat_map(word => word) }

pub spec fn words_in(lines: [Line]) -> [Word] { lines.flat_map(line => line) }

spec fn words_on(pages: [Page]) -> [Word] { pages.flat_map(page => words_in(page.lines)) }

// Whether some space leaves five syllables at most on each side.
spec fn can_break_in_two(words: [Word]) -> Bool {
  any cut in 0..=words.size { is_good_break(words, cut) }
}

spec fn is_good_break(words: [Word], cut: Int) -> Bool {
  0 <= cut <= words.size
    and words[..cut].sum(word => word.size) <= 5
    and words[cut..].sum(word => word.size) <= 5
}

// Whether stopping after `count` syllables would leave a word of up to ten half written.
spec fn tears_a_word(words: [Word], count: Int) -> Bool {
  any index, word in words {
    word.size <= 10 and 0 < count - syllables_of(words[..index]).size < word.size
  }
}

pub fn Page.syllables(self) -> List<Syllable> {
  @lines.flat_map(line => line.flat_map(word => word))
}

pub fn Page.text(self) -> Text {
  words = @lines.flat_map(line => line)
  words.map(word => word.map(syllable => "{syllable.symbol()}").join("")).join(" ")
}

spec fn spells(word: [Syllable], chars: [Char]) -> Bool {
  word.size == chars.size and every index, char in chars { hangul.split(char) == word[index] }
}

// Some systems spell a syllable as separate letters, so the text is composed first.
pub fn read_words(text: Str) -> List<Word> {
  // Each character between the spaces becomes its own syllable.
  claim if succeeds {
    spec typed = unicode.words(unicode.nfc(text))
    result.size == typed.size > 0
      and every index, word in result { spells(word, typed[index].char_list()) }
  }

  // Nothing else is refused.
  claim if fails {
    spec typed = unicode.words(unicode.nfc(text))
    typed.is_empty() or any word in typed {
      any char in word.char_list() { char is not '가'..='힣' }
    }
  }

  var words = List<Word>()
  for word in unicode.words(unicode.nfc(text)) {
    words.push(
      word.char_list().map(char => hangul.split(char) else fail Problem.not_a_syllable(char))
    )
  }

  if words.is_empty() { fail Problem.blank }
  words
}

pub fn pages(text: Str) -> List<Page> {
  // The pages have each of the phrase's syllables once, in order.
  claim if succeeds {
    syllables_of(words_on(result)) == syllables_of(read_words(text))
  }

  claim if read_words(text) succeeds { succeeds }

  // A phrase that fits on two lines is one page.
  claim if succeeds and can_break_in_two(read_words(text)) { result.size == 1 }

  // So is a word of up to ten syllables, wherever it stands.
  claim if succeeds {
    every end in 0..=result.size {
      not tears_a_word(read_words(text), syllables_of(words_on(result[..end])).size)
    }
  }

  paired(filled_lines(cut_to_fit(read_words(text))))
}

fn cut_to_fit(words: [Word]) -> List<Word> {
  claim syllables_of(result) == syllables_of(words)
  claim if words.all(word => word.size <= 5) { result == words }

  var cut = List<Word>()
  for word in words { cut += pieces(word) }

  cut
}

// Each line takes as many words as it holds.
fn filled_lines(words: [Word]) -> List<Line> {
  claim words_in(result) == words
  claim if can_break_in_two(words) { result.size <= 2 }

  var lines = List<Line>()
  for index, word in words {
    invariant words_in(lines) == words[..index]
    invariant if lines.size == 1 { lines[0] == words[..index] }
    invariant if lines.size == 2 {
      lines[0].size <= index and lines[1] == words[lines[0].size..index]
    }

    invariant every cut in 0..=words.size {
      if is_good_break(words, cut) {
        lines.size <= 1 or (lines.size == 2 and lines[0].size >= cut)
      }
    }

    spec start = if lines.size == 2 { lines[0].size } else { 0 }
    prove every cut in 0..=words.size {
      if is_good_break(words, cut) and (index < cut or cut <= start) {
        words[start..index + 1].sum(one => one.size) <= 5
      }
    } by {
      fits_beside_a_break(words, cut, start, index + 1)
    }

    prove if lines.last() is some(line) and lines.size <= 2 {
      line + [word] == words[start..index + 1]
    }

    if edit lines.last() is some(line) and fits_on_a_line(line + [word]) {
      line.push(word)
    } else {
      lines.push([word])
    }
  }

  lines
}

proof fn fits_beside_a_break(words: [Word], cut: Int, start: Int, end: Int) {
  require is_good_break(words, cut), 0 <= start <= end <= words.size, end <= cut or cut <= start

  claim words[start..end].sum(word => word.size) <= 5
}

fn paired(lines: [Line]) -> List<Page> {
  claim words_on(result) == words_in(lines)
  claim result.size == lines.size.ceil_div(2)

  var made = List<Page>()
  for index in 0..lines.size.ceil_div(2) {
    made.push(balanced(lines[2 * index..min(2 * index + 2, lines.size)]))
  }

  made
}

// A word that's too long for a line is cut into nearly equal pieces.
fn pieces(word: Word) -> List<Word> {
  claim syllables_of(result) == word
  claim if word.size <= 5 { result == [word] }

  count = word.size.ceil_div(max_syllables)
  List.filled_by(count, index => {
    copy word[(index * word.size).ceil_div(count)..((index + 1) * word.size).ceil_div(count)]
  })
}

// Puts the break between two lines where the wider is narrowest, so that they can be larger. That
// never overfills one, since any line that fits is narrower than six syllables and a space.
fn balanced(lines: [Line]) -> Page {
  claim words_in(result.lines) == words_in(lines)

  words = lines.flat_map(line => line)
  if width(words) <= max_lone_line_width { return Page { lines: [words] } }

  var best = lines[0].size
  for cut in reverse 1..lines[0].size {
    if widest(words, cut) < widest(words, best) { best = cut }
  }

  Page { lines: [copy words[..best], copy words[best..]] }
}

fn widest(words: [Word], cut: Size) -> Int { max(width(words[..cut]), width(words[cut..])) }
