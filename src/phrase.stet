// Reads a phrase, and breaks it into pages that fit on the stone.
import unicode
import ./hangul { Syllable }

// A line's width is counted in tenths of a syllable.
pub const syllable_width = 10
pub const space_width = 3

// What a line holds, however many spaces it has. More would be too small to read on 80 columns.
const max_syllables = 5

// A page that's wider than five syllables and a space takes two lines, even if it would fit on one.
const max_lone_line_width = max_syllables * syllable_width + space_width

pub type Word = List<Syllable> where not it.is_empty()
pub type Line = List<Word> where not it.is_empty() and fits_on_a_line(it)

// What the stone shows at once: a whole phrase, or a part of a long one.
pub data Page { lines: List<Line> } where 1 <= lines.size <= 2

pub type Problem = blank | not_a_syllable(Char)

fn fits_on_a_line(words: [Word]) -> Bool { words.sum(word => word.size) <= max_syllables }

pub fn width(words: [Word]) -> Int {
  words.sum(word => word.size * syllable_width) + (words.size - 1) * space_width
}

pub fn Page.syllables(self) -> List<Syllable> {
  @lines.flat_map(line => line.flat_map(word => word))
}

pub fn Page.text(self) -> Text {
  words = @lines.flat_map(line => line)
  words.map(word => word.map(syllable => "{syllable.symbol()}").join("")).join(" ")
}

// Some systems spell a syllable as separate letters, so the text is composed first.
pub fn read_words(text: Str) -> List<Word> {
  var words = List<Word>()
  for word in unicode.words(unicode.nfc(text)) {
    words.push(
      word.char_list().map(char => hangul.split(char) else fail Problem.not_a_syllable(char))
    )
  }

  if words.is_empty() { fail Problem.blank }
  words
}

pub fn pages(text: Str) -> List<Page> {
  var lines = List<Line>()
  for word in read_words(text) {
    for piece in pieces(word) {
      if edit lines.last() is some(line) and fits_on_a_line(line + [piece]) {
        line.push(piece)
      } else {
        lines.push([piece])
      }
    }
  }

  lines.chunks(2).map(pair => balanced(pair))
}

// A word that's too long for a line is cut into nearly equal pieces.
fn pieces(word: Word) -> List<Word> {
  count = word.size.ceil_div(max_syllables)
  List.filled_by(count, index => {
    copy word[(index * word.size).ceil_div(count)..((index + 1) * word.size).ceil_div(count)]
  })
}

// Puts the break between two lines where the wider is narrowest, so that they can be larger. That
// never overfills one, since any line that fits is narrower than six syllables and a space.
fn balanced(lines: [Line]) -> Page {
  words = lines.flat_map(line => line)
  if width(words) <= max_lone_line_width { return Page { lines: [words] } }

  var best = lines[0].size
  for cut in reverse 1..lines[0].size {
    if widest(words, cut) < widest(words, best) { best = cut }
  }

  Page { lines: [copy words[..best], copy words[best..]] }
}

fn widest(words: [Word], cut: Size) -> Int { max(width(words[..cut]), width(words[cut..])) }
