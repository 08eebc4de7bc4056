// Reads a phrase into pages, and spells a page out again. breaking.stet decides where they break.
import unicode
import ./breaking { Line, Passage, Word }
import ./end_mark { EndMark }
import ./hangul { Syllable }

// What the stone shows at once: a whole phrase, or a part of a long one. The mark follows the last
// syllable.
pub data Page { passage: Passage, mark: EndMark? = none }

pub type Problem = blank | not_a_syllable(Char)

pub fn Page.syllables(self) -> List<Syllable> {
  @passage.lines.flat_map(line => line.flat_map(word => word))
}

pub fn Page.text(self) -> Text {
  between = if @passage.breaks_in_a_word { "" } else { " " }
  var text = @passage.lines.map(line => line_text(line)).join(between)
  if @mark is some(mark) { text.push_char(mark.symbol) }
  text
}

fn line_text(line: Line) -> Text {
  line.map(word => word.map(syllable => "{syllable.symbol()}").join("")).join(" ")
}

spec fn spells(word: [Syllable], chars: [Char]) -> Bool {
  word.size == chars.size and every index, char in chars { hangul.split(char) == word[index] }
}

// Some systems spell a syllable as separate letters, so the text is composed first.
pub fn read_words(text: Str) -> List<Word> {
  // Each character between the spaces becomes its own syllable.
  claim if succeeds {
    spec typed = unicode.words(unicode.nfc(text))
    result.size == typed.size > 0
      and every index, word in result { spells(word, typed[index].char_list()) }
  }

  // Nothing else is refused.
  claim if fails {
    spec typed = unicode.words(unicode.nfc(text))
    typed.is_empty() or any word in typed {
      any char in word.char_list() { char is not '가'..='힣' }
    }
  }

  var words = List<Word>()
  for word in unicode.words(unicode.nfc(text)) {
    words.push(
      word.char_list().map(char => hangul.split(char) else fail Problem.not_a_syllable(char))
    )
  }

  if words.is_empty() { fail Problem.blank }
  words
}

pub fn pages(text: Str) -> List<Page> {
  spec bare = end_mark.split_off(text).0
  spec ending = end_mark.split_off(text).1

  // The words alone decide whether it's refused, and how it's broken.
  claim succeeds == (read_words(bare) succeeds)
  claim if succeeds {
    result.map(page => page.passage) == breaking.passages(read_words(bare))
  }

  // The last part has the mark, and no other has any.
  claim if succeeds { result.size > 0 and result[result.size - 1].mark == ending }
  claim if succeeds {
    every page in result[..result.size - 1] { page.mark is none }
  }

  (words, mark) = end_mark.split_off(text)
  passages = breaking.passages(read_words(words))
  var made = List<Page>()
  made.reserve_exact(passages.size)  // A file can have thousands of phrases of one page each.
  for passage in take passages { made.push(Page { passage }) }
  made[made.size - 1].mark = mark
  made
}
