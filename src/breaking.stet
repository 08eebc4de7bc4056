// Breaks a phrase's words into passages that fit on the stone, and each of those into lines.
//
// breaking_proof.stet has the lemmas, and the terms that only the steps of the proof use.
part breaking_proof

import ./hangul { Syllable }

// A line's width is counted in tenths of a syllable.
pub const syllable_width = 10
pub const space_width = 3

// What a line holds, however many spaces it has. More would be too small to read on 80 columns.
const max_syllables = 5

// A passage that's wider than five syllables and a space takes two lines, even if it would fit on
// one.
const max_lone_line_width = max_syllables * syllable_width + space_width

pub type Word = List<Syllable> where not it.is_empty()
pub type Line = List<Word> where not it.is_empty() and fits_on_a_line(it)

// The words of one page. If it `breaks_in_a_word`, the phrase has no space between its two lines.
pub data Passage { lines: List<Line>, breaks_in_a_word: Bool = false } where 1 <= lines.size <= 2

fn fits_on_a_line(words: [Word]) -> Bool { words.sum(word => word.size) <= max_syllables }

pub fn width(words: [Word]) -> Int {
  words.sum(word => word.size * syllable_width) + (words.size - 1) * space_width
}

pub spec fn syllables_of(words: [Word]) -> [Syllable] { words.flat_map(word => word) }

pub spec fn words_in(lines: [Line]) -> [Word] { lines.flat_map(line => line) }

spec fn syllables_on(passages: [Passage]) -> [Syllable] {
  passages.flat_map(passage => syllables_of(words_in(passage.lines)))
}

// Whether some space leaves five syllables at most on each side.
spec fn can_break_in_two(words: [Word]) -> Bool {
  any cut in 0..=words.size { is_good_break(words, cut) }
}

spec fn is_good_break(words: [Word], cut: Int) -> Bool {
  0 <= cut <= words.size
    and words[..cut].sum(word => word.size) <= 5
    and words[cut..].sum(word => word.size) <= 5
}

// Whether stopping after `count` syllables would leave a word of up to ten half written.
spec fn tears_a_word(words: [Word], count: Int) -> Bool {
  any index, word in words {
    word.size <= 10 and 0 < count - syllables_of(words[..index]).size < word.size
  }
}

// Whether no passage begins in the middle of such a word.
spec fn keep_words_whole(passages: [Passage], words: [Word]) -> Bool {
  every index in 0..passages.size {
    not tears_a_word(words, syllables_on(passages[..index]).size)
  }
}

pub fn passages(words: [Word]) -> List<Passage> {
  // The passages have each of the phrase's syllables once, in order.
  claim syllables_on(result) == syllables_of(words)

  // A phrase that fits on two lines is one passage.
  claim if not words.is_empty() and can_break_in_two(words) { result.size == 1 }

  // A word of up to ten syllables is all in one passage, wherever it stands.
  claim keep_words_whole(result, words)

  var made = filled_passages(words)
  spec filled = made
  for edit passage in made { balance(edit passage) }
  prove every end in 0..=made.size { syllables_on(made[..end]) == syllables_on(filled[..end]) }
  made
}

// Each passage takes as many words as it holds.
fn filled_passages(words: [Word]) -> List<Passage> {
  claim syllables_on(result) == syllables_of(words)
  claim if can_break_in_two(words) { result.size <= 1 }
  claim keep_words_whole(result, words)

  var made = List<Passage>()
  for index, word in words {
    invariant syllables_on(made) == syllables_of(words[..index])
    invariant keep_words_whole(made, words)
    invariant every cut in 0..=words.size {
      if is_good_break(words, cut) { is_one_passage(made, words[..cut].sum(one => one.size)) }
    }

    proof good_breaks_leave_room(words, index)
    if word.size <= 2 * max_syllables {
      proof tears_no_other_word(words, index, 0)
      add(edit made, word, follows_a_cut: false)
    } else {
      // No passage could hold it, so its pieces count as words.
      cut = pieces(word)
      for place, piece in cut {
        invariant syllables_on(made) == syllables_of(words[..index]) + syllables_of(cut[..place])

        proof tears_no_other_word(words, index, syllables_of(cut[..place]).size)
        add(edit made, piece, follows_a_cut: place > 0)
      }
    }
  }

  made
}

// Puts all of a word in the last passage, or else in a new one.
fn add(edit made: List<Passage>, word: Word, follows_a_cut: Bool) {
  claim syllables_on(made) == syllables_on(old made) + word
  claim made.size <= (old made).size + 1
  claim every end in 0..made.size { made[..end] == (old made)[..end] }
  claim every upper in 0..=5 {
    if is_one_passage(old made, upper)
        and fits_beside_a_break(word, syllables_on(old made).size, upper) {
      is_one_passage(made, upper)
    }
  }

  if made.last()?.followed_by(word, follows_a_cut) is some(fuller) {
    made[made.size - 1] = fuller
  } else {
    lines: List<Line> = pieces(word).map(piece => [piece])
    made.push(Passage { breaks_in_a_word: lines.size == 2, lines })
  }
}

// Returns none if the passage hasn't room for all of the word. No line holds two pieces of one
// word, so a piece that follows a cut always begins a line.
fn Passage.followed_by(self, word: Word, follows_a_cut: Bool) -> Passage? {
  claim if result is some(passage) {
    syllables_of(words_in(passage.lines)) == syllables_of(words_in(@lines)) + word
  }

  claim every upper in 0..=5 {
    if @breaks_no_sooner(upper)
        and fits_beside_a_break(word, syllables_of(words_in(@lines)).size, upper) {
      result is some(passage) and passage.breaks_no_sooner(upper)
    }
  }

  proof lines_add_up(self)
  match (@lines, pieces(word)) {
    ([upper], [_]) if fits_on_a_line(upper + [word]) => Passage { lines: [upper + [word]] }
    ([upper], [_]) => Passage { lines: [upper, [word]], breaks_in_a_word: follows_a_cut }
    ([upper], [first, second]) if fits_on_a_line(upper + [first]) => {
      Passage { lines: [upper + [first], [second]], breaks_in_a_word: true }
    }
    ([upper, lower], [_]) if fits_on_a_line(lower + [word]) => {
      Passage { ..self, lines: [upper, lower + [word]] }
    }
    else => none
  }
}

// A word that's too long for a line is cut into nearly equal pieces.
fn pieces(word: Word) -> List<Word> {
  claim syllables_of(result) == word
  claim if word.size <= 5 { result == [word] }

  count = word.size.ceil_div(max_syllables)
  List.filled_by(count, index => {
    copy word[(index * word.size).ceil_div(count)..((index + 1) * word.size).ceil_div(count)]
  })
}

// Puts the break between two lines where the wider is narrowest, so that they can be larger. That
// never overfills one, since any line that fits is narrower than six syllables and a space. For the
// same reason, it never moves a break that's in a word.
fn balance(edit passage: Passage) {
  claim words_in(passage.lines) == words_in(old passage.lines)

  if passage.lines is [only] and width(only) <= max_lone_line_width { return }

  words = passage.lines.flat_map(line => line)
  var best = passage.lines[0].size
  for cut in reverse 1..passage.lines[0].size {
    if widest(words, cut) < widest(words, best) { best = cut }
  }

  passage.lines = [copy words[..best], copy words[best..]]
}

fn widest(words: [Word], cut: Size) -> Int { max(width(words[..cut]), width(words[cut..])) }
