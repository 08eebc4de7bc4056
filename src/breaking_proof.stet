// The steps that prove the claims of `passages`. None of this is compiled.
part of breaking

// Whether there's one passage at most, and it has no break in its first `upper` syllables.
spec fn is_one_passage(passages: [Passage], upper: Int) -> Bool {
  passages.is_empty() or (passages.size == 1 and passages[0].breaks_no_sooner(upper))
}

spec fn Passage.breaks_no_sooner(self, upper: Int) -> Bool {
  @lines.size == 1 or @lines[0].sum(word => word.size) >= upper
}

// Whether a word that follows `start` syllables lies on one of two lines, if the first has `upper`.
spec fn fits_beside_a_break(word: Word, start: Int, upper: Int) -> Bool {
  start + word.size <= upper or (upper <= start and start + word.size <= upper + 5)
}

proof fn good_breaks_leave_room(words: [Word], index: Int) {
  require 0 <= index < words.size

  claim every cut in 0..=words.size {
    if is_good_break(words, cut) {
      fits_beside_a_break(
        words[index],
        syllables_of(words[..index]).size,
        words[..cut].sum(word => word.size),
      )
    }
  } by {
    good_break_leaves_room(words, cut, index)
  }
}

proof fn good_break_leaves_room(words: [Word], cut: Int, index: Int) {
  require is_good_break(words, cut), 0 <= index < words.size

  claim fits_beside_a_break(
    words[index],
    syllables_of(words[..index]).size,
    words[..cut].sum(word => word.size),
  )

  prove syllables_of(words[..index]).size == words[..index].sum(word => word.size)
  prove words[..index + 1].sum(word => word.size) <= words.sum(word => word.size)
  prove words.sum(word => word.size)
    == words[..cut].sum(word => word.size) + words[cut..].sum(word => word.size)
}

proof fn tears_no_other_word(words: [Word], index: Int, written: Int) {
  require 0 <= index < words.size, 0 <= written <= words[index].size
  require written == 0 or words[index].size > 10

  claim not tears_a_word(words, syllables_of(words[..index]).size + written)
}

proof fn lines_add_up(passage: Passage) {
  spec lines = passage.lines
  claim words_in(lines) == if lines.size == 1 { lines[0] } else { lines[0] + lines[1] }
  claim every line in lines { syllables_of(line).size == line.sum(word => word.size) }
}
