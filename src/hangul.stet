// Splits a Korean syllable into its letters.
//
// A syllable has an initial consonant, a medial vowel and perhaps a final consonant. Each of those
// is one letter or two, as ㄲ is ㄱ twice and ㅘ is ㅗ and then ㅏ.
import ./end_mark { EndMark }

pub table Consonant | symbol: Char {
  giyeok            | 'ㄱ'
  nieun             | 'ㄴ'
  digeut            | 'ㄷ'
  rieul             | 'ㄹ'
  mieum             | 'ㅁ'
  bieup             | 'ㅂ'
  siot              | 'ㅅ'
  ieung             | 'ㅇ'
  jieut             | 'ㅈ'
  chieut            | 'ㅊ'
  kieuk             | 'ㅋ'
  tieut             | 'ㅌ'
  pieup             | 'ㅍ'
  hieut             | 'ㅎ'
}

// A vowel that lies under the initial consonant.
pub table FlatVowel | symbol: Char {
  o                 | 'ㅗ'
  yo                | 'ㅛ'
  u                 | 'ㅜ'
  yu                | 'ㅠ'
  eu                | 'ㅡ'
}

// A vowel that stands to the right of the initial consonant.
pub table UprightVowel | symbol: Char {
  a                    | 'ㅏ'
  ae                   | 'ㅐ'
  ya                   | 'ㅑ'
  yae                  | 'ㅒ'
  eo                   | 'ㅓ'
  e                    | 'ㅔ'
  yeo                  | 'ㅕ'
  ye                   | 'ㅖ'
  i                    | 'ㅣ'
}

// A phrase's mark is in no syllable, but is written and named as a letter is.
pub type Letter = consonant(Consonant) | flat(FlatVowel) | upright(UprightVowel) | mark(EndMark)

pub fn Letter.symbol(self) -> Char {
  match self {
    :consonant(consonant) => consonant.symbol
    :flat(vowel) => vowel.symbol
    :upright(vowel) => vowel.symbol
    :mark(mark) => mark.symbol
  }
}

// The next three tables have Unicode's names, and must stay in Unicode's order.
pub table Initial | letters: [Consonant] {
  g               | [:giyeok]
  gg              | [:giyeok, :giyeok]
  n               | [:nieun]
  d               | [:digeut]
  dd              | [:digeut, :digeut]
  r               | [:rieul]
  m               | [:mieum]
  b               | [:bieup]
  bb              | [:bieup, :bieup]
  s               | [:siot]
  ss              | [:siot, :siot]
  silent          | [:ieung]
  j               | [:jieut]
  jj              | [:jieut, :jieut]
  c               | [:chieut]
  k               | [:kieuk]
  t               | [:tieut]
  p               | [:pieup]
  h               | [:hieut]
}

pub table Medial | flat: FlatVowel? | upright: UprightVowel? {
  a              | none             | :a
  ae             | none             | :ae
  ya             | none             | :ya
  yae            | none             | :yae
  eo             | none             | :eo
  e              | none             | :e
  yeo            | none             | :yeo
  ye             | none             | :ye
  o              | :o               | none
  wa             | :o               | :a
  wae            | :o               | :ae
  oe             | :o               | :i
  yo             | :yo              | none
  u              | :u               | none
  weo            | :u               | :eo
  we             | :u               | :e
  wi             | :u               | :i
  yu             | :yu              | none
  eu             | :eu              | none
  yi             | :eu              | :i
  i              | none             | :i
}

pub table Final | letters: [Consonant] {
  absent        | []
  g             | [:giyeok]
  gg            | [:giyeok, :giyeok]
  gs            | [:giyeok, :siot]
  n             | [:nieun]
  nj            | [:nieun, :jieut]
  nh            | [:nieun, :hieut]
  d             | [:digeut]
  l             | [:rieul]
  lg            | [:rieul, :giyeok]
  lm            | [:rieul, :mieum]
  lb            | [:rieul, :bieup]
  ls            | [:rieul, :siot]
  lt            | [:rieul, :tieut]
  lp            | [:rieul, :pieup]
  lh            | [:rieul, :hieut]
  m             | [:mieum]
  b             | [:bieup]
  bs            | [:bieup, :siot]
  s             | [:siot]
  ss            | [:siot, :siot]
  ng            | [:ieung]
  j             | [:jieut]
  c             | [:chieut]
  k             | [:kieuk]
  t             | [:tieut]
  p             | [:pieup]
  h             | [:hieut]
}

pub data Syllable { initial: Initial, medial: Medial, final: Final }

// Returns none for a character that isn't a whole Korean syllable.
pub fn split(char: Char) -> Syllable? {
  claim (result is not none) == (char is '가'..='힣')

  // The parts are the character's own, by the formula in section 3.12 of the Unicode Standard.
  claim if result is some(parts) {
    Int(char) == 0xAC00 + Int(parts.initial) * 588 + Int(parts.medial) * 28 + Int(parts.final)
  }

  if char is not '가'..='힣' { return none }
  number = Int(char) - Int('가')
  pair = number / Final.all.size
  Syllable {
    initial: Initial.all[pair / Medial.all.size],
    medial: Medial.all[pair % Medial.all.size],
    final: Final.all[number % Final.all.size],
  }
}

// Returns the letters in the order that they're written.
pub fn Syllable.letters(self) -> List<Letter> {
  claim every letter in result { letter is not :mark(_) }

  var letters = @initial.letters.map(consonant => Letter.consonant(consonant))
  if @medial.flat is some(vowel) { letters.push(:flat(vowel)) }
  if @medial.upright is some(vowel) { letters.push(:upright(vowel)) }
  letters + @final.letters.map(consonant => Letter.consonant(consonant))
}

pub fn Syllable.symbol(self) -> Char {
  claim split(result) == self

  pair = Int(@initial) * Medial.all.size + Int(@medial)
  code = Int('가') + pair * Final.all.size + Int(@final)
  Char.of(u32(code)) else panic("every syllable is a character")
}
