# Notes

## Open questions
None.

## Rules that must always hold
A *page* is what the brush writes at one go: the time, a phrase, or one part of a long phrase.

1. Each syllable is split into exactly its own letters. The letters, and the strokes of each letter,
   are written in their proper sequence.
2. The brush dips only between strokes, and never lays down more water than it holds.
3. Whatever the sun, the breeze and the file of notices do or have done, a page waits until its patch
   of stone is dry, and is whole before any stroke of it dries. It begins at most 60 seconds after
   the last was whole, on a terminal that keeps up.
4. However a phrase is broken, every syllable of it is written once, in order, and inside the stone.
   A phrase that fits on two lines of five syllables is on the stone all at once, and so is any word
   of up to ten syllables.
5. A notice never begins unless it's due, and a due notice is never passed over in its turn. `--at`
   and the brush agree on what's due.
6. A notice or a phrase that has begun is finished, each part once and in order, before anything
   else.
7. A phrase's mark (!, ? or a full stop) doesn't change how it's broken into parts and lines. It's
   written once, after everything else in the last part, and stands just to the right of the last
   syllable, on its line and clear of it. The time has no mark.
8. From the starting weather, if the sun goes to 4 halfway through the time, or a page that takes ten
   seconds or more, the pace is faster than slow within two strokes and to the end, and the page is
   whole sooner.
9. Once a page is whole, these can be seen, with plainly lighter stone between their strokes:
   - From 80 columns by 24 rows up, the two short strokes of ㅕ and of ㅑ, also above a final
     consonant, and which of the three marks it has.
   - At 80 by 24, on any line, the two vertical strokes of ㅔ after a single consonant, and of ㅍ
     beside an upright vowel.
   - At 80 by 24, the three bars of the ㄹ of 월, wherever no line of the page has more than four
     syllables or more than one space.
10. In every syllable with ㅝ or ㅞ, the stem goes on below the short stroke, and the short stroke
    stands clear of the final consonant. At 160 by 46, on a line of up to three syllables, both can
    plainly be seen once the page is whole. README.md gives the limits.

## Other rules
### Pages
- The time is the one at which the brush begins, on a 12-hour clock with no word for morning or
  afternoon. On the hour it says 정각, and at half past, 반.
- A line of four or five syllables needs only half of the stone, and pages take the upper and lower
  halves in turn, so one can begin while another dries.
- Lines break at spaces. A word of more than five syllables is cut into nearly equal pieces,
  whatever stands beside it. If there are two, the first ends a part's upper line and the second
  begins its lower, so a part that can't take both ends before the word. If there are more, they
  count as words.
- A phrase or a part takes one line if it has up to four syllables, or five with at most one space.
  Otherwise it takes two, broken where the wider is narrowest, and in a tie the first is the longer.
- Each line is centered, together with its mark if it has one.
- ㅈ has two strokes and ㅊ three, as they do in handwriting.

### The brush and the weather
- The sun and the breeze each go from 0 to 4, and start at 2 and 1.
- In steady weather, the brush aims for a page to stay whole for 15 seconds. If the weather turns
  fierce as it writes, the page may be whole only for a moment.
- Unless the sun is turned up during a page, the brush hurries only if its water calls for it.
- If the weather alone wouldn't dry the stone in time for the next page, the whole stone fades in
  the same way but faster, thin edges first. If the weather drops during the writing, the hour may
  outlast the minutes.

### The screen
- A caption has a space only where the phrase has one, and never at a cut.
- Beside a caption of ten words and a mark, the status line's gaps are one column and not two, so
  that it fits on 80 columns.
- A few petals blow across the stone to show the breeze, and lie still when it's 0. They pass behind
  the writing, and aren't drawn without color.
- Resizing the terminal doesn't disturb the water. If the terminal is slow, or the program is
  suspended, the brush and the drying are held up alike.
- With a Korean keyboard on, ㅅ and ㅂ do what t and q do.
- A phrase that's refused, or an unknown time zone, ends the program with 2 before it draws anything.

### The file of notices
- A line of nothing but spaces is blank. A line that isn't UTF-8 is bad, even if it's a comment. A
  day may be named twice.
- Any change to the file's lines starts the turns again, even one to a comment. A byte order mark or
  other line ends aren't a change, and nor is mending the file back to the text that's in force.
- A change counts once the file has stayed the same for a second, so that a save that's under way
  isn't taken for an empty or a missing file. A file that never rests still counts in five seconds.
- At the start, a file that doesn't answer in five seconds can't be read. A pipe is read only at the
  start, and after that counts as a file that can't be read.
- The warning about the file stands before the keys on the last line, so the stone keeps its size.
- t works even while the file has no notices, and changing the file doesn't undo it.
- `--at` takes its moment as a wall clock shows it, and doesn't look at the time zone.
