# Notes

## Open questions
None.

## Rules that must always hold
1. Each syllable is split into exactly its own letters.
2. The letters, and the strokes of each letter, are written in their proper sequence.
3. The brush dips only between strokes.
4. The brush never lays down more water than it holds.
5. A new phrase waits until its patch of stone is dry. Whatever the weather is or has been, it begins
   at most 60 seconds after the last was whole, on a terminal that keeps up.
6. A phrase that fits on two lines of five syllables is on the stone all at once, and is whole before
   any stroke of it dries, whatever I do to the sun and the breeze. So is each part of a longer one.
7. However a phrase is broken into lines and parts, every syllable of it is written once, in order,
   and inside the stone. A word of up to ten syllables is on the stone all at once.
8. From 80 columns by 24 rows up, once a phrase is whole, the two short strokes of ㅕ and of ㅑ are
   seen as two, with plainly lighter stone between them, also above a final consonant.
9. In every syllable with ㅝ or ㅞ, the upright goes on below the short stroke, and the short stroke
   stands clear of the final consonant. At 160 by 46, on a line of up to three syllables, both can
   plainly be seen once the phrase is whole. README.md gives the limits.
10. A notice never begins unless it's due, and a due notice is never passed over in its turn. `--at`
    and the brush agree on what's due.
11. A notice or a phrase that has begun is finished, each part once and in order, before anything
    else, wherever it came from.
12. Whatever the file of notices does, every page still begins on a dry patch, within a minute, and
    is whole before it dries.
13. A phrase's mark (!, ? or a full stop) is written once, in its last part, after everything else in
    it. The time has no mark.
14. A phrase has the same parts with a mark as without it. One without a mark leaves no room for one.
15. A mark stands just to the right of the last syllable, on its line and clear of it. From 80 by 24
    up, the three marks can be told apart.
16. From the starting weather, if the sun goes to 4 halfway through the time, or a page that takes ten
    seconds or more, the pace is faster than slow within two strokes and to the end, and the page is
    whole sooner.
17. At 80 by 24, on any line, the two uprights of ㅔ after a single consonant, and of ㅍ beside an
    upright vowel, are seen as two once the phrase is whole, with plainly lighter stone between them.
18. At 80 by 24, the ㄹ of 월 shows three bars with lighter stone between them, wherever no line of the
    page has more than four syllables or more than one space.

## Other rules
- The time is the one at which the brush begins, on a 12-hour clock with no word for morning or
  afternoon. On the hour it says 정각, and at half past, 반.
- The time and the phrases are written again and again, each time as soon as their patch is dry.
- A page's patch is the rectangle around it. A line of four or five syllables needs only half of the
  stone, and pages take the upper and lower halves in turn, so one can begin while another dries.
- Lines break at spaces. A word of more than five syllables is cut into nearly equal pieces,
  whatever stands beside it. If there are two, the first ends a part's upper line and the second
  begins its lower, so a part that can't take both ends before the word. If there are more, they
  count as words.
- A caption has a space only where the phrase has one, and never at a cut.
- A phrase or a part takes one line if it has up to four syllables, or five with at most one space.
  Otherwise it takes two, broken where the wider is narrowest, and in a tie the first is the longer.
- A mark doesn't move a line's break either. It's centered with its line, and if that line then
  wouldn't fit on the stone, the page is written a little smaller.
- Beside a caption of ten words and a mark, the status line's gaps are one column and not two, so
  that it fits on 80 columns.
- In steady weather, the brush aims for a phrase to stay whole for 15 seconds. If the weather turns
  fierce as it writes, the phrase may be whole only for a moment.
- The brush is never slow while the sun is above 2 and higher than it was earlier in the page. A
  page that begins in strong sun, or a rise in the breeze, hurries it only if the water calls for it.
- The sun and the breeze each go from 0 to 4, and start at 2 and 1. The stone dries even at 0.
- While the brush writes, and for 20 seconds afterward, only the weather dries the stone. If that
  wouldn't dry it by 55 seconds, the whole stone then fades in the same way but faster, thin edges
  first, and never all at once. The sun and the breeze stay where they were put. If the weather drops
  during the writing, the hour may outlast the minutes.
- A few petals blow across the stone to show the breeze, and lie still when it's 0. They pass behind
  the writing, and aren't drawn without color.
- ㅈ has two strokes and ㅊ three, as they do in handwriting.
- Resizing the terminal doesn't disturb the water. If the terminal is slow, or the program is
  suspended, the brush and the drying are held up alike.
- With a Korean keyboard on, ㅅ and ㅂ do what t and q do.
- A phrase that's refused, or an unknown time zone, ends the program with 2 before it draws anything.
- In a file of notices, a line of nothing but spaces is blank, and a comment's # has to be the line's
  first character. A line that isn't UTF-8 is bad, even if it's a comment. A day may be named twice.
- Any change to the file's lines starts the turns again, even one to a comment. A byte order mark or
  other line ends aren't a change, and nor is mending the file back to the text that's in force.
- A change counts once the file has stayed the same for a second, so that a save that's under way
  isn't taken for an empty or a missing file. A file that never rests still counts in five seconds.
- At the start, a file that doesn't answer in five seconds can't be read. A pipe is read only at the
  start, and after that counts as a file that can't be read.
- The warning about the file stands before the keys on the last line, so the stone keeps its size.
- With `--notices`, t works even while the file has no notices, and changing the file doesn't undo it.
- `--at` takes its moment as a wall clock shows it, and doesn't look at the time zone.
