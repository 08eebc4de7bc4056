# Reviews

## 2027-01-09, of d1460c5
Two small bugs were found, and no panic, stall or wrong schedule.

### Bugs
**1. At 80 by 24, the two uprights of ㅔ can run together, so that 네 reads as 너.**
- Input: `tmp/main "사과는 세 개 참외는 네 개!"` at 80 by 24, in the starting weather, in true color or
  with `NO_COLOR`. Look at the fourth syllable of the lower line once the phrase is whole.
- Right: two uprights with lighter stone between them, as in 세 on the upper line, or in the same
  phrase without its mark. The owner accepted the strokes that README.md lists as running together,
  and that list doesn't have ㅔ after a single consonant. A user who checks this phrase against it
  isn't warned, and 너 is another syllable.
- Seen: one upright, four pixels wide. In true color, its darkness from left to right is about 0.7,
  0.3, 0.4 and 0.4 nearly all the way down. With 세 and 네 swapped, 세 does the same. It was seen only
  on pages whose last line has five syllables, two spaces and a mark. Without color:

      ▄      █▒▒▓
     ▒█      █▒▒▒
     ▒█    ▄▄█▒▒▒
     ▒▓      █▒▒▒
      ▀▀▀▀▀░ ▓░▒▒

**2. A file whose lines end in a lone carriage return loses its notices, with no warning.** Few editors
save that way today.
- Input: `printf '# the window\r물!\r불\r' > n.txt`, and then
  `tmp/main --notices n.txt --at "2027-01-09 10:00"`. Or save that over the same three lines with
  ordinary line ends, while the window runs.
- Right: `2 물!` and `3 불`, since NOTES.md says that other line ends aren't a change. If such a file
  isn't allowed, it's a bad file: 2 at the start, and later a warning, with the last good one in force.
- Seen: it prints `- 열 시 정각` and ends with 0. The running window drops both notices and writes the
  time, with nothing on the bottom line. `물\r불\r` is taken as the one notice 물 불.

### For the owner to decide
Each of these is a gap that a claim, README.md or NOTES.md names, and each was tried.
1. Should t wait for the last part of a phrase on the command line, as it does for a notice? With
   `"아이들 좋아하십니까?"` and t pressed during 아이들, the time comes next, and the question is left
   unfinished. After another t, the brush begins with 좋아하십니까? alone.
2. Is it all right that a mark makes crowded lines harder to read at 80 by 24? It shrinks both lines.
   In `"봄 비 눈 꽃 달 별 산 강 숲 길!"`, 봄 and 꽃 are blots, and so is 월 in `"월요일 휴무!"`. These are
   on README.md's list, but the list was accepted before there were marks.
3. Should a save that stalls for over a second count? If `월 | 오늘은 쉽니다` is cut short to `월`, that's
   a good notice and always due. The window wrote 월 on a Saturday, with no warning.

### What was tried
- `--at` against a separate model of what's due, of parts and of captions, on 1,500 random files. They
  had hours past midnight, leap days, `only`, marks, decomposed letters and Windows line ends. All
  agreed. Also some 70 odd lines, encodings and moments, and files at the size limit.
- The built program on a terminal: the ticket's case 6, t within a notice, nine settings of TZ, a
  resize to 1 by 1, and pipes. The file was cut short, its link and its folder's link were pointed
  elsewhere, and its folder was removed and made again.
- The wait after the weather drops from 4 and 4 to 0 and 0, by the clock, at sizes from 80 by 24 to
  480 by 135. The longest was 55.6 seconds.
- 42,000 random pages in steady and changing weather, in all three kinds of color, read back with the
  tests' own readers. No stroke was missing, and ㅑ, ㅕ, ㅝ, ㅞ and the marks were as README.md says.
  About 30 more pages were looked at as pictures.
