# Reviews

## 2027-01-09, of d1460c5
Two small bugs were found, and no panic, stall or wrong schedule.

### Bugs
**1. At 80 by 24, the two uprights of ㅔ can run together, so that 네 reads as 너.**
- Input: `tmp/main "사과는 세 개 참외는 네 개!"` at 80 by 24, in the starting weather, in true color or
  with `NO_COLOR`. Look at the fourth syllable of the lower line once the phrase is whole.
- Right: two uprights with lighter stone between them, as in 세 on the upper line, or in the same
  phrase without its mark. The owner accepted the strokes that README.md lists as running together,
  and that list doesn't have ㅔ after a single consonant. A user who checks this phrase against it
  isn't warned, and 너 is another syllable.
- Seen: one upright, four pixels wide. In true color, its darkness from left to right is about 0.7,
  0.3, 0.4 and 0.4 nearly all the way down. With 세 and 네 swapped, 세 does the same. It was seen only
  on pages whose last line has five syllables, two spaces and a mark. Without color:

      ▄      █▒▒▓
     ▒█      █▒▒▒
     ▒█    ▄▄█▒▒▒
     ▒▓      █▒▒▒
      ▀▀▀▀▀░ ▓░▒▒

**2. A file whose lines end in a lone carriage return loses its notices, with no warning.** Few editors
save that way today.
- Input: `printf '# the window\r물!\r불\r' > n.txt`, and then
  `tmp/main --notices n.txt --at "2027-01-09 10:00"`. Or save that over the same three lines with
  ordinary line ends, while the window runs.
- Right: `2 물!` and `3 불`, since NOTES.md says that other line ends aren't a change. If such a file
  isn't allowed, it's a bad file: 2 at the start, and later a warning, with the last good one in force.
- Seen: it prints `- 열 시 정각` and ends with 0. The running window drops both notices and writes the
  time, with nothing on the bottom line. `물\r불\r` is taken as the one notice 물 불.

### For the owner to decide
Each of these is a gap that a claim, README.md or NOTES.md names, and each was tried.
1. Should t wait for the last part of a phrase on the command line, as it does for a notice? With
   `"아이들 좋아하십니까?"` and t pressed during 아이들, the time comes next, and the question is left
   unfinished. After another t, the brush begins with 좋아하십니까? alone.
2. Is it all right that a mark makes crowded lines harder to read at 80 by 24? It shrinks both lines.
   In `"봄 비 눈 꽃 달 별 산 강 숲 길!"`, 봄 and 꽃 are blots, and so is 월 in `"월요일 휴무!"`. These are
   on README.md's list, but the list was accepted before there were marks.
3. Should a save that stalls for over a second count? If `월 | 오늘은 쉽니다` is cut short to `월`, that's
   a good notice and always due. The window wrote 월 on a Saturday, with no warning.

### What was tried
- `--at` against a separate model of what's due, of parts and of captions, on 1,500 random files. They
  had hours past midnight, leap days, `only`, marks, decomposed letters and Windows line ends. All
  agreed. Also some 70 odd lines, encodings and moments, and files at the size limit.
- The built program on a terminal: the ticket's case 6, t within a notice, nine settings of TZ, a
  resize to 1 by 1, and pipes. The file was cut short, its link and its folder's link were pointed
  elsewhere, and its folder was removed and made again.
- The wait after the weather drops from 4 and 4 to 0 and 0, by the clock, at sizes from 80 by 24 to
  480 by 135. The longest was 55.6 seconds.
- 42,000 random pages in steady and changing weather, in all three kinds of color, read back with the
  tests' own readers. No stroke was missing, and ㅑ, ㅕ, ㅝ, ㅞ and the marks were as README.md says.
  About 30 more pages were looked at as pictures.

## 2027-01-09, a second review, of 8c7acc3
The code is as it was for the review above, so its bugs and questions are still open. This one looked
at the brush's pace, the terminal, a long run and other letters. It found two more small bugs, and no
panic, stall or wrong schedule.

### Bugs
**1. Turning up the sun halfway through a phrase doesn't hurry the brush, and often delays it.**
- Input: `tmp/main "물로 쓴 글씨"` in the starting weather. After 11 seconds, press ↑ twice, which takes
  the sun as high as it goes.
- Right: a faster pace, and a phrase that's whole sooner. README.md's first paragraph says "Turn up the
  sun halfway through a phrase, and watch it hurry", so it's the first thing that a user will try.
- Seen: the status line says `slow` to the last stroke, and the phrase takes 22.7 seconds, against 21.9
  with no key pressed. `어서 오세요!` takes 13.4 against 12.6, and `안녕하세요` 15.4 either way. Of the
  clock's 720 times, run through `Studio` with the sun turned up halfway, 706 keep the same pace in
  every stroke. 351 are whole later, and 7 sooner. It does hurry if the breeze goes to 4 as well, or on
  a page as full as `봄 비 눈 꽃 달 별 산 강 숲 길`.

**2. At 80 by 24, the two uprights of ㅍ can run together into one block.**
- Input: `tmp/main "따뜻한 커피 한 잔 더 어때?"` at 80 by 24, in the starting weather, in true color or
  with `NO_COLOR`. Look at 피, the last syllable of the upper line, once the phrase is whole.
- Right: two uprights with lighter stone between them. As with ㅔ above, README.md's list of strokes
  that run together doesn't have ㅍ. It's the lesser fault, since the block isn't another letter.
- Seen: one upright, four pixels wide. In true color, its darkness from left to right is about 0.5,
  0.4, 0.4 and 0.5 all the way down. It was seen beside an upright vowel, on pages with a line of five
  syllables and either two or more spaces and a mark, or four spaces and no mark. Without color:

      ▄▄▄▄▄▄  █
       ▒▒▒▒   █
       ▒▒▒▒   █
      ▄▓▓▄▓▄  █

### For the owner to decide
1. Is it all right that a full page falls well short of the 15 seconds that NOTES.md aims for? With the
   sun and the breeze at 4 throughout, 새해 in `"새해 복 많이 받으세요"` is broken 10 seconds after the
   phrase is whole, and gone at 15. The time 열두 시 오십구 분 loses 열 first, at about 14 seconds.
2. Should notices piped to standard input work? NOTES.md allows a pipe, and `--notices <(cat n.txt)`
   runs. But `cat n.txt | tmp/main --notices /dev/stdin` ends with 1 and "can't use the terminal: the
   path or the operation is invalid", which doesn't say what to change.
3. Should a second `--notices` be refused? With `--notices a.txt --notices b.txt`, a.txt is ignored,
   and nothing says so.

### What was tried
- The pace of every stroke, in ten phrases and times and then in all 720 times, with the sun turned up
  at three points in the writing, and with the breeze too at halfway.
- The running window across midnight, and across both changes of daylight saving time. Each notice
  began only when it was due.
- Ctrl-Z, `bg`, `fg` and `kill` in a shell, with the file spoiled and the terminal resized meanwhile.
  SIGTERM, SIGHUP, SIGINT and SIGQUIT each put the terminal back. Also a terminal that stops reading or
  closes, sizes from 0 by 0 to 1,000 by 500, and ten settings of TERM, LANG and the colors.
- Pasted text, broken escape sequences and UTF-8, and 1,000 arrows at once. Control characters in a
  phrase or a file, a file in UTF-16, and a file's name that isn't UTF-8.
- Sixteen minutes in true color, with 48 saves and resizes. It stayed at about 7 MB, 3 threads, 10
  open files and a twentieth of a core.
- The uprights of ㅐ, ㅔ, ㅛ, ㅠ, ㅁ, ㅂ and ㅍ at 80 by 24 in true color, in every place on a lower line of
  four or five syllables, with and without a mark. Only ㅔ and ㅍ ran together. About 50 more pages were
  looked at as pictures, most of them with double consonants, compound vowels or a shop's words.
