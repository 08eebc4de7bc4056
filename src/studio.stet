// Everything in the window: the stone, the weather, and what's written next and when.
import zone { LocalTime }
import ./layout { Half, Layout }
import ./notice { Notice }
import ./stone { Column, Row, Stone }
import ./turns { Turns }
import ./weather { Weather }
import ./writing { Writing }

// A whole page is left to the weather for 20 s, and the next begins within 55 s. That's short of a
// minute, since even a terminal that keeps up can skip a few ticks.
const undisturbed_ticks = 500
const most_wait_ticks = 1375

pub type Studio {
  pub weather: Weather = Weather {},
  pub readonly stone: Stone,
  // It's none while the brush waits for the stone to dry.
  pub readonly writing: Writing? = none,
  // The page that's being written, or else the last one that was.
  pub readonly caption: Text = "",
  pub readonly turns: Turns,
  half: Half = :upper,
  // How many ticks have passed since the last page was whole. It's 0 while the brush writes.
  waited: Size = 0,
}
  claim @waited < most_wait_ticks and (@writing is none or @waited == 0)

  // All that has been written of the page is legible, with the brush's reserve to spare.
  claim if @writing is some(writing) { not writing.is_whole() and writing.agrees_with(@stone, 0) }

  // Only a tick moves the brush, touches the stone or passes the turn of a notice's part.
  claim every method except [tick] {
    identical((@writing, @stone, @waited), old (@writing, @stone, @waited))
      and @turns.parts_left == old @turns.parts_left
  }

  // Nothing else moves the turn, apart from new notices.
  claim every method except [tick, change_notices] {
    @turns.notices == old @turns.notices and @turns.turn == old @turns.turn
  }

pub fn Studio.new(take turns: Turns) -> Studio {
  claim result.turns == turns

  Studio { stone: Stone.new(), turns }
}

// Asks for the time alone, or for the notices again. A notice that has begun is finished first.
pub fn Studio.toggle_telling_time(edit self) { @turns.tells_time = not @turns.tells_time }

pub fn Studio.change_notices(edit self, take notices: List<Notice>) {
  claim @turns.notices == old notices and @turns.turn == 0

  @turns.change_to(notices)
}

pub fn Studio.tick(edit self, now: LocalTime) {
  // A page begins only on a patch that has no water anywhere on it.
  claim if old @writing is none and @writing is some(begun) { @stone.has_no_water_in(begun.patch) }

  // It begins as soon as that's so, from the first stroke of the page whose turn it is.
  claim if old @writing is none {
    spec due = layout.arrange((old @turns).next(now).0, old @half)
    match @writing {
      none => not @stone.has_no_water_in(due.patch)
      some(begun) => begun.is_start_of(due)
    }
  }

  // Every tick of a wait is counted, so the limit on the count is one on the wait.
  claim @waited == if old @writing is none and @writing is none { old @waited + 1 } else { 0 }

  // A page's turn passes when it begins, and at no other time.
  claim @turns
    == if old @writing is none and @writing is not none {
      (old @turns).next(now).1
    } else {
      old @turns
    }

  claim @weather == old @weather

  // A page is never put aside for another, and gets further at every tick.
  claim if old @writing is some(earlier) and @writing is some(later) {
    later.patch == earlier.patch
      and identical(later.strokes, earlier.strokes)
      and later.is_further_on_than(earlier)
  }

  // It's only left once every stroke is written, and all of them are legible at once.
  claim if old @writing is some(earlier) and @writing is none {
    earlier.is_at_last_steps() and earlier.is_all_legible_on(@stone)
  }

  // No cell gains water, except in the patch of the page that's being written.
  claim every x: Column, y: Row {
    if @stone.at(x, y).water() > (old @stone).at(x, y).water() {
      old @writing is some(writing) and writing.patch.holds(x, y)
    }
  }

  // The stone dries in the weather that's shown and that the brush is told of. It does so once a
  // tick while the brush writes, and for 20 s afterward.
  claim Stone.dry.calls.size >= 1
  claim if old @writing is not none or old @waited < 500 { Stone.dry.calls.size == 1 }
  claim before Stone.dry(_, sky) { sky == old @weather }
  claim before Writing.tick(_, _, sky) { sky == old @weather }

  if @waited < undisturbed_ticks {
    @stone.dry(@weather)
  } else {
    @stone.dry_within(most_wait_ticks - @waited, @weather)
  }

  if edit @writing is some(writing) {
    writing.tick(edit @stone, @weather)
    if writing.is_whole() { @writing = none }
    return
  }

  // This is asked again at every tick of a wait, since what's due may have changed.
  (page, turns) = @turns.next(now)
  arranged = layout.arrange(page, @half)
  if not @stone.is_dry(arranged.patch) {
    @waited += 1
    return
  }

  @waited = 0
  @writing = Writing.new(arranged, @weather)
  @caption = page.text()
  @half = @half.other()
  @turns = turns
}
