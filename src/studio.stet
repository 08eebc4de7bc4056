// Everything in the window: the stone, the weather, and what's written next and when.
import time { TimeOfDay }
import ./clock
import ./layout { Half, Layout }
import ./phrase { Page }
import ./stone { Column, Row, Stone }
import ./weather { Weather }
import ./writing { Writing }

// A whole page is left to the weather for 20 s, and the next begins within 55 s. That's short of a
// minute, since even a terminal that keeps up can skip a few ticks.
const undisturbed_ticks = 500
const most_wait_ticks = 1375

pub type Studio {
  pub weather: Weather = Weather {},
  pub readonly stone: Stone,
  // It's none while the brush waits for the stone to dry.
  pub readonly writing: Writing? = none,
  // The page that's being written, or else the last one that was.
  pub readonly caption: Text = "",
  // The pages of the supplied phrases, which are written in turn, round and round. They're frozen
  // because the screen's event loop copies the studio at every tick.
  pub readonly pages: Frozen<List<Page>>,
  pub readonly tells_time: Bool,
  next_page: Size = 0,
  half: Half = :upper,
  // How many ticks have passed since the last page was whole. It's 0 while the brush writes.
  waited: Size = 0,
}
  claim @waited < most_wait_ticks and (@writing is none or @waited == 0)

  claim @next_page < @pages.size or (@pages.is_empty() and @tells_time)

  // All that has been written of the page is legible, with the brush's reserve to spare.
  claim if @writing is some(writing) { not writing.is_whole() and writing.agrees_with(@stone, 0) }

  // Only a tick moves the brush, touches the stone or passes a page's turn.
  claim every method except [tick] {
    identical((@writing, @stone, @pages, @next_page), old (@writing, @stone, @pages, @next_page))
      and @waited == old @waited
  }

// With no pages, it tells the time.
pub fn Studio.new(take pages: List<Page>) -> Studio {
  claim result.pages == pages and result.next_page == 0 and result.tells_time == pages.is_empty()

  Studio { stone: Stone.new(), tells_time: pages.is_empty(), pages: Frozen.of(pages) }
}

// Changes between the time and the supplied phrases, from the next page on.
pub fn Studio.switch_text(edit self) {
  if not @pages.is_empty() { @tells_time = not @tells_time }
}

pub fn Studio.tick(edit self, now: TimeOfDay) {
  // A page begins only on a patch that has no water anywhere on it.
  claim if old @writing is none and @writing is some(begun) { @stone.has_no_water_in(begun.patch) }

  // It begins as soon as that's so, from the first stroke of the page whose turn it is.
  claim if old @writing is none {
    spec due = layout.arrange(
      if old @tells_time { clock.page(now) } else { @pages[old @next_page] },
      old @half,
    )
    match @writing {
      none => not @stone.has_no_water_in(due.patch)
      some(begun) => begun.is_start_of(due)
    }
  }

  // Every tick of a wait is counted, so the limit on the count is one on the wait.
  claim @waited == if old @writing is none and @writing is none { old @waited + 1 } else { 0 }

  // A supplied page's turn passes when it begins, and at no other time.
  claim @next_page
    == if old @writing is none and @writing is not none and not @tells_time {
      (old @next_page + 1) % @pages.size
    } else {
      old @next_page
    }

  claim @tells_time == old @tells_time and @pages == old @pages and @weather == old @weather

  // A page is never put aside for another, and gets further at every tick.
  claim if old @writing is some(earlier) and @writing is some(later) {
    later.patch == earlier.patch
      and identical(later.strokes, earlier.strokes)
      and later.is_further_on_than(earlier)
  }

  // It's only left once every stroke is written, and all of them are legible at once.
  claim if old @writing is some(earlier) and @writing is none {
    earlier.is_at_last_steps() and earlier.is_all_legible_on(@stone)
  }

  // No cell gains water, except in the patch of the page that's being written.
  claim every x: Column, y: Row {
    if @stone.at(x, y).water() > (old @stone).at(x, y).water() {
      old @writing is some(writing) and writing.patch.holds(x, y)
    }
  }

  // The stone dries in the weather that's shown and that the brush is told of. It does so once a
  // tick while the brush writes, and for 20 s afterward.
  claim Stone.dry.calls.size >= 1
  claim if old @writing is not none or old @waited < 500 { Stone.dry.calls.size == 1 }
  claim before Stone.dry(_, sky) { sky == old @weather }
  claim before Writing.tick(_, _, rate) { rate == (old @weather).rate() }

  if @waited < undisturbed_ticks {
    @stone.dry(@weather)
  } else {
    @stone.dry_within(most_wait_ticks - @waited, @weather)
  }

  if edit @writing is some(writing) {
    writing.tick(edit @stone, @weather.rate())
    if writing.is_whole() { @writing = none }
    return
  }

  page = if @tells_time { clock.page(now) } else { @pages[@next_page] }
  arranged = layout.arrange(page, @half)
  if not @stone.is_dry(arranged.patch) {
    @waited += 1
    return
  }

  @waited = 0
  @writing = Writing.new(arranged, @weather.rate())
  @caption = page.text()
  @half = @half.other()
  if not @tells_time { @next_page = (@next_page + 1) % @pages.size }
}
