// Decides which page the brush begins next.
import zone { LocalTime }
import ./clock
import ./notice { Notice, Parts }
import ./phrase { Page }

// The lists are frozen because the screen's event loop copies this at every tick.
pub type Turns {
  pub readonly notices: Frozen<List<Notice>>,
  // The place after the last notice that began, or 0 at the top.
  pub readonly turn: Size = 0,
  // The parts of that notice that have yet to begin.
  pub readonly parts_left: Frozen<List<Page>> = Frozen.of([]),
  // Whether the time alone is wanted.
  pub tells_time: Bool = false,
}
  claim @turn <= @notices.size

pub fn Turns.new(take notices: List<Notice>) -> Turns {
  claim result.notices == notices and result.turn == 0
  claim result.parts_left.is_empty() and not result.tells_time

  Turns { notices: Frozen.of(notices) }
}

// For phrases on the command line. Each is a notice that's always due.
pub fn Turns.of_phrases(phrases: [Parts]) -> Turns {
  claim result.notices.size == phrases.size and result.turn == 0
  claim result.parts_left.is_empty() and not result.tells_time
  claim every index, one in result.notices {
    every now: LocalTime {
      one.is_due(result.notices, now) and one.parts(now) == phrases[index]
    }
  }

  Turns.new(phrases.map(parts => Notice { content: :phrase(parts) }))
}

// Starts again from the top, once the notice that has begun is finished.
pub fn Turns.change_to(edit self, take notices: List<Notice>) {
  claim @notices == old notices and @turn == 0
  claim @parts_left == old @parts_left and @tells_time == old @tells_time

  (@notices, @turn) = (Frozen.of(notices), 0)
}

// How many notices come before the one at `place`, going round from the turn.
spec fn Turns.distance_to(self, place: Int) -> Int {
  if place >= @turn { place - @turn } else { place + @notices.size - @turn }
}

// Returns the page to begin now, and the turns as they'll be if it does begin.
pub fn Turns.next(self, now: LocalTime) -> (Page, Turns) {
  claim result.1.notices == @notices and result.1.tells_time == @tells_time

  // A notice that has begun is finished before anything else, each part once and in order.
  claim if not @parts_left.is_empty() {
    [result.0] + result.1.parts_left.value == @parts_left and result.1.turn == @turn
  }

  // Otherwise, the time is written if it's wanted or nothing is due, and the turn is kept.
  spec is_notice_wanted = not @tells_time and any one in @notices { one.is_due(@notices, now) }
  claim if @parts_left.is_empty() and not is_notice_wanted {
    result.0 == clock.page(now.time) and result.1.parts_left.is_empty() and result.1.turn == @turn
  }

  // Or else a due notice begins at its first part, and no due one was passed over on the way to it.
  claim if @parts_left.is_empty() and is_notice_wanted {
    spec begun = result.1.turn - 1
    begun >= 0
      and @notices[begun].is_due(@notices, now)
      and [result.0] + result.1.parts_left.value == @notices[begun].parts(now)
      and every place, one in @notices {
        if @distance_to(place) < @distance_to(begun) { not one.is_due(@notices, now) }
      }
  }

  if not @parts_left.is_empty() { return @begin(@parts_left, @turn) }
  if not @tells_time and @next_due(now) is some(place) {
    return @begin(@notices[place].parts(now), place + 1)
  }

  (clock.page(now.time), self)
}

fn Turns.begin(self, parts: [Page], turn: Size) -> (Page, Turns) {
  proved require turn <= @notices.size

  (parts[0], Turns { ..self, turn, parts_left: Frozen.of(copy parts[1..]) })
}

fn Turns.next_due(self, now: LocalTime) -> Size? {
  are_due = notice.which_are_due(@notices, now)
  if are_due[@turn..].find(true) is some(ahead) { @turn + ahead } else { are_due.find(true) }
}
