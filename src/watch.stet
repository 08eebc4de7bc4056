// Reads the file of notices from the disk, and keeps up with its changes.
import cores
import io
import tasks
import ./notice_file { BadLine, NoticeFile }

pub const max_bytes = 100_000

// A disk may have to wake up first.
const first_patience = 5s

// An editor may empty or remove the file as it saves, so a change has to last before it counts.
// It has to count within five seconds too, even if the file never rests or the disk never answers.
const look_interval = 200ms
const time_to_settle = 1s
const patience = 3s

pub type Problem = unreadable(io.Error) | too_large | bad_line(BadLine)

pub type InForce {
  // The last good file. It's frozen because the screen's event loop copies it at every tick.
  pub readonly file: Frozen<NoticeFile>,
  // How many times its text has changed.
  pub readonly edition: Size = 0,
  // What's wrong with the file on the disk, until that's mended.
  pub readonly problem: Problem? = none,
}

pub fn InForce.new(take file: NoticeFile) -> InForce { InForce { file: Frozen.of(file) } }

pub fn InForce.accept(edit self, take file: NoticeFile) {
  claim @problem is none and @file.lines == (old file).lines

  // The same text changes nothing.
  claim if (old file).lines == old @file.lines {
    @edition == old @edition and @file == old @file
  } else {
    @edition == old @edition + 1 and @file.notices == (old file).notices
  }

  @problem = none
  if file.lines != @file.lines { (@file, @edition) = (Frozen.of(file), @edition + 1) }
}

pub fn InForce.reject(edit self, take problem: Problem) {
  claim @problem is not none and @file == old @file and @edition == old @edition

  @problem = problem
}

pub fn InForce.latest(self) -> InForce { self }

// `keep_up` changes it, and the screen reads it.
pub shared port Watched = InForce { accept, reject, latest }

type Reading = bytes(List<u8>) | failed(Problem)

fn Reading.file(self) -> NoticeFile {
  match self {
    :bytes(bytes) => notice_file.parse(bytes) catch bad { fail Problem.bad_line(bad) }
    :failed(problem) => fail problem
  }
}

// Reads the file at the start, when it may also be a pipe.
pub fn load(path: Path) -> NoticeFile {
  tasks.limit_waits(first_patience, () => read(path, may_be_a_pipe: true)).file()
}

// Looks at the file again and again, until it's canceled. It goes by the name and the bytes, so it
// makes no difference how the file is saved, or what time is on it.
pub fn keep_up(path: Path) {
  var counted: Reading? = none, seen: Reading? = none
  var last_changed = Clock.monotonic(), last_counted = Clock.monotonic()
  while tasks.sleep(look_interval) is :woke {
    started = Clock.monotonic()
    reading = tasks.cancel_when(() => read(path, may_be_a_pipe: false), () => warn_if_stuck(path))
    now = Clock.monotonic()
    if now - started >= patience { counted = none }  // So that the warning goes.
    if reading != seen { (seen, last_changed) = (reading, now) }
    if reading != counted {
      if now - last_changed < time_to_settle and now - last_counted < patience { continue }
      Watched.accept(reading.file()) catch problem { Watched.reject(problem) }
      counted = reading
    }

    last_counted = now
  }
}

// A read that's stuck isn't given up for another, since each would keep a thread.
fn warn_if_stuck(path: Path) {
  if tasks.sleep(patience) is :woke { Watched.reject(:unreadable(io.error(path, :busy))) }
  _ = tasks.sleep(forever)
}

// A disk that hangs holds up only this task. A pipe can be read just once, and then looks empty.
fn read(path: Path, may_be_a_pipe: Bool) -> Reading {
  :bytes(
    cores.without_blocking(() => {
      file = io.open(path)
      if file.stat().kind is :pipe and not may_be_a_pipe { fail file.error(:not_file) }
      file.read_all(max_bytes)
    }) catch e {
      return :failed(match e {
        io.Error(error) => if error.reason is :too_large { :too_large } else { :unreadable(error) }
        cores.Interrupted(_) => :unreadable(io.error(path, :busy))
      })
    }
  )
}
