// Reads the file of notices from the disk.
import cores
import io
import tasks
import ./notice_file { BadLine, NoticeFile }

pub const max_bytes = 100_000

// A disk may have to wake up first.
const first_patience = 5s

pub type Problem = unreadable(io.Error) | too_large | bad_line(BadLine)

pub type InForce {
  // The last good file. It's frozen because the screen's event loop copies it at every tick.
  pub readonly file: Frozen<NoticeFile>,
  // How many times its text has changed.
  pub readonly edition: Size = 0,
  // What's wrong with the file on the disk, until that's mended.
  pub readonly problem: Problem? = none,
}

pub fn InForce.new(take file: NoticeFile) -> InForce { InForce { file: Frozen.of(file) } }

pub fn InForce.accept(edit self, take file: NoticeFile) {
  claim @problem is none and @file.lines == (old file).lines

  // The same text changes nothing.
  claim if (old file).lines == old @file.lines {
    @edition == old @edition and @file == old @file
  } else {
    @edition == old @edition + 1 and @file.notices == (old file).notices
  }

  @problem = none
  if file.lines != @file.lines { (@file, @edition) = (Frozen.of(file), @edition + 1) }
}

pub fn InForce.reject(edit self, take problem: Problem) {
  claim @problem is not none and @file == old @file and @edition == old @edition

  @problem = problem
}

pub fn load(path: Path) -> NoticeFile { parse(read(path, first_patience)) }

// A disk that hangs, or a pipe that nobody writes to, holds up only this task, and not for long.
fn read(path: Path, patience: Duration) -> List<u8> {
  tasks.limit_waits(
    patience,
    () => cores.without_blocking(() => io.read(path, max_bytes)),
  ) catch e {
    match e {
      io.Error(error) if error.reason is :too_large => fail Problem.too_large
      io.Error(error) => fail Problem.unreadable(error)
      cores.Interrupted(_) => fail Problem.unreadable(io.error(path, :busy))
    }
  }
}

fn parse(bytes: [u8]) -> NoticeFile {
  notice_file.parse(bytes) catch bad { fail Problem.bad_line(bad) }
}
