// Reads the file of notices from the disk.
import cores
import io
import tasks
import ./notice_file { BadLine, NoticeFile }

pub const max_bytes = 100_000

// A disk may have to wake up first.
const first_patience = 5s

pub type Problem = unreadable(io.Error) | too_large | bad_line(BadLine)

pub fn load(path: Path) -> NoticeFile { parse(read(path, first_patience)) }

// A disk that hangs, or a pipe that nobody writes to, holds up only this task, and not for long.
fn read(path: Path, patience: Duration) -> List<u8> {
  tasks.limit_waits(
    patience,
    () => cores.without_blocking(() => io.read(path, max_bytes)),
  ) catch e {
    match e {
      io.Error(error) if error.reason is :too_large => fail Problem.too_large
      io.Error(error) => fail Problem.unreadable(error)
      cores.Interrupted(_) => fail Problem.unreadable(io.error(path, :busy))
    }
  }
}

fn parse(bytes: [u8]) -> NoticeFile {
  notice_file.parse(bytes) catch bad { fail Problem.bad_line(bad) }
}
