// These tests change the file on a fake disk while it's watched. Time is simulated.
import system { FakeDisk }

with Fs, Disk, FileInfo, FileControl = FakeDisk.new(),
  Watched = InForce.new(NoticeFile { lines: [], notices: [] })

fn save(text: Str) { Fs.files["notices.txt"] = copy text.bytes }

fn pause(time: Duration) { _ = tasks.sleep(time) }

fn while_watching(text: Str, edits: fn()) {
  run_as_written()
  save(text)
  Watched.accept(load("notices.txt") catch _ { panic("a bad file") })
  tasks.cancel_when(
    () => {
      pause(2s)
      edits()
    },
    () => keep_up("notices.txt"),
  )
}

fn is_in_force(text: Str) -> Bool { Watched.latest().file.lines.join("\n") == text }

test "a change counts within two seconds, though the file's size and time are the same" {
  while_watching("봄", () => {
    save("꽃")
    pause(2s)
    expect is_in_force("꽃")
  })
}

test "a save that empties or removes the file for a moment changes nothing" {
  (is_removed, moment) = (each(false, true), each(100ms, 500ms, 900ms))
  while_watching("봄\n꽃", () => {
    before = Watched.latest()
    always(
      () => Watched.latest() == before,
      () => for _ in 0..10 {
        if is_removed { _ = Fs.files.swap_remove("notices.txt") } else { save("") }
        pause(moment)
        save("봄\n꽃")
        pause(250ms)
      },
    )
  })
}

test "a file that never rests still counts within five seconds" {
  while_watching(
    "봄",
    () => for round in 0..3 {
      for count in 0..50 {
        save("# round {round}\n# {count}")
        pause(100ms)
      }

      expect Watched.latest().file.lines[0] == "# round {round}"
    },
  )
}

test "the last good file stays in force until the file is mended" {
  while_watching("봄", () => {
    save("눈\n꽃 flower\nopen")
    pause(2s)
    expect is_in_force("봄")
      and Watched.latest().problem is some(:bad_line(BadLine { number: 2, .. }))
    save("#".repeat(100_001))
    pause(2s)
    expect is_in_force("봄") and Watched.latest().problem is some(:too_large)
    _ = Fs.files.swap_remove("notices.txt")
    pause(2s)
    expect is_in_force("봄") and Watched.latest().problem is some(:unreadable(_))
    mended = each("봄", "눈", "")
    save(mended)
    pause(2s)
    expect is_in_force(mended) and Watched.latest().problem is none
  })
}
