// These tests run the real main on a fake terminal. Time is simulated, so waiting takes no time.
import sockets { FakeSignals }
import system { FakeDisk, FakeEnv, FakeLog, FakeStdin, FakeStdout }
import unix { FakeTerminal }

with Env = FakeEnv.new(),
  Fs, Disk, FileInfo, FileControl = FakeDisk.new(),
  Log = FakeLog.new(),
  Signals = FakeSignals.new(),
  Stdin = FakeStdin { input: [], stays_open: true },
  Stdout, Console = FakeStdout.new(),
  Terminal = FakeTerminal.new()

test "q quits, and the terminal is put back" {
  // If the q were lost, the program would rightly keep running.
  run_as_written()
  Stdin.after(2s, "q")
  expect main() == 0 and Terminal.mode is :normal
  expect Stdout.out.contains("아홉 시 정각")  // A test's clock starts at 09:00 UTC.
}

test "it tells the local time" {
  run_as_written()
  Env.vars["TZ"] = "KST-9"
  Stdin.after(1s, "q")
  expect main() == 0 and Stdout.out.contains("여섯 시 정각")
}

test "it writes a phrase that's supplied" {
  run_as_written()
  Env.arguments = ["봄 바람", "여름"]
  Stdin.after(1s, "q")
  expect main() == 0 and Stdout.out.contains("봄 바람")
}

test "it writes every part of every phrase, in the order that they're supplied" {
  set_time_limit(120s)
  run_as_written()
  Env.arguments = ["가나다 그느드 기니디", "봄"]
  Terminal.rows = 4  // There's less to draw.
  Stdin.after(120s, "q")
  expect main() == 0
  places = ["가나다 그느드", "기니디", "봄"].filter_map(caption => Stdout.out.find_bytes(caption))
  expect places.size == 3 and places.is_sorted()
}

test "a phrase that it can't write is refused before the screen is taken" {
  (text, message) = each(("봄 3월", "can't write 3"), (" ", "at least one Korean syllable"))
  Env.arguments = ["여름", text]
  expect main() == 2 and not Terminal.has_set_mode
  expect Log.lines.any(line => line.contains(message))
}

test "an unknown time zone is refused" {
  Env.vars["TZ"] = "Nowhere/Special"
  expect main() == 2 and Log.lines.any(line => line.contains("Nowhere/Special"))
}

test "Ctrl-C isn't a success" {
  run_as_written()
  Stdin.after(1s, "\x03")
  expect main() == 130
}

test "the terminal is put back after SIGTERM" {
  run_as_written()  // If the signal were lost, the program would rightly keep running.
  Signals.after(1s, :term)
  _ = main()
  expect Terminal.mode is :normal and Signals.exit_signal == :term
}

test "it says so if there's no terminal" {
  Terminal.attached = false
  expect main() == 1 and Log.lines.any(line => line.contains("can't use the terminal"))
}
