// These tests run the real main on a fake terminal. Time is simulated, so waiting takes no time.
import sockets { FakeSignals }
import system { FakeDisk, FakeEnv, FakeLog, FakeStdin, FakeStdout }
import unix { FakeTerminal }

with Env = FakeEnv.new(),
  Fs, Disk, FileInfo, FileControl = FakeDisk.new(),
  Log = FakeLog.new(),
  Signals = FakeSignals.new(),
  Stdin = FakeStdin { input: [], stays_open: true },
  Stdout, Console = FakeStdout.new(),
  Terminal = FakeTerminal.new()

test "q quits, and the terminal is put back" {
  // If the q were lost, the program would rightly keep running.
  run_as_written()
  Stdin.after(2s, "q")
  expect main() == 0 and Terminal.mode is :normal
  expect Stdout.out.contains("아홉 시 정각")  // A test's clock starts at 09:00 UTC.
}

test "it tells the local time" {
  run_as_written()
  Env.vars["TZ"] = "KST-9"
  Stdin.after(1s, "q")
  expect main() == 0 and Stdout.out.contains("여섯 시 정각")
}

test "it writes a phrase that's supplied" {
  run_as_written()
  Env.arguments = ["봄 바람", "여름"]
  Stdin.after(1s, "q")
  expect main() == 0 and Stdout.out.contains("봄 바람")
}

test "it writes every part of every phrase, in the order that they're supplied" {
  set_time_limit(120s)
  run_as_written()
  Env.arguments = ["가나다 그느드 기니디", "봄"]
  Terminal.rows = 4  // There's less to draw.
  Stdin.after(120s, "q")
  expect main() == 0
  places = ["가나다 그느드", "기니디", "봄"].filter_map(caption => Stdout.out.find_bytes(caption))
  expect places.size == 3 and places.is_sorted()
}

test "a phrase that it can't write is refused before the screen is taken" {
  (text, message) = each(("봄 3월", "can't write 3"), (" ", "at least one Korean syllable"))
  Env.arguments = ["여름", text]
  expect main() == 2 and not Terminal.has_set_mode
  expect Log.lines.any(line => line.contains(message))
}

test "an unknown time zone is refused" {
  Env.vars["TZ"] = "Nowhere/Special"
  expect main() == 2 and Log.lines.any(line => line.contains("Nowhere/Special"))
}

test "Ctrl-C isn't a success" {
  run_as_written()
  Stdin.after(1s, "\x03")
  expect main() == 130
}

test "the terminal is put back after SIGTERM" {
  run_as_written()  // If the signal were lost, the program would rightly keep running.
  Signals.after(1s, :term)
  _ = main()
  expect Terminal.mode is :normal and Signals.exit_signal == :term
}

test "it says so if there's no terminal" {
  Terminal.attached = false
  expect main() == 1 and Log.lines.any(line => line.contains("can't use the terminal"))
}

fn give_notices(text: [u8]) {
  Fs.files["notices.txt"] = copy text
  Env.arguments = ["--notices", "notices.txt"]
}

fn expect_refusal(message: Str) {
  expect main() == 2 and not Terminal.has_set_mode and Stdout.out.is_empty()
  expect Log.lines.any(line => line.contains(message))
}

test "it writes the first notice that's due by the local day and time" {
  run_as_written()
  Env.vars["TZ"] = "HST10"  // It's 23:00 on Sunday there, and 09:00 on Monday in UTC.
  give_notices("월 | 달\n09:00-10:00 | 해\n일 23:00-24:00 | 별")
  Stdin.after(1s, "q")
  expect main() == 0 and Stdout.out.contains("별")
}

test "a bad line is refused by its number, before the screen is taken" {
  (line, message) = each(
    ("10:00-10:00 | 물", "ends when it starts"),
    ("24:00-02:00 | 물", "only their end may be 24:00"),
    ("9:00-17:00 | 물", "isn't hours"),
    ("2027-02-29 | 물", "isn't a real date"),
    ("2027-02-09..2027-02-06 | 물", "ends before it starts"),
    ("월 화 | 물", "a second condition"),
    ("월요일 | 물", "isn't days"),
    ("월 |", "at least one Korean syllable"),
    ("| 물", "no condition"),
    ("open", "can't write o"),
  )
  give_notices("# the window\n\n{line}\n")
  expect_refusal("line 3 ")
  expect Log.lines[0].contains(message)
}

test "a file that can't be read is refused" {
  Env.arguments = ["--notices", each("missing.txt", ".")]
  expect_refusal("can't be read")
}

test "a file may have 100,000 bytes and no more" {
  run_as_written()
  give_notices("#".repeat(100_001))
  expect_refusal("too large")
  give_notices("#".repeat(100_000))
  Stdin.after(1s, "q")
  expect main() == 0 and Stdout.out.contains("아홉 시 정각")
}

test "notices together with phrases are refused" {
  give_notices("물")
  Env.arguments.push("봄")
  expect_refusal("together with phrases")
}

fn expect_printed_at(moment: Str, printed: Str) {
  Env.arguments += ["--at", moment]
  expect main() == 0 and Stdout.out == printed.bytes and Log.lines.is_empty()
}

test "--at prints what's due, and needs no terminal" {
  Terminal.attached = false
  (text, printed) = each(
    ("time\n월 | 물\n\n토 | 여러분 안녕하십니까", "1 세 시 오 분\n4 여러분 / 안녕하십니까\n"),
    ("", "- 세 시 오 분\n"),
  )
  give_notices(text)
  expect_printed_at("2027-01-09 15:05", printed)
}

const example: [u8] = embed "../examples/window.txt"

test "the example in README.md prints what's shown there" {
  give_notices(example)
  expect_printed_at("2027-01-09 10:00", "2 열 시 정각\n3 어서 오세요!\n7 여러분 / 안녕하십니까\n")
}

test "--at refuses a bad moment or a bad file" {
  (text, moment, message) =
    each(("물", "2027-02-29 10:00", "--at takes"), ("물\nopen", "2027-01-09 10:00", "line 2 "))
  give_notices(text)
  Env.arguments += ["--at", moment]
  expect_refusal(message)
}

test "--at is refused without --notices" {
  Env.arguments = ["--at", "2027-01-09 10:00"]
  expect_refusal("--at needs --notices")
}

test "--at prints a mark at the end of a notice's last part" {
  give_notices("물!\n토 | 누구요?\n우리들은 기다리겠습니다.\n봄 소식!  \n")
  expect_printed_at(
    "2027-01-09 10:00",
    "1 물!\n2 누구요?\n3 우리들은 / 기다리겠습니다.\n4 봄 소식!\n",
  )
}

test "a misplaced mark or other punctuation is refused, and the message says where one may stand" {
  text = each("!", "물 !", "!물", "물! 불", "물!!", "물?!", "물...", "물,", "물！", "time!")
  if each(false, true) {
    give_notices("# the window\n\n{text}\n")
    expect_refusal("line 3 ")
  } else {
    Env.arguments = [text]
    expect_refusal("can't write")
  }

  expect Log.lines[0].contains("one !, ? or . may stand directly after a phrase's last syllable")
}

test "--at finds the notices of a file whose lines end in carriage returns" {
  (text, printed) = each(
    ("# the window\r물!\r불\r", "2 물!\n3 불\n"),
    ("물\r불\r", "1 물\n2 불\n"),
    ("물\r\n\r불\n\r꽃", "1 물\n3 불\n5 꽃\n"),
  )
  give_notices(text)
  expect_printed_at("2027-01-09 10:00", printed)
}

test "a bad line's number counts carriage returns" {
  give_notices("# the window\r\r물 x\r")
  Env.arguments += ["--at", "2027-01-09 10:00"]
  expect_refusal("line 3 ")
}

test "of two files of notices the last counts, and the first needn't exist" {
  if each(true, false) { Fs.files["a.txt"] = copy "봄\n".bytes }
  Fs.files["b.txt"] = copy "# 창\n꽃\n".bytes
  Env.arguments = ["--notices", "a.txt", "--notices", "b.txt"]
  expect_printed_at("2027-01-09 10:00", "2 꽃\n")
}

test "--at doesn't look at the time zone, even one that's unknown or skips the moment" {
  (time_zone, text, moment, printed) = each(
    ("Nowhere/Special", "봄\n", "2027-01-09 10:00", "1 봄\n"),
    ("America/New_York", "time\n", "2027-03-14 02:30", "1 두 시 반\n"),
  )
  Env.vars["TZ"] = time_zone
  give_notices(text)
  expect_printed_at(moment, printed)
}

test "--at shares a word of 21 syllables among three parts, and the last has its mark" {
  give_notices("가나다라마바사아자차카타파하거너더러머버서!")
  expect_printed_at("2027-01-09 10:00", "1 가나다라마바사아자 / 차카타파하거너더 / 러머버서!\n")
}

test "--at prints each notice with `only` while its own hours last, though they overlap" {
  (time, printed) = each(
    ("11:59", "1 봄\n"),
    ("12:00", "2 열두 시 정각\n"),
    ("12:30", "2 열두 시 반\n3 쉽니다.\n"),
    ("13:00", "3 쉽니다.\n"),
    ("14:00", "1 봄\n"),
  )
  give_notices("봄\n12:00-13:00 only | time\n토 12:30-14:00 only | 쉽니다.\n")
  expect_printed_at("2027-01-09 {time}", printed)
}

test "the word time isn't a phrase, and an unknown option is refused by its name" {
  (argument, message) = each(("time", "can't write t:"), ("--nope", "--nope"))
  Env.arguments = [argument]
  expect_refusal(message)
}
