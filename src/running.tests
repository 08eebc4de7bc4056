// These tests run the whole program on a simulated machine, press its keys and change its file.
import extra/tui
import server/scenarios { HostProcess, remove_file, start_command, write_file }
import ./main

// The program, and what its terminal shows.
type Shop { process: HostProcess, pane: tui.Pane, bytes_seen: Size = 0 }

// It has only three rows, so that there's less to draw.
fn Shop.start(arguments: Str) -> Shop {
  process = start_command(arguments, has_terminal: true)
  process.resize(80, 3)
  Shop { process, pane: tui.Pane.new(80, 3, 0) }
}

fn Shop.open(notices: Str) -> Shop {
  write_file("notices.txt", notices)
  Shop.start("--notices notices.txt")
}

// The last two lines of the screen.
fn Shop.status(edit self) -> Text {
  output = @process.terminal_output()
  _ = @pane.push(output.bytes[@bytes_seen..])
  @bytes_seen = output.size
  @pane.frame(0).text().lines().last_items(2).join("\n")
}

fn Shop.wait_until(edit self, limit: Duration, is_wanted: fn(Str) -> Bool) {
  deadline = Clock.monotonic() + limit
  while not is_wanted(@status()) {
    expect Clock.monotonic() < deadline
    scenarios.wait(250ms)
  }
}

// Expects these to be the next captions, each within a minute of the last being whole.
fn Shop.expect_captions(edit self, captions: [Str]) {
  for caption in captions {
    before = caption_in(@status())
    @wait_until(60s, status => caption_in(status) != before or status.contains("waiting"))
    @wait_until(60s, status => caption_in(status) != before)
    expect caption_in(@status()) == caption
  }
}

fn caption_in(status: Str) -> Text { status.cut_text("  ").0.trim() }

fn Shop.expect_first(edit self, caption: Str) {
  @wait_until(1s, status => caption_in(status) == caption)
}

fn Shop.close(self) {
  @process.type_text("q")
  expect @process.wait_for_exit(1s) == 0
}

test "a notice is finished after its hours end, and then the time is written" with scenarios {
  set_time_limit(120s)
  scenarios.run(main.main, autostart: false, () => {
    scenarios.move_clock(89m + 55s)  // to 10:29:55
    var shop = Shop.open("10:00-10:30 | 여러분 안녕하십니까")
    shop.expect_first("여러분")
    shop.expect_captions(["안녕하십니까", "열 시 삼십일 분"])
    shop.close()
  })
}

test "a file that's replaced takes over once the notice that has begun is finished" with scenarios {
  set_time_limit(120s)
  scenarios.run(main.main, autostart: false, () => {
    var shop = Shop.open("물\ntime\n여러분 안녕하십니까")
    shop.expect_first("물")
    shop.expect_captions(["아홉 시 정각", "여러분"])
    remove_file("notices.txt")
    write_file("notices.txt", "봄\n꽃")
    shop.expect_captions(["안녕하십니까", "봄", "꽃", "봄"])
    shop.close()
  })
}

test "the brush goes on while the file is bad or missing, and the status says so" with scenarios {
  set_time_limit(120s)
  scenarios.run(main.main, autostart: false, () => {
    var shop = Shop.open("봄\n꽃")
    shop.expect_first("봄")
    write_file("notices.txt", "봄\n꽃 flower")
    shop.wait_until(5s, status => status.contains("line 2 is bad"))
    shop.expect_captions(["꽃", "봄"])
    expect shop.status().contains("line 2 is bad")
    remove_file("notices.txt")
    shop.wait_until(5s, status => status.contains("can't be read"))
    shop.expect_captions(["꽃"])
    write_file("notices.txt", "눈")
    shop.wait_until(5s, status => not status.contains("file"))
    shop.expect_captions(["눈"])
    shop.close()
  })
}

test "a disk that hangs holds up neither the brush nor the q key" with scenarios {
  set_time_limit(120s)
  scenarios.run(main.main, autostart: false, () => {
    var shop = Shop.open("봄\n꽃")
    shop.expect_first("봄")
    scenarios.wait(2s)
    scenarios.set_disk_fault(:stalled("notices.txt"))
    shop.wait_until(5s, status => status.contains("can't be read"))
    shop.expect_captions(["꽃"])
    scenarios.set_disk_fault(:ok)
    shop.wait_until(5s, status => not status.contains("file"))
    scenarios.set_disk_fault(:stalled("notices.txt"))
    scenarios.wait(1s)
    shop.close()
  })
}

test "t waits for the last part of a phrase on the command line" with scenarios {
  set_time_limit(120s)
  scenarios.run(main.main, autostart: false, () => {
    var shop = Shop.start("'아이들 좋아하십니까?' 물")
    shop.expect_first("아이들")
    shop.process.type_text("t")
    shop.expect_captions(["좋아하십니까?", "아홉 시 일 분"])
    shop.process.type_text("t")
    shop.expect_captions(["물", "아이들"])
    shop.close()
  })
}

test "t and t again during a phrase bring no time" with scenarios {
  set_time_limit(120s)
  scenarios.run(main.main, autostart: false, () => {
    var shop = Shop.start("'아이들 좋아하십니까?' 물")
    shop.expect_first("아이들")
    for offer in ["t phrase next", "t time next"] {
      shop.process.type_text("t")
      shop.wait_until(1s, status => status.contains(offer))
    }

    shop.expect_captions(["좋아하십니까?", "물"])
    shop.close()
  })
}

test "saving the same lines with carriage returns keeps the turn" with scenarios {
  set_time_limit(120s)
  scenarios.run(main.main, autostart: false, () => {
    var shop = Shop.open("봄\n꽃\n눈\n")
    shop.expect_first("봄")
    shop.expect_captions(["꽃"])
    write_file("notices.txt", "봄\r꽃\r눈\r")
    for caption in ["눈", "봄"] {
      shop.expect_captions([caption])
      expect not shop.status().contains("file")
    }

    shop.close()
  })
}

test "a save that stalls for three seconds starts the turns again, with no warning" with scenarios {
  set_time_limit(120s)
  scenarios.run(main.main, autostart: false, () => {
    var shop = Shop.open("봄\n꽃\n눈\n")
    shop.expect_first("봄")
    shop.expect_captions(["꽃"])
    write_file("notices.txt", "")
    scenarios.wait(3s)
    write_file("notices.txt", "봄\n꽃\n눈\n")
    shop.wait_until(60s, status => status.starts_with(" 꽃  waiting"))
    shop.expect_captions(["봄", "꽃"])

    // Every warning begins with this word.
    expect not shop.process.terminal_output().contains("file")
    shop.close()
  })
}

test "--help names the options, and doesn't take over the terminal" with scenarios {
  scenarios.run(main.main, autostart: false, () => {
    process = start_command("--help", has_terminal: true)
    expect process.wait_for_exit(1s) == 0
    help = process.terminal_output()
    expect help.contains("--notices") and help.contains("--at") and not help.contains("\x1b")
  })
}
