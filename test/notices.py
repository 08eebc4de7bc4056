#!/usr/bin/env python3
# Gives the built program the largest files of notices and a pipe, and then changes a real file under
# it in the ways that a fake disk can't show.
import os, subprocess
from on_terminal import Window


def replace_with(text):
    with open("new.txt", "w", encoding="utf-8", newline="") as file:
        file.write(text)
    os.rename("new.txt", "notices.txt")


def printed_for(path, piped=None):
    command = [os.environ["PROGRAM"], "--notices", path, "--at", "2027-01-09 10:00"]
    return subprocess.check_output(command, input=piped, timeout=20).decode()


def due_lines(text):
    assert len(text.encode()) == 100_000
    replace_with(text)
    return printed_for("notices.txt").splitlines()


assert due_lines("물\n" * 25_000) == [f"{number} 물" for number in range(1, 25_001)]
assert due_lines("물\r" * 25_000) == [f"{number} 물" for number in range(1, 25_001)]
assert due_lines("\r\n\r" * 33_332 + "물\r") == ["66665 물"]
assert due_lines("이 " * 25_000) == ["1 " + " / ".join([" ".join("이" * 10)] * 2500)]
assert due_lines("물!\n" * 20_000) == [f"{number} 물!" for number in range(1, 20_001)]
assert due_lines("이 " * 24_999 + "이?") == ["1 " + " / ".join([" ".join("이" * 10)] * 2500) + "?"]
assert due_lines("월|물\n" * 12_499 + "토|이\n") == ["12500 이"]

# --at reads no keys, so its notices can be piped to it.
assert printed_for("/dev/stdin", piped="봄\n".encode()) == "1 봄\n"

replace_with("이\n" * 25_000)
with Window(["--notices", "notices.txt"], columns=80, rows=24) as window:
    window.wait_for("writing ㅇ", seconds=20)
    replace_with("\n" * 99_999 + "x")
    window.wait_for("file line 100000 is bad", seconds=5)

    os.mkfifo("pipe")
    os.rename("pipe", "notices.txt")
    window.wait_for("file can't be read", seconds=5)

    # Some editors move the old file away, and some setups link to a file elsewhere.
    os.rename("notices.txt", "notices.txt~")
    os.mkdir("elsewhere")
    with open("elsewhere/real.txt", "w", encoding="utf-8") as file:
        file.write("눈\nopen")
    os.symlink("elsewhere/real.txt", "notices.txt")
    window.wait_for("file line 2 is bad", seconds=5)

    os.truncate("elsewhere/real.txt", len("눈\n".encode()))
    window.press("\x1b[A\x1b[C" * 4)  # Fierce weather shortens the wait.
    window.wait_for("눈", seconds=90)
    window.quit()
