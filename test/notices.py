#!/usr/bin/env python3
# Gives the built program the largest files of notices and a pipe, and then changes a real file under
# it in the ways that a fake disk can't show.
import fcntl, os, pty, select, struct, subprocess, termios, time

command = [os.environ["PROGRAM"], "--notices", "notices.txt"]


def replace_with(text):
    with open("new.txt", "w", encoding="utf-8", newline="") as file:
        file.write(text)
    os.rename("new.txt", "notices.txt")


def due_lines(text):
    assert len(text.encode()) == 100_000
    replace_with(text)
    printed = subprocess.check_output(command + ["--at", "2027-01-09 10:00"], timeout=20)
    return printed.decode().splitlines()


assert due_lines("물\n" * 25_000) == [f"{number} 물" for number in range(1, 25_001)]
assert due_lines("물\r" * 25_000) == [f"{number} 물" for number in range(1, 25_001)]
assert due_lines("\r\n\r" * 33_332 + "물\r") == ["66665 물"]
assert due_lines("이 " * 25_000) == ["1 " + " / ".join([" ".join("이" * 10)] * 2500)]
assert due_lines("물!\n" * 20_000) == [f"{number} 물!" for number in range(1, 20_001)]
assert due_lines("이 " * 24_999 + "이?") == ["1 " + " / ".join([" ".join("이" * 10)] * 2500) + "?"]
assert due_lines("월|물\n" * 12_499 + "토|이\n") == ["12500 이"]

# --at reads no keys, so its notices can be piped to it.
piped = [os.environ["PROGRAM"], "--notices", "/dev/stdin", "--at", "2027-01-09 10:00"]
assert subprocess.check_output(piped, input="봄\n".encode(), timeout=20).decode() == "1 봄\n"

replace_with("이\n" * 25_000)
ours, theirs = pty.openpty()
fcntl.ioctl(theirs, termios.TIOCSWINSZ, struct.pack("HHHH", 24, 80, 0, 0))
child = subprocess.Popen(
    command, stdin=theirs, stdout=theirs, stderr=theirs, start_new_session=True,
    env={"TERM": "xterm-256color", "TZ": "UTC"},
)


def read_some(deadline, wanted):
    assert time.monotonic() < deadline, f"it took too long over {wanted}"
    return os.read(ours, 1 << 20) if select.select([ours], [], [], 0.1)[0] else b""


def wait_for(wanted, seconds):
    deadline, seen = time.monotonic() + seconds, b""
    while wanted.encode() not in seen:
        assert child.poll() is None, "it ended early"
        seen = seen[-100:] + read_some(deadline, wanted)


try:
    wait_for("writing ㅇ", 20)
    replace_with("\n" * 99_999 + "x")
    wait_for("file line 100000 is bad", 5)

    os.mkfifo("pipe")
    os.rename("pipe", "notices.txt")
    wait_for("file can't be read", 5)

    # Some editors move the old file away, and some setups link to a file elsewhere.
    os.rename("notices.txt", "notices.txt~")
    os.mkdir("elsewhere")
    with open("elsewhere/real.txt", "w", encoding="utf-8") as file:
        file.write("눈\nopen")
    os.symlink("elsewhere/real.txt", "notices.txt")
    wait_for("file line 2 is bad", 5)

    os.truncate("elsewhere/real.txt", len("눈\n".encode()))
    os.write(ours, b"\x1b[A\x1b[C" * 4)  # Fierce weather shortens the wait.
    wait_for("눈", 90)

    os.write(ours, b"q")
    deadline = time.monotonic() + 10
    while child.poll() is None:
        read_some(deadline, "quitting")
    assert child.returncode == 0, child.returncode
finally:
    child.kill()
