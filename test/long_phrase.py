#!/usr/bin/env python3
# Gives the built program nearly the longest argument that a system allows, on a large terminal, and
# checks that it writes the first part of it and quits cleanly.
import fcntl, os, pty, select, struct, subprocess, termios, time

ours, theirs = pty.openpty()
fcntl.ioctl(theirs, termios.TIOCSWINSZ, struct.pack("HHHH", 60, 220, 0, 0))
phrase = ("이 나 " * 16_000 + "요?").encode()
child = subprocess.Popen(
    [os.environ["PROGRAM"], phrase],
    stdin=theirs, stdout=theirs, stderr=theirs, start_new_session=True,
    env={"TERM": "xterm-256color", "COLORTERM": "truecolor", "TZ": "UTC"},
)
deadline = time.monotonic() + 50


def read_some():
    assert time.monotonic() < deadline, "it took too long"
    return os.read(ours, 1 << 20) if select.select([ours], [], [], 0.1)[0] else b""


try:
    for wanted in ["이 나 이 나 이 나 이 나 이 나", "writing ㅇ", "writing ㅣ", "writing ㄴ"]:
        seen = b""
        while wanted.encode() not in seen:
            assert child.poll() is None, "it ended early"
            seen = seen[-100:] + read_some()

    os.write(ours, b"q")
    while child.poll() is None:
        read_some()
    assert child.returncode == 0, child.returncode
finally:
    child.kill()
