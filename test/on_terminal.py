# Runs the built program on a terminal of its own, for the scripts beside this file.
import fcntl, os, pty, select, struct, subprocess, termios, time


class Window:
    """Use it in a `with`, so that the program is stopped even if a check fails."""

    def __init__(self, arguments, columns, rows, **more_env):
        self.terminal, theirs = pty.openpty()
        fcntl.ioctl(theirs, termios.TIOCSWINSZ, struct.pack("HHHH", rows, columns, 0, 0))
        self.child = subprocess.Popen(
            [os.environ["PROGRAM"], *arguments],
            stdin=theirs, stdout=theirs, stderr=theirs, start_new_session=True,
            env={"TERM": "xterm-256color", "TZ": "UTC", **more_env},
        )

    def __enter__(self):
        return self

    def __exit__(self, *_):
        self.child.kill()

    def press(self, keys):
        os.write(self.terminal, keys.encode())

    def wait_for(self, *texts, seconds):
        """Expects the program to draw each text in turn, all within this time."""
        deadline = time.monotonic() + seconds
        for text in texts:
            seen = b""
            while text.encode() not in seen:
                assert self.child.poll() is None, "it ended early"
                seen = seen[-100:] + self._read_some(deadline, text)

    def quit(self):
        self.press("q")
        deadline = time.monotonic() + 10
        while self.child.poll() is None:
            self._read_some(deadline, "quitting")
        assert self.child.returncode == 0, self.child.returncode

    def _read_some(self, deadline, awaited):
        assert time.monotonic() < deadline, f"it took too long over {awaited}"
        is_ready = select.select([self.terminal], [], [], 0.1)[0]
        return os.read(self.terminal, 1 << 20) if is_ready else b""
