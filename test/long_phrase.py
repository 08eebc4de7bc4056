#!/usr/bin/env python3
# Gives the built program nearly the longest argument that a system allows, on a large terminal, and
# checks that it writes the first part of it and quits cleanly.
from on_terminal import Window

with Window(["이 나 " * 16_000 + "요?"], columns=220, rows=60, COLORTERM="truecolor") as window:
    caption = "이 나 이 나 이 나 이 나 이 나"
    window.wait_for(caption, "writing ㅇ", "writing ㅣ", "writing ㄴ", seconds=40)
    window.quit()
