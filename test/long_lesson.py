#!/usr/bin/env python3
# Shaves the head half a centimeter at a time on a large terminal, with the card going to a file.
import fcntl
import os
import pty
import re
import struct
import subprocess
import termios
import threading

UP, LEFT, PAGE_DOWN = "\x1b[A", "\x1b[D", "\x1b[6~"

keyboard, terminal = pty.openpty()
fcntl.ioctl(terminal, termios.TIOCSWINSZ, struct.pack("HHHH", 60, 200, 0, 0))
is_drawn = threading.Event()


def watch_screen():
    try:
        while chunk := os.read(keyboard, 1 << 16):
            if b"Holding" in chunk:
                is_drawn.set()
    except OSError:  # Linux reports a closed terminal this way.
        pass


with open("card.txt", "wb") as card:
    program = subprocess.Popen(
        [os.environ["PROGRAM"]],
        stdin=terminal,
        stdout=card,
        stderr=terminal,
        start_new_session=True,
        preexec_fn=lambda: fcntl.ioctl(0, termios.TIOCSCTTY, 0),
    )

try:
    threading.Thread(target=watch_screen, daemon=True).start()
    assert is_drawn.wait(20), "the board wasn't drawn on the terminal"

    keys = UP * 3 + "".join(digit + PAGE_DOWN * 11 + ("\r" + LEFT) * 64 for digit in "12345678")
    with open(os.dup(keyboard), "w") as typing:
        typing.write(keys + "uccq")
    assert program.wait(50) == 0
finally:
    program.kill()

with open("card.txt", encoding="utf-8") as card:
    text = card.read()

steps = int(re.match(r"TEACHING CARD: Blunt bob, (\d+) steps\n", text)[1])
assert steps > 300 and text.count("STEP ") == steps, steps
assert text.count("overcut by") == 8 and "\x1b" not in text
