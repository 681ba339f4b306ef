#!/usr/bin/env python3
# Shaves the head half a centimeter at a time on a large terminal, with the card going to a file.
# Then follows that card's words in a second run, which has to print the same card. So does the
# lesson's file, which is then followed as a target. Last, it's opened from a named pipe.
import fcntl
import os
import pty
import re
import struct
import subprocess
import termios
import threading

UP, DOWN, RIGHT, LEFT, PAGE_DOWN = "\x1b[A", "\x1b[B", "\x1b[C", "\x1b[D", "\x1b[6~"
SECTIONS = ["Nape", "Back", "Crown", "Fringe", "Left side", "Left top", "Right side", "Right top"]


def watch_screen(keyboard, is_drawn):
    try:
        while chunk := os.read(keyboard, 1 << 16):
            if b"Holding" in chunk:
                is_drawn.set()
    except OSError:  # Linux reports a closed terminal this way.
        pass


def card_after(keys, rows, columns, *options, exit_code=0):
    keyboard, terminal = pty.openpty()
    fcntl.ioctl(terminal, termios.TIOCSWINSZ, struct.pack("HHHH", rows, columns, 0, 0))
    is_drawn = threading.Event()

    with open("card.txt", "wb") as card:
        program = subprocess.Popen(
            [os.environ["PROGRAM"], *options],
            stdin=terminal,
            stdout=card,
            stderr=terminal,
            start_new_session=True,
            preexec_fn=lambda: fcntl.ioctl(0, termios.TIOCSCTTY, 0),
        )

    try:
        threading.Thread(target=watch_screen, args=(keyboard, is_drawn), daemon=True).start()
        assert is_drawn.wait(20), "the board wasn't drawn on the terminal"

        with open(os.dup(keyboard), "w") as typing:
            typing.write(keys)
        assert program.wait(50) == exit_code
    finally:
        program.kill()

    with open("card.txt", encoding="utf-8") as card:
        return card.read()


def presses(count, more, less):
    return (more if count > 0 else less) * abs(count)


# The keys that make a card's cuts. This lesson has only square lines.
def keys_to_follow(card):
    step = r"STEP \d+: (.+)\n.* (side|back)\.\n.*Lift it to (\d+)°\.\n.*at ([\d.]+) cm,\n.*square"
    keys, held_view, held_lift, held_length = "", "side", 0, 100
    for section, view, degrees, centimeters in re.findall(step, card):
        lift, length = int(degrees), round(float(centimeters) * 10)
        keys += str(SECTIONS.index(section) + 1)
        keys += "v" if view != held_view else ""
        keys += presses((lift - held_lift) // 15, UP, DOWN)
        keys += presses((length - held_length) // 5, RIGHT, LEFT) + "\r"
        held_view, held_lift, held_length = view, lift, length
    return keys


# The head is turned for the last four sections, whose lift shows from the back.
holds = ["1", "2", "3", "4", "5v", "6", "7", "8"]
shave = UP * 3 + "".join(hold + PAGE_DOWN * 11 + ("\r" + LEFT) * 64 for hold in holds)
text = card_after(shave + "uccq", 60, 200, "--lesson", "shave.txt")

steps = int(re.match(r"TEACHING CARD: Blunt bob, (\d+) steps\n", text)[1])
assert steps > 300 and text.count("STEP ") == steps, steps
assert text.count("overcut by") == 8 and "\x1b" not in text

assert card_after(keys_to_follow(text) + "q", 24, 80) == text, "following the card gave another"

assert card_after("q", 24, 80, "--lesson", "shave.txt") == text, "reopening the lesson gave another"

# Following the file as a target matches it, and overcuts nothing on the way.
followed = card_after("s\r" * steps + "q", 24, 80, "--target", "shave.txt")
assert followed.startswith("TEACHING CARD: shave, ") and followed.count(" matches\n") == 8
assert "overcut" not in followed

# A pipe can't be saved to, and the board says so without waiting to read it again.
os.mkfifo("pipe")
with subprocess.Popen(["timeout", "20", "cp", "shave.txt", "pipe"]):
    piped = card_after("uyq", 24, 80, "--lesson", "pipe", exit_code=1)
assert piped.count("STEP ") == steps - 1
