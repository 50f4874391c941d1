#!/usr/bin/env python3
"""Plays a free cruise and a staked one in the built program, $PROGRAM, on a pseudo-terminal."""
import fcntl
import os
import pty
import re
import select
import struct
import subprocess
import termios


def play(arguments, cruise):
    """Starts the program, plays the cruise, and quits."""
    global keyboard
    keyboard, terminal = pty.openpty()
    fcntl.ioctl(terminal, termios.TIOCSWINSZ, struct.pack("4H", 24, 80, 0, 0))
    program = subprocess.Popen([os.environ["PROGRAM"], *arguments], stdin=terminal, stdout=terminal)
    os.close(terminal)
    try:
        wait_for("How to cruise")
        cruise()
        os.write(keyboard, b"qy")
        try:
            while read():
                pass
        except OSError:
            pass  # On Linux, this is how a read says that the program has closed the terminal.
        assert program.wait(20) == 0
    finally:
        program.kill()


def read():
    assert select.select([keyboard], [], [], 20)[0], "the program went quiet"
    return os.read(keyboard, 65536)


def wait_for(text):
    """Reads until the text is drawn. Escape sequences and runs of spaces count as one space."""
    output = b""
    while text.encode() not in re.sub(rb"(\x1b\[[0-9;?]*[A-Za-z]| )+", b" ", output):
        output += read()


def press(keys, text):
    # Only changes are drawn, so Ctrl-L asks for the whole screen.
    os.write(keyboard, keys.encode() + b"\x0c")
    wait_for(text)


def free_cruise():
    press("\rg", "factor 40")
    press("LL\rt ", "1 tree × 40")
    press("\ryr", "True total 109.1 sq ft/acre, or 655 sq ft in all, from all 744 trees")

    # A far longer cruise than anyone would make, with nothing more counted.
    os.write(keyboard, b"\x1b")  # With Ctrl-L right behind it, Esc would be read as Alt.
    wait_for("Tallies: 1")
    for number in range(2, 302):
        press("\r", f"Point {number} ")
        press("\ry", "Tallies: 1 0" if number <= 51 else "Tallies: … 0")
    press("r", "from 301 points")
    press("\x1b[C\x1b[F", " 301 ")

    press("n", "y start a new wood")
    press("nq", "y quit")
    press("n", " 301 ")


def go_to_and_fro():
    """From a stake with three mirages, goes to the last and back, far more than anyone would."""
    for _ in range(100):
        press("\ry" * 3, "At the corner mirage")
        press(" b", "y go back a circle")
        press("ybbb", "There's no circle to go back to.")


def staked_cruise():
    """Takes the most stakes with the narrowest gauge, a row at a time, and counts nothing."""
    press("\rggsss", "0 of 15 stakes taken")
    for row, walk in enumerate(["K" * 2 + "k" * 2, "j" * 22, "j" * 22]):
        press(walk + "H" * 22 + "l" * 21, "You're at a stake")
        for column in range(5):
            circles = (2 if row == 2 else 1) * (2 if column == 4 else 1)
            press("\r", f"Point {5 * row + column + 1}")
            if circles == 4:
                go_to_and_fro()
            press("\ry" * circles + "l" * 22, "Tallies: 0")
    press("r", "Your 95% limits ±0.0 miss the true total")
    press("\x1b[C\x1b[F", " 15 south 362 ")


play(["--wood", "1"], free_cruise)
play(["--wood", "7", "--anchor", "109,65"], staked_cruise)
