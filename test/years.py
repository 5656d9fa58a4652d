#!/usr/bin/env python3
"""years.py [YEARS]

Plays a busy village in the built program, $PROGRAM, and times saving and opening it.
It also closes the terminal, which no fake can do, and checks that the village was saved.
"""
import fcntl
import os
import pty
import re
import select
import signal
import struct
import sys
import termios
import time

UP, DOWN, RIGHT, LEFT, ESC, REDRAW = "\x1b[A", "\x1b[B", "\x1b[C", "\x1b[D", "\x1b", "\x0c"


class Game:
    def __init__(self, *arguments):
        self.pid, self.terminal = pty.fork()
        if self.pid == 0:
            fcntl.ioctl(0, termios.TIOCSWINSZ, struct.pack("4H", 24, 80, 0, 0))
            os.execl(os.environ["PROGRAM"], "follow-one-coin", *arguments)

    def press(self, keys, expected):
        """Types the keys, and returns how many seconds it took to draw what's expected."""
        start, output = time.monotonic(), b""
        os.write(self.terminal, keys.encode())

        # A space may be drawn by moving the cursor, so both are left out of the comparison.
        while expected.replace(" ", "").encode() not in re.sub(rb"\x1b\[[0-9;]*[mH]| ", b"", output):
            assert select.select([self.terminal], [], [], 20)[0], f"it didn't show {expected}"
            output += os.read(self.terminal, 65536)
        return time.monotonic() - start

    def close_terminal(self):
        os.close(self.terminal)
        assert os.waitstatus_to_exitcode(os.waitpid(self.pid, 0)[1]) == -signal.SIGHUP


years = int(sys.argv[1]) if sys.argv[1:] else 2
game = Game("--seed", "1", "--village", "v")
game.press("", "The baker needs eggs")
game.press("\r 147", "toll box")

# Five markets a week, with repairs all over the square and festivals, make long histories.
tour = [UP * 2 + LEFT * 4] + [RIGHT] * 4 + [DOWN] + [LEFT] * 4 + [DOWN] + [RIGHT] * 4
season = "".join(f"{move}rf{'.' * 20}" for move in tour)
for number in range(1, 4 * years + 1):
    title = ["Spring", "Summer", "Autumn", "Winter"][number % 4]
    game.press(ESC + season + REDRAW, f"Mon 1 {title}, year {number // 4 + 1}")

saving = game.press("\rs", "Saved.")
game.press(".." + REDRAW, "▪·····")
game.close_terminal()

game = Game("--village", "v")
opening = game.press("", f"year {years + 1}")
game.press(REDRAW, "▪·····")
game.close_terminal()

print(f"{os.path.getsize('v'):,} bytes, saved in {saving:.2f} s and opened in {opening:.2f} s")
assert saving < 1 and opening < 1
