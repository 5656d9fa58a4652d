"""The built program, $PROGRAM, on a terminal of its own, for the scripts beside this file."""
import contextlib
import fcntl
import os
import re
import select
import signal
import struct
import termios
import time

UP, DOWN, RIGHT, LEFT, ESC, REDRAW = "\x1b[A", "\x1b[B", "\x1b[C", "\x1b[D", "\x1b", "\x0c"


def squeezed(output):
    """A space may be drawn by moving the cursor, so both are left out of comparisons."""
    return re.sub(rb"\x1b\[[0-9;]*[mH]| ", b"", output)


class Game:
    def __init__(self, *arguments):
        self.terminal, line = os.openpty()
        self.device = os.ttyname(line)
        self.pid = os.fork()
        if self.pid == 0:
            os.login_tty(line)
            fcntl.ioctl(0, termios.TIOCSWINSZ, struct.pack("4H", 24, 80, 0, 0))
            os.execl(os.environ["PROGRAM"], "follow-one-coin", *arguments)
        os.close(line)

    def type(self, keys):
        os.write(self.terminal, keys.encode())

    def press(self, keys, expected):
        """Types the keys, and returns how many seconds it took to draw what's expected."""
        start, self.output = time.monotonic(), b""
        self.type(keys)
        while squeezed(expected.encode()) not in squeezed(self.output):
            assert select.select([self.terminal], [], [], 20)[0], f"it didn't show {expected}"
            self.output += os.read(self.terminal, 65536)
        return time.monotonic() - start

    def wait_for_end(self, is_reading=True):
        """Returns the exit status, or minus the signal that ended it. It has ten seconds."""
        deadline, self.output = time.monotonic() + 10, b""
        while not (ended := os.waitpid(self.pid, os.WNOHANG))[0]:
            if time.monotonic() > deadline:
                os.kill(self.pid, signal.SIGKILL)
                raise AssertionError("it didn't end")
            time.sleep(0.02)
            if is_reading:
                self.read_what_is_there()
        self.read_what_is_there()
        os.close(self.terminal)
        return os.waitstatus_to_exitcode(ended[1])

    def read_what_is_there(self):
        # Once the program has ended, reading past the last of its output is an error.
        with contextlib.suppress(OSError):
            while select.select([self.terminal], [], [], 0)[0]:
                self.output += os.read(self.terminal, 65536)

    def close_terminal(self):
        os.close(self.terminal)
        assert os.waitstatus_to_exitcode(os.waitpid(self.pid, 0)[1]) == -signal.SIGHUP


def in_mid_spring(*options):
    """A new game of seed 1 that has taken 56 steps, and is paused."""
    game = Game("--seed", "1", *options)
    game.press("", "The baker needs eggs")
    game.press("\r " + "." * 56 + REDRAW, "Mon 15 Spring")
    return game


def saved_day(*options):
    """Opens a village, which must come back paused, and returns its day of the year, from 1."""
    game = Game(*options)
    game.press("", "enter")
    shown = squeezed(game.output).decode(errors="replace")
    game.close_terminal()
    assert "paused" in shown
    day, season = re.search(r"(\d+)([A-Za-z]+),year1", shown).groups()
    return ["Spring", "Summer", "Autumn", "Winter"].index(season) * 28 + int(day)
