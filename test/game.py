"""The built program, $PROGRAM, on a terminal of its own, for the scripts beside this file."""
import fcntl
import os
import pty
import re
import select
import signal
import struct
import termios
import time

UP, DOWN, RIGHT, LEFT, ESC, REDRAW = "\x1b[A", "\x1b[B", "\x1b[C", "\x1b[D", "\x1b", "\x0c"


class Game:
    def __init__(self, *arguments):
        self.pid, self.terminal = pty.fork()
        if self.pid == 0:
            fcntl.ioctl(0, termios.TIOCSWINSZ, struct.pack("4H", 24, 80, 0, 0))
            os.execl(os.environ["PROGRAM"], "follow-one-coin", *arguments)

    def press(self, keys, expected):
        """Types the keys, and returns how many seconds it took to draw what's expected."""
        start, output = time.monotonic(), b""
        os.write(self.terminal, keys.encode())

        # A space may be drawn by moving the cursor, so both are left out of the comparison.
        while expected.replace(" ", "").encode() not in re.sub(rb"\x1b\[[0-9;]*[mH]| ", b"", output):
            assert select.select([self.terminal], [], [], 20)[0], f"it didn't show {expected}"
            output += os.read(self.terminal, 65536)
        return time.monotonic() - start

    def close_terminal(self):
        os.close(self.terminal)
        assert os.waitstatus_to_exitcode(os.waitpid(self.pid, 0)[1]) == -signal.SIGHUP
