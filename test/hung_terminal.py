#!/usr/bin/env python3
"""Leaves a game whose terminal is open but takes no output, and checks that it was saved."""
import itertools
import os
import resource
import signal
import termios
import time

from game import REDRAW, in_mid_spring, saved_day

SIGNALS = [signal.SIGTERM, signal.SIGHUP, signal.SIGINT, signal.SIGQUIT]


def stopped_by(sign, game, file):
    os.kill(game.pid, sign)
    assert game.wait_for_end(is_reading=False) == -sign
    assert saved_day("--village", file) >= 15, "play was lost"


def running_unread(file):
    game = in_mid_spring("--village", file)
    game.type(" ")
    time.sleep(30)
    return game


def a_signal_saves(file, sign):
    stopped_by(sign, running_unread(file), file)


def keys_wait_for_the_terminal(file):
    game = running_unread(file)
    game.type("qq")
    time.sleep(3)
    assert game.wait_for_end() == 0
    assert saved_day("--village", file) >= 15, "play was lost"


def stop_output(game):
    """The terminal refuses the next byte, as it would after a Ctrl-S."""
    line = os.open(game.device, os.O_RDWR | os.O_NOCTTY)
    termios.tcflow(line, termios.TCOOFF)
    os.close(line)


def fill_up(game):
    """The terminal's buffer fills partway through a frame."""
    for _ in range(20):
        game.type(REDRAW)
        time.sleep(0.05)


def whatever_came_first(file, hang, event, sign):
    game = in_mid_spring("--village", file)
    hang(game)
    for part in event:
        game.type(part) if isinstance(part, str) else os.kill(game.pid, part)
        time.sleep(0.3)
    stopped_by(sign, game, file)


def a_save_that_fails_still_ends_it(file):
    game = in_mid_spring("--village", file)
    os.truncate(file, 0)
    stop_output(game)
    os.kill(game.pid, signal.SIGTERM)
    assert game.wait_for_end(is_reading=False) == -signal.SIGTERM


def a_terminal_that_recovers_is_put_back(file):
    game = in_mid_spring("--village", file)
    fill_up(game)
    os.kill(game.pid, signal.SIGTERM)
    time.sleep(0.3)
    assert game.wait_for_end() == -signal.SIGTERM
    assert game.output.endswith(b"\x1b[?1049l")


# Nothing at all, and each kind of thing that makes the game write to its terminal.
EVENTS = [
    [], [" "], ["c"], ["q"], ["qq"], [REDRAW], ["\x03"], ["\x1a"], ["\x1a", signal.SIGCONT],
    [signal.SIGWINCH], [signal.SIGCONT], [signal.SIGSTOP, signal.SIGCONT],
]

cases = [(a_signal_saves, sign) for sign in SIGNALS]
cases += [
    (keys_wait_for_the_terminal,),
    (a_save_that_fails_still_ends_it,),
    (a_terminal_that_recovers_is_put_back,),
]
for case in itertools.product([stop_output, fill_up], EVENTS, SIGNALS):
    cases.append((whatever_came_first, *case))

# The cases mostly wait, so each has a process of its own.
resource.setrlimit(resource.RLIMIT_CORE, (0, 0))
running = {}
for number, (check, *arguments) in enumerate(cases):
    if (pid := os.fork()) == 0:
        # A signal that the tests were started ignoring would be ignored by the game too.
        for sign in SIGNALS:
            signal.signal(sign, signal.SIG_DFL)
        check(f"v{number}", *arguments)
        os._exit(0)
    running[pid] = [getattr(part, "__name__", part) for part in (check, *arguments)]
    time.sleep(0.1)

failed = [case for pid, case in running.items() if os.waitpid(pid, 0)[1] != 0]
assert not failed, f"{len(failed)} of {len(cases)} failed: {failed}"
