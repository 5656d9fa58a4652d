#!/usr/bin/env python3
"""Leaves villages with odd names, and has a real bash follow the line that the game prints."""
import os
import subprocess

from game import in_mid_spring, saved_day


def parting_line(name):
    game = in_mid_spring(b"--village=" + name)
    game.type("qq")
    assert game.wait_for_end() == 0
    return game.output.rsplit(b"\x1b[?1049l")[-1].replace(b"\r\n", b"\n").removesuffix(b"\n")


def follow(name):
    """Returns the option that the line gives, once it has opened the village."""
    option = parting_line(name).removeprefix(b"To come back to this village, use ")
    words = subprocess.check_output(["bash", "-c", b"printf '%s\\0' " + option]).split(b"\0")[:-1]
    files = os.listdir()
    assert saved_day(*words) == 15 and os.listdir() == files, f"{option} isn't {name}"
    return option


assert follow(b"my town") == b"--village 'my town'"
assert parting_line(b"caf\xe9") == b"To come back to this village, use the same --village option."
assert follow(b"-v") == b"--village ./-v"

for name in ["--seed", "-a b", "-é", "é", "it's", "~", "{a,b}", "$HOME", "*", "#", "a\nb", "\U0010fee9"]:
    follow(name.encode())
