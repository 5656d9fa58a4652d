#!/usr/bin/env python3
"""years.py [YEARS]

Plays a busy village in the built program, $PROGRAM, and times saving and opening it.
It also closes the terminal, which no fake can do, and checks that the village was saved.
"""
import os
import sys

from game import DOWN, ESC, LEFT, REDRAW, RIGHT, UP, Game

years = int(sys.argv[1]) if sys.argv[1:] else 2
game = Game("--seed", "1", "--village", "v")
game.press("", "The baker needs eggs")
game.press("\r 147", "toll box")

# Five markets a week, with repairs all over the square and festivals, make long histories.
tour = [UP * 2 + LEFT * 4] + [RIGHT] * 4 + [DOWN] + [LEFT] * 4 + [DOWN] + [RIGHT] * 4
season = "".join(f"{move}rf{'.' * 20}" for move in tour)
for number in range(1, 4 * years + 1):
    title = ["Spring", "Summer", "Autumn", "Winter"][number % 4]
    game.press(ESC + season + REDRAW, f"Mon 1 {title}, year {number // 4 + 1}")

saving = game.press("\rs", "Saved.")
game.press(".." + REDRAW, "▪·····")
game.close_terminal()

game = Game("--village", "v")
opening = game.press("", f"year {years + 1}")
game.press(REDRAW, "▪·····")
game.close_terminal()

print(f"{os.path.getsize('v'):,} bytes, saved in {saving:.2f} s and opened in {opening:.2f} s")
assert saving < 1 and opening < 1
