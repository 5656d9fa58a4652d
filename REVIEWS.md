# Reviews

## 2027-01-08, of aa8c99e

### Bugs, worst first

**1. SIGTERM doesn't save the village if the terminal has stopped taking output.** A player could meet
this when their terminal or remote connection hangs. A second game is refused as "already open", so
they `kill` the first.
- Input: start `--seed 1 --village v` on a pseudo-terminal of 80 by 24. Send Enter, Space and 56 of `.`,
  which shows Mon 15 Spring. Send Space, and then keep the terminal open but stop reading from it. After
  25 seconds send SIGTERM, wait 15 more, and start `--village v`.
- Right answer: the village comes back as it was, on 15 Spring or later. README.md says that it's saved
  "when you leave, whether by q, Ctrl-C, SIGTERM or closing the terminal".
- What it did: it came back on Mon 1 Spring, in three runs of three. All since the last save was lost,
  which can be most of a season. With standard error sent to a file, a similar run left "stopped: the
  grace period after a signal ran out" and a stack trace there. If the stalled terminal is closed in
  place of the SIGTERM, the village is saved, and comes back on Tue 23 Spring.

**2. At 80 columns, an old coin's count of clinched sales is cut short.** This is minor, and takes
decades of play.
- Input: in an empty folder, run `test/years.py 50`, with PROGRAM naming the built program. Start
  `--village v` at 80 by 24, and press c.
- Right answer: the Bent Penny has clinched 1091 sales, as a window of 100 columns shows. README.md
  says that 80 by 24 is enough, and no other screen gives this count.
- What it did: "Has paid in 4,077 sales, and clinched 10…". After 150 years, the Clipped Penny reads
  "clinched 3…".

### Named gaps, for the owner to decide
- **x often doesn't undo a slip on f** (the open question in NOTES.md). In a year of 40 well tended
  villages, f and at once x got less than 4p back at 183 of the 506 nightfalls when f could be paid for.
  With `--seed 1`, 25 steps, f and x get 3p back, and after 333 steps they get nothing. The ticket has
  every musician pay, so that the money is there for repairs.
- **A game whose file is replaced or cut short has nowhere else to save.** It says so, but leaving loses
  the game in play. Moving that file away would let it save, and no screen says that. It's the same
  when a second game gets in and saves, because the `.lock` file, the village's folder or the link that
  named it was removed during play.

### Tried, and found right
- Eight random games of over a year, with orders of every kind, each played straight through and also
  with 30 restarts and some browsing. The two ended with the same market, coins and almanac on screen.
- Six games of 7,200 random keys, in windows from 0 by 0 to 1000 by 24. None panicked, and all reopened.
- SIGINT, SIGQUIT, SIGTERM and SIGHUP, once and twice. Closing the terminal under bash and dash, and with
  SIGHUP ignored. Ctrl-Z, and then fg, bg, kill, exit or closing. Each of those saved.
- A village behind a symbolic, dangling or hard link, or renamed or restored during play. Pipes, devices,
  folders, and odd or long names as the file. The least and greatest seeds.
- x in a save from before there was an x. A village of 150 years, which saves and opens in under 0.1 s.

### What's called proved
In a scratch copy, these four slips left all 177 claims proved. The tests caught each one, and none is
in the program.
- A sale spends the buyer's newest coins.
- A save to a full disk reports success.
- Opening a file skips its heading and checksum.
- Moving a stall during a market sends every shopper home.

## 2027-01-08, a second review, of 2f5b9e2
The code is the same, so both bugs above are still open. The two new ones are minor, and lose nothing.

### More on bug 1 above
With the same steps, SIGHUP or SIGINT in place of SIGTERM also ends the game unsaved, and it comes back
on Mon 1 Spring. While the terminal is stalled, s, Ctrl-C and q twice hadn't saved after 15 seconds either.

### New bugs, worst first

**3. The parting line can name the wrong village.** It takes an unusual file name.
- Input: in bash, start `--seed 1 --village $'caf\xe9'`, a name in Latin-1. Press Enter, Space and 56 of
  `.`, which shows Mon 15 Spring, and then q twice. Start again with the option that follows "To come
  back to this village, use".
- Right answer: the village comes back on 15 Spring, as that line says, and as it does under its real name.
- What it did: the line had the bytes `f4 8f bb a9` in place of `e9`. Following it started a new village
  in a second file, with no warning. Also, after `--village=-v` the line says to use `--village -v`,
  which is refused with status 2.

**4. An old refusal comes back after a season's report.**
- Input: start `--seed 1`, and press Enter, Space and 111 of `.`, which shows nightfall on Sun 28 Spring.
  Press Space and at once x, which says "No festival is booked." The almanac opens by itself. Wait ten
  seconds, and press Enter.
- Right answer: the market shows its usual advice. NOTES.md has a refusal say why "for four seconds, or
  until the next key", and both have passed.
- What it did: it said "No festival is booked." for four more seconds, in three runs of three.

### For the owner to decide
- **The advice can say "The shelves are bare" while every shelf has goods.** Start `--seed 10`, pause,
  press 1 and 4, and take 10 steps. It then suggests fewer market days, with 14 items on the ten shelves.
  In the random games below, no shelf was bare at 103 of the 2,271 steps that gave this advice.
- **Alt-f books a festival.** Some terminals send that for Option and the right arrow, so it's another
  way to make the slip that x may not undo in full.

### Tried, and found right
- A year of each of 24 villages with random orders, 16,178 steps in all, read from the built program's
  screen and compared with a separate model. It covered work, appetites, nerves, market days, the week's
  figures, the chart of cupboards and each season's report. It took the shoppers' choices, the weather
  and the wear from the screen, and the amounts that NOTES.md doesn't give from the code.
- In those games, every step drew 24 coins, one of them marked, and every market drew ten shoppers. All
  576 histories on the page of coins were unbroken, and added up to the sales that were seen.
- A village of 100 years: the fastest pace, scrolling to the end of a history and of the almanac, and
  holding s down. After each of 40 SIGKILLs amid a run of saves, it opened.
- Saves that fail at a real limit on file size, at a season's end and at q, and then work once it's lifted.
- Pasted text, control keys, function keys, mouse reports and a terminal's replies give no order, if each
  arrives whole. Holding a key down doesn't slow the clock.
- The almanac's charts at ten widths from 80 to 132, and the question on leaving down to 10 by 3.
- Odd, relative and missing folders as HOME, a second game through a chain of links or a linked folder,
  closed or redirected streams, and the program piped into itself.
