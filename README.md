# Follow One Coin

Tend a village market that has only 24 coins. Ten villagers make, buy and use five goods. They set
their own prices, and hoard when they're nervous, so full shelves can stand beside empty cupboards.
You arrange the stalls, choose the market days, and spend a small toll on festivals and repairs.
Mark any coin to follow its travels, and to see how much trade it made possible.

    stet release                     # builds out/main
    out/main                         # your village, or a new one the first time
    out/main --village FILE          # the same, but kept in FILE
    out/main --seed 1 --village FILE # starts seed 1 in FILE, which mustn't exist yet
    out/main --seed 1                # the same village every time, and never saved

It needs a UTF-8 terminal of at least 80 by 24. A new village opens on a page of help.

| Key | Does |
|-|-|
| arrows | Select a pitch |
| Enter | Pick up a stall, or put it down. Two stalls swap places |
| 1 to 7 | Turn a market day on or off |
| f, r | Book a festival, repair the selected stall |
| x | Call off the booked festival, until it opens |
| m | Mark a coin in the selected purse |
| c, a, ? | Every coin and its history, the almanac, help |
| Space, `.`, +, - | Pause, take one step, faster, slower |
| s | Save now, from the market page |
| q, twice | Save and quit |

A character that's typed with Alt does nothing. A terminal sends Alt as an Esc before the key, so a
character that comes within 50 ms of an Esc counts as typed with Alt.

Each season earns up to three stars, for how well the cupboards were stocked. Left alone, the market
freezes within a year. To start, try a third market day, move the stalls close together, and don't
let coins lie in the toll box.

If you book a festival by mistake, press `x` on the market page. That works until it opens, so also on
its own morning. Each musician pays 1p back, unless their purse is empty or all hoarded, so you may get
less than 4p. The news says how much.

## Keeping a village
Your village is kept in `.follow-one-coin` in the folder that HOME names, unless you choose a file.
It's saved at each season's end, when you press `s` or Ctrl-Z, and when you leave, whether by q,
Ctrl-C, SIGTERM, SIGHUP, SIGINT, SIGQUIT or closing the terminal. It comes back paused, just as you left
it. A crash loses only what came after the last save. A file that's damaged, or open in another game, is
refused and left as it is.

**If the terminal hangs,** keys may wait until it takes output again. Those four signals don't wait:
each saves the village, and ends the game within ten seconds.

If something else has changed the village's file, move that file away and press `s` to save the game.

A name with a tab, a carriage return or an Esc may not copy correctly from the parting line, so come
back with the option that you started with.

**To start afresh,** leave the game, and remove or rename that file. Or name a new one with `--village`.

An empty file, with `.lock` added to the name, stays beside each village. It never needs removing,
even after a crash, and removing it during a game would let a second game in.

## What's proved
The numbers are those of the rules in NOTES.md.

**Coins (1, 2)**
- There are always 24 coins, and each has one holder.
- A coin's history is an unbroken chain from its first holder to its present one. A payment moves
  exactly its amount from payer to payee, and is added to the histories of just those coins.
  Nothing is ever taken out of a history, or changed in it.
- Coins move only in a sale, the toll, a festival, a refund or a repair, and each of those is recorded
  with its real people, day, amount and purpose.
- A coin "clinches" a sale exactly when the buyer had no coin to spare. The counts of a coin's sales,
  and of those it clinched, agree with its history.

**Sales (3)**
- Every payer has the coins, and isn't paying themselves.
- In a shopper's turn, one item goes one way and the price on the sign the other, or no goods or
  coins move. The buyer is at the stall, the shelf has the item, and the cupboard has room for it.
- A sale takes no coin that's hoarded. That the other coins are spent in the order that they arrived is
  only tested.
- Every shopper has their turn in each turn of a market, which makes no goods and loses none. "Sold"
  counts what left the shelf in those turns.

**Prices and missed sales (4, 8, 9, 10)**
- A market opens on a market day or a festival, and closes after six turns, or a festival's ten.
- A price changes only when a market closes, by at most 1p, and by a rule that reads only that
  seller's price, unsold stock and tally of missed sales. It rises and falls as NOTES.md says.
- A seller tallies a missed sale when a shopper ends their turn at the stall, in just two cases. Either
  the shelf is bare and they'd have paid the price, or they'd offer something for what's there but
  don't buy.
- A tally starts empty at each market, and loses nobody until the next one opens. "Missed" counts
  each shopper in it once.

**What buyers know, and how they choose (5, 12)**
- Shoppers start with no notes, walk at most one pitch a turn, and note only the stall where they
  stand.
- Where a buyer goes depends only on the day, the layout, and their own place, notes, cupboard,
  nerves, purse and usual sellers. It would be the same if every price and shelf were different.
- They buy exactly when, going by their notes, the stall where they stand is the best deal for its good
  at a price that they'd pay.
- Of two equal deals for a good, the best is the one that they remember as cheaper, and at the same
  price their usual seller's.
- When they go to look, they pass over their usual seller for a rival only if the rival is nearer, or
  they've seen their usual seller lately.

**The toll (6)**
- Only a festival or a repair spends it, and only after `f` or `r` is pressed. One that's refused
  leaves the village as it was.
- A festival pays 1p each to four villagers, and nobody who's passed over was poorer than any of
  them. A repair's whole cost goes to the poorer woodcutter.
- The fullest purse pays 1p of toll whenever a market closes with fewer than eight coins in the box,
  and none is taken at any other time.

**Calling off a festival (15, 16)**
- Only `x` calls off a festival, and that can be done until work ends on its day. For the rest of that
  day it's refused as too late. It's also refused if none is booked. A refusal leaves the village as it
  was.
- Once it's called off, none is booked until you book another, and only a booked festival is held.
- The musicians are just those whom the latest booking paid, and named in the news. Nobody else pays
  anything back. Each pays their fee and no more, or nothing if they have no coin outside their hoard.
- A refund is the coin that its payer has held longest, outside their hoard. That the musicians pay in
  the order that they were named is only tested.
- The news is given the amount that the box really got. Nothing else changes, not even luck.

**Looking (7)**
- The village changes only on the market page, and there only by the clock, `.`, Enter, 1 to 7, `f`,
  `x` or `r`. So marking a coin, selecting a pitch or turning a page leaves it as it was.
- So does picking up a stall, and time stands still while it's carried.
- What a step does depends on the village alone, and not on what's marked or selected.

**Orders**
- At the moment it's given, no order changes a price, a stock, a tally, a cupboard, a mood or a note.
- A stall goes to the pitch that's chosen, and swaps with any that's there. No two stalls share a
  pitch, and none is on the well. That a move during a market leaves the shoppers where they stand is
  only tested.
- Turning a market day on or off leaves the others alone, and a festival is booked for the next day.

**Leaving (11)**
- At any size, q ends the game only if it was already on the page that asks whether to leave. That
  the question can be seen there, and that a second q does leave, are only tested.
- If the village is kept in a file, q leaves only after a save reports success, or from "Leave anyway?".

**Saving and coming back (13, 14)**
- The game that's sent to be saved is the one in play, and saving doesn't change the village.
- Resuming that game gives the very same village, luck included, with the same marked coin, pitch and
  pace. It's paused on the market page, with nothing carried.
- The check for damage passes an intact save, and refuses one with any one byte changed.
- The check before a save lets it replace only what this game opened, or has itself saved since. A game
  knows its own saves by a random number that it draws on opening.
- The program changes the disk only by taking a lock and by saving.
- The file itself is only tested: that both checks are always made, that a save which reports success
  has really been written, and that opening the file gives back the game that was saved.

### A resumed village
- **Proved.** The rules above hold for all that happens after it opens, however its file was made.
- **Checked each time it opens.** There are 24 coins, each with one holder and an unbroken history from
  its proper first holder, and it's proved that no file is accepted otherwise. Payments are in order,
  and each is remembered alike by as many coins as it moved. Prices, stocks, cupboards, nerves, wear and
  the market's turn are in range, each stall has its own pitch, and the almanac has every day. A
  festival that's yet to open has four different musicians.
- **Taken on trust.** That its past was really played: that those payments were for real sales, tolls
  and orders, and that its prices, tallies, notes, news, musicians, figures and luck came about by the
  rules. The checksum catches accidents, but not a careful forger.

### Where the proofs stop
- They take a key or a tick as the terminal library reports it, and say nothing of what's drawn.
- They take some amounts from the code: how many coins a mood hoards, what a buyer offers for a
  spare, what a deal costs in coins and walking, which stalls count as seen lately, how much is a
  glut, and what a repair costs.
- Sales and misses are proved for one shopper's turn. That nobody has two of those in one turn of a
  market, and that nothing else changes hands or is tallied between them, is only tested.

## What's only tested
- The amounts above, and which of their wants a shopper sees to first.
- Whole markets. Random games are audited at every step, to see that payments match the goods that
  moved, and that counts and closing prices follow from the shoppers who were let down.
- Work, appetites, nerves, weather and the almanac. Whole years played by simple policies check that
  a tended market flourishes, that a neglected one freezes, and that at least 34 villages of 40
  freeze without festivals and then thaw with them.
- The screens, that each key does its job, and that a character typed with Alt does nothing.
- That a game which keeps stopping plays out as one that never does, and when saves are made.
- That a village saved before there was an `x` still opens, and that its musicians are found in its news.
- That a full disk, a signal or a power cut leaves a whole save, and that a second game is kept out.
  Both rest on the system's renames and locks.
- That the option on the parting line opens the same village.
- That a signal saves and ends a game whose terminal has hung, by test/hung_terminal.py.
- That a village of 100 years saves and opens in under a second each, by slow/century.sh.

## What's checked at run time
In the ledger, the village, its stalls, households and shoppers, every index and range is proved.
What's still checked there is that a count, such as the day, doesn't overflow, and that the village
has people and woodcutters. The square, the almanac, the controls, the drawing and the reading of saves
keep other checks.
