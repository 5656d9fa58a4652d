# Follow One Coin

In this terminal game, you tend a village market that has only 24 coins. Ten villagers make, buy and
use five goods. They set their own prices, and hoard when they're nervous, so full shelves can stand
beside empty cupboards. You keep the coins moving by arranging the stalls, choosing the market days,
and spending a small toll on festivals and repairs. You can mark any coin to follow its travels.

## Starting
You need a UTF-8 terminal of at least 80 by 24. The first line builds the game, and each of the
others starts it.

    stet release                     # builds out/main
    out/main                         # your village, or a new one the first time
    out/main --village FILE          # the same, but kept in FILE
    out/main --seed 1 --village FILE # starts seed 1 in FILE, which mustn't exist yet
    out/main --seed 1                # the same village every time, and never saved

For a first look, run `out/main --seed 1`. It opens on a page of help. Press Enter to go to the market,
and straight away press Space to pause. Then press `.` to take one step at a time, until the top line
says `Tue 2 Spring, year 1  nightfall`. The sidebar shows where the marked coin went in that market.

    ◆ The Bent Penny
    With Edie
    Has paid in 2 sales
    Spr 2  Dov  → Edie baskets
    Spr 2  Ada  → Dov  eggs

Press `c` to see every coin's history, and `q` twice to leave.

## Playing
Each season earns up to three stars, for how well the cupboards were stocked. Left alone, the market
freezes within a year. To start, try a third market day, move the stalls close together, and don't
let coins lie in the toll box.

| Key | What it does |
|-|-|
| arrows | Select a pitch, which is a place for a stall. |
| Enter | Pick up a stall, or put it down. Two stalls swap places. |
| 1 to 7 | Turn a market day on or off. |
| f, x | Book a festival for tomorrow, or call it off. |
| r | Repair the selected stall. |
| m | Mark a coin in the selected purse. |
| c, a, ? | Show the coins, the almanac or the help. |
| Space, `.`, +, - | Pause, take one step, go faster or go slower. |
| s | Save now, from the market page. |
| q, twice | Save and leave. |

A festival costs 4p, which goes at once to the four poorest villagers, who are its musicians. If you
call it off from the market page, each pays their 1p back, unless their purse is empty or all hoarded.
So you may get less than 4p, or nothing, and the news says how much.

A character that comes within 50 ms of an Esc is ignored, since that's how a terminal sends Alt.

## Keeping a village
Your village is kept in `.follow-one-coin` in the folder that HOME names, unless you choose a file.
It's saved when it's new, at each season's end, when you press `s` or Ctrl-Z, and when you leave, whether
by q, Ctrl-C, SIGTERM, SIGHUP, SIGINT, SIGQUIT or closing the terminal. It comes back paused on the
market page, with your marked coin, selected pitch and pace. To start afresh, leave the game and remove
or rename its file, or name a new one with `--village`.

- A crash loses only what came after the last save.
- A file that's damaged, or open in another game, is refused and left as it is.
- If something else has changed the village's file, the game won't save over it. Move that file away
  and press `s`, and the game is saved.
- If the terminal hangs, keys may wait until it takes output again. Those four signals don't wait, and
  each saves the village and ends the game within ten seconds.
- When you leave with q, a parting line says how to come back. A name with a tab, a carriage return or
  an Esc may not copy correctly from it, so come back with the option that you started with.
- An empty file, with `.lock` added to the name, stays beside each village. It never needs removing,
  even after a crash, and removing it during a game would let a second game in.

## What's proved
`stet prove` shows that these hold in every game. NOTES.md gives the rules in more detail.

- **Coins.** There are always 24 coins. Each has one holder, and a history that's an unbroken chain of
  its real payments. Coins move only in a sale, the toll, a festival, a refund or a repair. A coin's
  counts of its sales, and of those it clinched (where the buyer had no coin to spare), match its history.
- **Sales.** In a shopper's turn, one item goes one way and the price on the sign the other, or nothing
  changes hands. A sale takes no hoarded coin, and trading neither makes nor loses goods.
- **Prices.** A price changes only when a market closes, by at most 1p, and only from that seller's
  unsold stock and missed sales. A seller counts just the shoppers who were let down at their stall.
- **Buyers.** A buyer knows a stall's price and stock only by visiting it, and buys only where their
  notes show the best deal. A tie goes to the cheaper stall, and then to their usual seller.
- **The toll.** The fullest purse pays it. It's spent only at `f` or `r`, on the four poorest villagers
  or the poorer woodcutter. An order that's refused leaves the village as it was.
- **Calling off.** Only `x` calls a festival off, and then it isn't held. Only its musicians pay
  anything back, and each pays as much of their fee as they have outside their hoard.
- **Your other keys.** Marking a coin or looking around never changes the village. Giving an order
  changes no price, stock, cupboard or mood at that moment, and no two stalls ever share a pitch.
- **Leaving.** A q ends the game only from the page that asks. If the village is kept, a save must
  have reported success, unless the page was asking "Leave anyway?".
- **Saving.** The game that's sent to be saved is the one in play, and resuming it gives the very same
  village. The check for damage passes an intact save, and refuses one with any one byte changed. The
  check before a save allows replacing only what this game opened or saved, which it knows by a random
  number. The program changes the disk only by taking a lock and by saving.

### Where the proofs stop
They take a key or a tick as the terminal library reports it, and say nothing of what's drawn. They
take some amounts from the code: how many coins a mood hoards, what a buyer offers for a spare, what a
deal costs in coins and walking, which stalls count as seen lately, how much is a glut, and what a
repair costs.

They hold for all that happens after a saved village opens, but its past is taken on trust. Each time
it opens, the game checks that its coins and histories are whole and agree, and that its numbers are in
range. That and a checksum catch accidents, but not a careful forger.

Every index and range is proved in the ledger, the village, its stalls, households and shoppers. The
game still checks as it runs that no count overflows, and that the village has people and woodcutters.
The square, the almanac, the controls, the drawing and the reading of saves keep other such checks.

## What's only tested
`stet test --scripts` tries these on chosen and random games.

- **The screen and the keys.** Tests check what each page shows, that each key does its job, that Alt
  does nothing, and that the question on leaving can be seen and a second q does leave.
- **Amounts and order.** They check the amounts above, which want a shopper sees to first, the order in
  which a sale spends coins and musicians pay back, and that moving a stall during a market moves no
  shopper.
- **Whole markets.** They check that nobody has two turns at once, and that nothing changes hands or is
  counted as missed between shoppers' turns.
- **Village life.** They cover work, appetites, nerves, weather and the almanac. A tended market
  flourishes, a neglected one freezes, and at least 34 villages of 40 freeze without festivals and then
  thaw with them.
- **The file.** They check when saves are made, that both of the checks on a file are always made, that
  a save which reports success was really written, and that a game goes on from its file as if it had
  never stopped. A village that was saved before there was an `x` still opens.
- **Mishaps.** A full disk, a signal or a power cut leaves a whole save, and a second game is kept out.
  Both rest on the system's renames and locks. A signal saves and ends a game whose terminal has hung.
- **Coming back.** The option on the parting line opens the same village. A separate script,
  slow/century.sh, checks that a village of 100 years saves and opens in under a second each.
