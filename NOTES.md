# Notes

## What must always hold
1. Every coin has exactly one holder, and no coin is ever made or lost.
2. A coin's history is an unbroken chain of actual payments, from its first holder to its present one.
3. In a sale, the buyer gets one item and the seller gets the price on the sign, or nothing moves.
   Nobody spends coins that they don't have, or that they're hoarding.
4. A seller's price changes only because of their own unsold stock and missed sales.
5. A buyer compares only stalls that they have visited, by what they saw there.
6. Toll money leaves the box only for a festival or a repair that I ordered, and goes to villagers.
7. Marking a coin, or looking at anything, never changes what happens in the village.
8. A seller who closes with a bare shelf, having turned away anyone who'd have paid, asks 1p more, up
   to 9p.
9. A seller who closes with four or more items left, or with goods that anyone found too dear, asks 1p
   less, down to 1p.
10. "Missed" is the number of different shoppers whose sale that stall missed at the latest market.
11. No single press of q ends a game that hasn't just asked, on any page and at any size.
12. Of two equal deals that they know of, a shopper takes the cheaper, and at the same price their
    usual seller's.
13. Saving, leaving and coming back never change what happens: given the same orders at the same
    steps, the village goes on exactly as if I'd never stopped.
14. A saved village is only ever replaced by a whole, later save of that same village.
15. Until it opens, even on its own morning, a festival can be called off. Then it's never held, its day
    is an ordinary one, and nobody is cheered or upset.
16. Only that festival's musicians pay anything back, and none pays more than their fee.
17. A signal that asks the game to stop saves my village, whether or not the terminal is taking output.
18. A character typed with Alt never changes the village.
19. An option that the parting line gives opens the village that I just left.

## Other rules that a player would notice

### The village
- The trades form a ring: bakers need eggs, egg sellers baskets, weavers wood, woodcutters ale, and
  brewers bread. Lacking that supply halves their work, and so does a market day.
- Everyone uses the four goods that they don't make, and one good goes faster in each season.
  The days on which a household uses things up follow its place in the alphabet.
- Nerves worsen with a market that sold nothing off a stocked shelf, a nervous neighbor, a storm or
  a rumor. Good takings, festivals and each new week ease them. The first week has no storm or rumor.
- The uneasy hoard one coin, the nervous two and the frightened four. A hoard is the coins that have
  been held longest, and the rest are spent in the order that they arrived.
- A cupboard holds three of each good. A shelf keeps seven items, a leaky one four and a wrecked one
  just one.

### Markets
- A market has six turns. In each, a shopper may walk one pitch and buy one item where they stand.
  A stall's "Sold" and "missed" start from 0 as a market opens, and stand until the next one does.
- Shoppers know who sells what, and where. They count a walk of three pitches as one coin.
- Ada, Cleo, Edie, Gus and Ivy are one another's usual sellers. So are Bram, Dov, Finn, Hal and Jo.
- A shopper who goes to look at a stall tries their usual seller, if both sellers of the good are
  equally near and worth a look. A tie between goods goes in the order bread, eggs, baskets, wood, ale.
- A buyer offers all the coins outside their hoard for a good that has run out, and less for spares.
- A sale can be missed in any turn that a shopper who'd offer something for the good ends at its
  stall, whatever they do there earlier or later. At a bare shelf, it's missed if their offer meets the
  price on the sign, even if they know of a better deal. At a stocked one, it's missed as too dear if
  they don't buy, whether the price is above their offer or they know of a better deal. If a shopper is
  missed for both reasons, both count toward the price.
- The toll is one coin after each market, and may come out of a hoard. It isn't taken while the box
  holds eight coins or more.

### Orders
- A festival is a market of ten turns, whatever the market days are. It starts with everyone calm, or
  at worst uneasy.
- From a festival's opening through that day's nightfall, `x` is refused as too late. It's also refused
  with none booked. Once one is called off, another can be booked at once, and hires afresh.
- Musicians pay back at once, in the order that the news named them, with the coin that they'd spend
  next. One who can't pay owes nothing. A refund isn't a sale, and may take the box past eight coins.
- A repair costs 1p, or 2p for a wreck.
- Moving a stall is free, even during a market, but none can stand on the well. A change of market days
  leaves an open market alone.

### The screen and the keys
- A new village runs as soon as its help is closed. Time stands still while a stall is being carried,
  on any page but the market, and while the window is too small.
- Play is endless, and each season ends with a report. Cupboards that are 85% stocked earn three stars,
  70% two and 50% one. Below 60%, a village whose coins are moving briskly is "famished", and earns none.
- The almanac gives a season's verdict, and how often a coin was spent per week, once a week of it
  has passed. On its chart, a bar is full at ×5, and only the caption shows more.
- At 80 by 24, the page of coins shows a coin's sales, and those it clinched, in full up to 999,999.
- A refusal, "Saved." or a failed save shows on the market page for four seconds, or until the next key.
  Once it has left the screen, as at a season's end or in a window that's too small, it stays gone.
- Only the one character straight after an Esc counts as typed with Alt. An arrow, Enter, Tab or a
  control key is a key of its own, however soon it follows, and that Esc does its job too.

### Leaving and saving
- Esc or Enter goes back to the market from the question on leaving, and resizing neither answers it
  nor hides it. Ctrl-C doesn't ask. In a window that's too small, only the keys for leaving work.
- Only `s` says "Saved." A stall that's being carried is saved where it stood. If the village's file is
  removed during a game, the next save puts it back.
- A save that fails says why on the almanac until a save works, and on the market page when that's next
  seen. If the second q can't save, it asks "Leave anyway?", where q leaves with status 1 and doesn't
  try again. Ctrl-C and signals keep their statuses, and report a failure on standard error.
- After a signal, a terminal has two seconds to take output again. If it doesn't, the game ends without
  clearing its screen.
- The parting line gives `--village` as bash would read it in the same folder, with `./` before a name
  that begins with `-`. It prints a UTF-8 name's own bytes, and for any other says to use the same option.
- Besides a damaged file, the game refuses one that's unreadable, empty or not a village, one that's open
  elsewhere through a symbolic link, and one whose lock can't be made. It also refuses a village with two
  stalls on a pitch, a day missing from its almanac, or a coming festival without four different
  musicians. A refusal is one line on standard error, with status 1.
