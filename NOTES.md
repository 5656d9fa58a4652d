# Notes

## What must always hold
1. Every coin has exactly one holder, and no coin is ever made or lost.
2. A coin's history is an unbroken chain of actual payments, from its first holder to its present one.
3. In a sale, the buyer gets one item and the seller gets the price on the sign, or nothing moves.
   Nobody spends coins that they don't have, or that they're hoarding.
4. A seller's price changes only because of their own unsold stock and missed sales.
5. A buyer compares only stalls that they have visited, by what they saw there.
6. Toll money leaves the box only for a festival or a repair that I ordered, and goes to villagers.
7. Marking a coin, or looking at anything, never changes what happens in the village.
8. A seller who closes with a bare shelf, having turned away anyone who'd have paid, asks 1p more, up
   to 9p.
9. A seller who closes with goods left that anyone found too dear asks 1p less, down to 1p.
10. "Missed" is the number of different shoppers whose sale that stall missed at the latest market.
11. No single press of q ends a game that hasn't just asked, on any page and at any size.
12. Of two equal deals that they know of, a shopper takes the cheaper, and at the same price their
    usual seller's.
13. Saving, leaving and coming back never change what happens: given the same orders at the same
    steps, the village goes on exactly as if I'd never stopped.
14. A saved village is only ever replaced by a whole, later save of that same village.
15. Until it opens, a festival can be called off, and then it's never held.
16. Only that festival's musicians pay anything back, and none pays more than their fee.
17. A signal that asks the game to stop saves my village, whether or not the terminal is taking output.
18. A character typed with Alt never changes the village.
19. An option that the parting line gives opens the village that I just left.

## Other rules that a player would notice
- A new village runs as soon as its help is closed.
- Play is endless, and each season ends with a report.
- The trades form a ring: bakers need eggs, egg sellers baskets, weavers wood, woodcutters ale, and
  brewers bread. Lacking that supply halves their work, and so does a market day.
- Everyone uses the four goods that they don't make, and one good goes faster in each season.
  The days on which a household uses things up follow its place in the alphabet.
- A market has six turns. In each, a shopper walks one pitch and may buy one item where they stand.
- Shoppers know who sells what, and where. They learn prices and stock only by visiting, and count
  a walk of three pitches as one coin.
- Ada, Cleo, Edie, Gus and Ivy are one another's usual sellers. So are Bram, Dov, Finn, Hal and Jo.
- A shopper who goes to look at a stall tries their usual seller, if both sellers of the good are
  equally near and worth a look. A tie between goods goes in the order bread, eggs, baskets, wood, ale.
- A buyer offers all the coins outside their hoard for a good that has run out, and less for spares.
  A cupboard holds three of each good.
- A sale can be missed in any turn that a shopper who'd offer something for the good ends at its
  stall, whatever they did there earlier. At a bare shelf, it's missed if their offer meets the price
  on the sign, even if they know of a better deal. At a stocked one, it's missed as too dear if they
  don't buy, whether the price is above their offer or they know of a better deal.
- Buying later doesn't undo a miss. If a shopper is missed for both reasons, both count toward the price.
- A price also falls by 1p, down to 1p, if four or more items are left.
- Nerves worsen with a market that sold nothing off a stocked shelf, a nervous neighbor, a storm or
  a rumor. Good takings, festivals and each new week ease them. The first week has no storm or rumor.
- The uneasy hoard one coin, the nervous two and the frightened four. A hoard is the coins that have
  been held longest, and the rest are spent in the order that they arrived.
- The toll is one coin from the fullest purse after each market, and may come out of a hoard. It isn't
  taken while the box holds eight coins or more.
- The trade that a coin made possible is the sales that it paid in, and among those, the ones that it
  clinched, where the buyer had no coin to spare. At 80 by 24, the page of coins shows both counts in
  full up to 999,999.
- A festival pays the four poorest villagers 1p each at once. The next day is a market of ten turns,
  whatever the market days are. It starts with everyone calm, or at worst uneasy.
- `x` on the market page calls a festival off, even on its own morning. Its musicians pay 1p each back
  at once, in the order that the news named them, with the coin that they'd spend next, if they have
  one. That's a "refund", which isn't a sale, and may take the box past eight coins.
- A refund never comes out of a hoard. A musician whose purse is empty or all hoarded pays nothing and
  owes nothing, and the news gives what the box really got, even 0p.
- The day of a festival that's called off is an ordinary one, and nobody is cheered or upset. Another
  can be booked at once, and hires afresh.
- From a festival's opening through that day's nightfall, `x` is refused as too late. It's also refused
  with none booked, and a refusal changes nothing.
- A shelf keeps seven items, a leaky one four and a wrecked one just one. A repair costs 1p, or 2p
  for a wreck, and the poorer woodcutter is paid for it.
- Moving a stall is free, even during a market. A change of market days leaves an open market alone.
- Cupboards that are 85% stocked earn three stars, 70% two and 50% one. Below 60%, a village whose
  coins are moving briskly is "famished", and earns none.
- The almanac gives a season's verdict, and how often a coin was spent per week, once a week of it
  has passed. On its chart, a bar is full at ×5, and only the caption shows more.
- An order that's refused says why for four seconds, or until the next key. Once a refusal or "Saved."
  has left the screen, as at a season's end or in a window that's too small, it stays gone.
- Time stands still while a stall is being carried, on any page but the market, and while the window
  is too small.
- Only the character straight after an Esc counts as typed with Alt. An arrow, Enter, Tab or a control
  key is a key of its own, however soon it follows, and that Esc does its job too.
- q asks whether to leave, and resizing neither answers the question nor hides it. A second q leaves,
  and Esc or Enter goes back to the market. Ctrl-C doesn't ask. In a window that's too small, the
  game's other keys do nothing.
- A kept village is saved as it starts, at each season's end, on leaving, at Ctrl-Z, and at `s` on the
  market page. Only `s` says "Saved." A stall that's being carried is saved where it stood.
- After a signal, a terminal has two seconds to take output again. If it doesn't, the game ends without
  clearing its screen.
- A save that fails says why on the market page, as a refused order does, and on the almanac until a
  save works. One that fails at a season's end is said on the market page when that's next seen.
  If the second q can't save, it asks "Leave anyway?", where q leaves with status 1 and
  doesn't try again. Ctrl-C and signals keep their statuses, and report a failure on standard error.
- If the village's file is removed during a game, the next save puts it back. If something else has
  taken its place, that's left alone and the save fails.
- The parting line gives `--village` as bash would read it in the same folder, with `./` before a name
  that begins with `-`. It prints a UTF-8 name's own bytes, and for any other says to use the same option.
- A village comes back on the market page, paused, with its marked coin, selected pitch and pace.
- A file is refused if it's unreadable, empty, cut short, changed or not a village, if its coins or
  their histories are wrong, or if another game has it open, even through a symbolic link. So is a
  village in a folder where its lock can't be made. A refusal is one line on standard error, with
  status 1, and leaves the file untouched.
