# Follow One Coin

Tend a village market that has only 24 coins. Ten villagers make, buy and use five goods. They set
their own prices, and hoard when they're nervous, so full shelves can stand beside empty cupboards.
You arrange the stalls, choose the market days, and spend a small toll on festivals and repairs.
Mark any coin to follow its travels, and to see how much trade it made possible.

    stet release          # builds out/main
    out/main              # a new village
    out/main --seed 1     # the same village every time

It needs a UTF-8 terminal of at least 80 by 24. It opens on a page that explains the screen.

| Key | Does |
|-|-|
| arrows | Select a pitch |
| Enter | Pick up a stall, or put it down. Two stalls swap places |
| 1 to 7 | Turn a market day on or off |
| f, r | Book a festival, repair the selected stall |
| m | Mark a coin in the selected purse |
| c, a, ? | Every coin and its history, the almanac, help |
| Space, `.`, +, - | Pause, take one step, faster, slower |
| q, twice | Quit. A game isn't saved |

Each season earns up to three stars, for how well the cupboards were stocked. Left alone, the market
freezes within a year. To start, try a third market day, move the stalls close together, and don't
let coins lie in the toll box.

## What's proved
- There are always 24 coins, and each has one holder.
- A coin's history is an unbroken chain from its first holder to its present one. A payment moves
  exactly its amount from payer to payee, and is added to the histories of just those coins.
- A sale moves one item one way, and the price on the sign the other. The buyer is at the stall, and
  keeps at least as many coins as their mood makes them hoard.
- As time passes, a price changes only when a market closes, by at most one coin, and by a rule that
  reads only that seller's price, unsold stock and tally of missed sales.
- A shopper's turn puts them in a seller's tally of missed sales just when it ends at that stall, and
  they'd have paid but the shelf is bare, or they'd offer something for what's there but don't buy.
  It adds nobody else to a tally, and takes nobody out.
- A shopper takes notes only on the stall where they stand, and sets out to buy only from a stall
  that they have a note of.
- The passing of time never spends the toll. A festival or a repair takes exactly its cost from the
  box, and changes nothing if it's refused.
- No two stalls share a pitch, and none stands on the well.
- Marking a coin, selecting a pitch or turning a page leaves the village as it was.
- The counts of a coin's sales, and of those it clinched, agree with its history.

## What's only tested
- Each payment in a history matches a real sale, toll, festival or repair, with the right people and
  goods, and the hoarded coins are the ones that stay put. Random games are audited at every step.
- Over a whole market, "missed" counts each shopper once, starting afresh, and the closing prices
  follow from those who were let down. Random games are audited for this too.
- How shoppers weigh a price against a walk, how fast they walk, and which sales count as clinched.
- Work, appetites, nerves and weather. Whole years played by simple policies check that a tended
  market flourishes, that a neglected one freezes, and that it can be thawed.
- The screens and keys.

That a payer has the coins, and isn't paying themselves, is checked at run time for every payment.
