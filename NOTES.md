# Notes

## Open questions
- The brief gives no ending. The village runs for as long as you like, and each season ends with a
  report. Nothing is saved between runs.
- The brief doesn't say who pays the toll. Here it's one coin from the fullest purse after each
  market. A toll on sales would leave you with no money just when trade freezes.
- The brief doesn't say how to measure the trade that a coin "made possible". Here it's the sales
  that the coin helped to pay for, and among those, the ones where the buyer had no coin to spare.

## What must always hold
1. Every coin has exactly one holder, and no coin is ever made or lost.
2. A coin's history is an unbroken chain of actual payments, from its first holder to its present one.
3. In a sale, the buyer gets one item and the seller gets the price on the sign, or nothing moves.
   Nobody spends coins that they don't have, or that they're hoarding.
4. A seller's price changes only because of their own unsold stock and missed sales.
5. A buyer compares only stalls that they have visited, by what they saw there.
6. Toll money leaves the box only for a festival or a repair that I ordered, and goes to villagers.
7. Marking a coin, or looking at anything, never changes what happens in the village.
