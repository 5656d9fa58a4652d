// What most needs the player's attention.
import ./calendar { Weekday, week_days }
import ./folk { Person }
import ./ledger { coin_count }
import ./village { Village }

pub fn for_village(town: Village) -> Text {
  markets = Weekday.all.count(weekday => town.is_market_day(weekday))
  hoarded = Person.all.sum(person => town.hoarded_coins(person))
  on_shelves = Person.all.sum(person => town.stall(person).stock)
  can_celebrate = town.toll() >= village.festival_cost and not town.is_festival_today_or_later()
  is_short = town.almanac.last(week_days).climate().stars < 3

  if markets == 0 {
    return "There's no market day. Press a digit from 1 to 7 to set one."
  }

  if hoarded >= coin_count / 4 and can_celebrate {
    return "{hoarded} of the {coin_count} coins are hoarded. A festival (f) would coax them out."
  }

  if repairable(town) is some(owner) {
    condition = town.stall(owner).condition()
    return "{owner.title}'s stall is {condition.name}. Select it, and r repairs it for {condition.repair_cost}p."
  }

  if town.toll() >= village.toll_box_room - 2 and can_celebrate {
    return "{town.toll()} coins lie idle in the toll box. A festival (f) puts {village.festival_cost} back to work."
  }

  if is_short and markets > 3 and on_shelves < 20 {
    return "The shelves are bare. Fewer market days would leave more time for work."
  }

  if is_short and markets < 3 {
    return "Cupboards run bare between markets. Try another market day (1-7)."
  }

  if hoarded >= coin_count / 4 {
    return "{hoarded} of the {coin_count} coins are hoarded. Good takings calm people."
  }

  if is_short {
    return "Shoppers have only a few turns. Stalls that stand close together sell more."
  }

  "Coins are passing from hand to hand."
}

// The worst stall that the toll can pay for.
fn repairable(town: Village) -> Person? {
  Person.all
    .filter(owner => 0 < town.stall(owner).condition().repair_cost <= town.toll())
    .max_by(owner => town.stall(owner).condition().repair_cost)
}
