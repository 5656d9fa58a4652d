// Puts a stall, a village or a game in the state that a test starts from.
import ../app { App }
import ../calendar { Weekday }
import ../square { Pitch }
import ../stall { Price, Stall }
import ../village { Village }

// It has one item on its shelf, and an empty tally.
pub fn stall_asking(price: Price) -> Stall {
  var stall = Stall.new()
  while stall.stock > 0 { stall.sell_one() }
  stall.miss_sale(:ada, :sold_out)
  while stall.price < price { stall.close() }
  stall.work(false, true)
  stall.open()
  stall
}

pub fn village_with_markets(seed: Int, markets: [Weekday]) -> Village {
  var town = Village.new(seed)
  for weekday in Weekday.all {
    if town.is_market_day(weekday) != markets.has(weekday) { town.toggle_market_day(weekday) }
  }

  town
}

pub fn select(edit game: App, pitch: Pitch) {
  game.move_cursor(pitch.column - game.cursor.column, pitch.row - game.cursor.row)
}

pub fn take_steps(edit game: App, count: Size) {
  for _ in 0..count { _ = game.step() }
}

pub fn step_until(edit game: App, is_done: fn(Village) -> Bool) {
  while not is_done(game.village) { _ = game.step() }
}
