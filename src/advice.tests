import ./testing/players { Player }

test "the advice follows the village's troubles" {
  var town = Village.new(1)
  while town.day < 14 { town.advance() }
  expect for_village(town) == "Cleo's stall is leaky. Select it, and r repairs it for 1p."
  town.repair(:cleo)
  expect for_village(town)
    == "7 coins lie idle in the toll box. A festival (f) puts 4 back to work."
  town.book_festival()
  town.toggle_market_day(:tuesday)
  town.toggle_market_day(:saturday)
  expect for_village(town).starts_with("There's no market day.")
}

test "a festival is only ever suggested when it can be booked" (seed: u16, days: u8) {
  var town = Village.new(seed)
  for _ in 0..Int(days) { town.advance() }
  while for_village(town).contains("(f)") { expect town.book_festival() succeeds }
}

test "bare cupboards call for a third market day, and then for stalls that stand closer" {
  var player = Player.new()
  screen = player.press(" .")
  expect screen.contains("Ada, baker") and screen.contains("Slowed by a lack of eggs")
  expect screen.contains("Cupboards run bare between markets. Try another market day (1-7).")
  expect player.press("4")
    .contains("Shoppers have only a few turns. Stalls that stand close together sell more.")
}
