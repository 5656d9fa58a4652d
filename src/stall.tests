fn shoppers(count: Size) -> [Bool; person_count] {
  var marks = [false; person_count]
  for i in 0..count { marks[i] = true }
  marks
}

test "a seller who sold out and turned people away asks for more" {
  expect next_price(2, 0, Tally { sold: 3, sold_out: shoppers(1) }) == 3
  expect next_price(2, 0, Tally { sold: 3 }) == 2
  expect next_price(max_price, 0, Tally { sold_out: shoppers(5) }) == max_price
}

test "a glut, or a buyer who couldn't pay, brings the price down, but not to nothing" {
  expect next_price(3, 4, Tally { sold: 2 }) == 2
  expect next_price(3, 1, Tally { too_dear: shoppers(1) }) == 2
  expect next_price(3, 3, Tally {}) == 3
  expect next_price(1, 7, Tally { too_dear: shoppers(4) }) == 1
}

test "last market's misses don't count again" {
  var stall = Stall { stock: 0 }
  stall.miss_sale(:ada, :sold_out)
  stall.close()
  stall.open()
  stall.close()
  expect stall.price == 2
}

fn made_in_three_days(is_market_day: Bool, has_supplies: Bool) -> Stock {
  var stall = Stall { stock: 0 }
  for _ in 0..3 { stall.work(is_market_day, has_supplies) }
  stall.stock
}

test "market days and a lack of supplies each slow the work, but never stop it" {
  expect made_in_three_days(false, true) == 4
  expect made_in_three_days(true, true) == 2 and made_in_three_days(false, false) == 2
  expect made_in_three_days(true, false) == 1
}

test "a worn stall keeps less until it's repaired" {
  var stall = Stall { stock: max_stock }
  stall.weather(4)
  expect stall.condition() == :leaky and stall.stock == 4
  stall.weather(100)
  stall.work(false, true)
  expect stall.condition() == :wrecked and stall.stock == 1
  stall.repair()
  stall.work(false, true)
  expect stall.condition() == :sound and stall.stock == 3
}
