import ./ledger { Payment }

fn Village.run_days(edit self, days: Size) {
  end = @day + days
  while @day < end { @advance() }
}

// Every payment so far, as the coins remember them, with one entry for each coin.
fn Village.coin_moves(self) -> List<Payment> {
  @ledger.coins.flat_map(coin => coin.history.value).sorted_by(payment => payment.number)
}

test "coins move only on market days" {
  var village = Village.new(1)
  village.run_days(14)
  expect Set.of(village.coin_moves().map(payment => payment.day)) == Set.of([1, 5, 8, 12])
}

test "with no markets, full shelves stand beside empty cupboards" {
  var village = Village.new(1)
  village.toggle_market_day(:tuesday)
  village.toggle_market_day(:saturday)
  village.run_days(7)
  person = each(Person.all)
  expect village.stall(person).stock == stall.max_stock
  expect village.household(person).lacks().size == 4
}

test "a shopper walks one pitch a turn, and takes notes only where they stand" (seed: u16) {
  var village = Village.new(seed)
  while village.day < 6 {
    before = copy village
    village.advance()
    for buyer in Person.all {
      (was, now) = (before.shopper(buyer), village.shopper(buyer))
      if village.phase is :trading(_) { expect distance(was.at, now.at) <= 1 }
      for seller in Person.all {
        expect now.note(seller) == was.note(seller) or village.square.pitch_of(seller) == now.at
      }
    }
  }
}

test "a seller counts a shopper who finds the shelf bare, but only once" {
  var village = Village.new(1)
  while village.stall(:cleo).stock > 0 { village.stalls[Int(Person.cleo)].sell_one() }
  village.shoppers[Int(Person.ada)].go_home(village.square.pitch_of(:cleo))
  village.visit(:ada, :cleo)
  village.visit(:ada, :cleo)
  expect village.stall(:cleo).tally.sold_out == 1 and village.coins(:ada) == 2
}

test "the baker with no coins waits to be paid, and then goes for eggs" {
  var village = Village.new(1)
  village.ledger.pay(0, :villager(:ada), :toll_box, 2, :toll)
  for day in 0..5 { village.households[Int(Person.ada)].consume(day) }
  village.shoppers[Int(Person.ada)].go_home(village.square.pitch_of(:cleo))
  village.visit(:ada, :cleo)
  expect village.errand(:ada) == :wait

  village.shoppers[Int(Person.ivy)].go_home(village.square.pitch_of(:ada))
  village.visit(:ivy, :ada)
  expect village.errand(:ada) == :buy(:cleo)
}
