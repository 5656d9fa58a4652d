// What a coin's history adds up to, and how to tell it.
import ./folk { Good, good_count }
import ./ledger { Coin, CoinId, Holder, Payment, coin_count }

const nicknames: [Str; coin_count] = [
  "Bent", "Lucky", "Clipped", "Holed", "Green", "Shiny", "Bitten", "Thin",
  "Old King", "Foreign", "Sooty", "Chipped", "Smooth", "Heavy", "Wedding", "Sailor's",
  "Crooked", "Tiny", "Scratched", "Widow's", "Red", "Notched", "Muddy", "Wishing",
]

pub fn name(id: CoinId) -> Text { "{nicknames[id]} Penny" }

// The sales that a coin helped to pay for. In a `clinched` one, the buyer had no coin to spare.
pub data Trade {
  sales: Size = 0,
  clinched: Size = 0,
  by_good: [Size; good_count] = [0; good_count],
}

pub fn trade_of(coin: Coin) -> Trade {
  claim result.sales == coin.history.count(payment => payment.reason is :sale(_, _))
  claim result.clinched == coin.history.count(payment => payment.reason is :sale(_, true))

  var trade = Trade {}
  for payment in coin.history.value {
    :sale(good, is_clinched) = payment.reason else continue
    trade.sales += 1
    if is_clinched { trade.clinched += 1 }
    trade.by_good[Int(good)] += 1
  }

  trade
}

pub fn Trade.count(self, good: Good) -> Size { @by_good[Int(good)] }

pub fn days_idle(coin: Coin, today: Size) -> Int { today - (coin.history.last()?.day else 0) }

pub fn holder_name(holder: Holder) -> Str {
  match holder {
    :villager(person) => person.title
    :toll_box => "Box"
  }
}

pub fn purpose(payment: Payment) -> Str {
  match payment.reason {
    :sale(good, _) => good.name
    :toll => "toll"
    :festival => "music"
    :repair => "repairs"
    :refund => "refund"
  }
}

test "only sales count as trade" {
  (ada, cleo) = (Holder.villager(:ada), Holder.villager(:cleo))
  var books = ledger.Ledger.new()
  books.pay(1, ada, cleo, 2, :sale(:eggs, true))
  books.pay(2, cleo, ada, 1, :sale(:bread, false), hoard: 2)
  books.pay(3, ada, :toll_box, 1, :toll)
  coin = books.coins[books.purse(:toll_box)[4]]
  expect trade_of(coin) == Trade { sales: 2, clinched: 1, by_good: [1, 1, 0, 0, 0] }
  expect coin.history.map(payment => purpose(payment)) == ["eggs", "bread", "toll"]
  expect days_idle(coin, 10) == 7
}

expect Set.of(nicknames).size == coin_count
