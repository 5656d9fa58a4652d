const ada: Holder = :villager(:ada)
const cleo: Holder = :villager(:cleo)
const edie: Holder = :villager(:edie)

test "each villager starts with two coins, and the toll box with four" {
  ledger = Ledger.new()
  expect Person.all.all(person => ledger.balance(:villager(person)) == 2)
  expect ledger.balance(:toll_box) == 4
}

test "the coin that came first is spent first, unless it's hoarded, and remembers its way" {
  var ledger = Ledger.new()
  ledger.pay(0, ada, cleo, 1, :sale(:eggs, false))
  ledger.pay(1, cleo, edie, 1, :sale(:baskets, true), hoard: 2)
  expect ledger.purse(ada) == [1] and ledger.purse(cleo) == [4, 5]
  expect ledger.purse(edie) == [8, 9, 0]
  expect ledger.coins[0].history.map(payment => (payment.from, payment.to))
    == [(ada, cleo), (cleo, edie)]
}

type Party = Int where 0 <= it <= 2
type Few = Int where 1 <= it <= 4
type Hoard = Int where 0 <= it <= 2

test "purses agree with plain queues of coins" (payments: List<(Party, Party, Few, Hoard)>) {
  holders = [ada, cleo, Holder.toll_box]
  var ledger = Ledger.new()
  var queues: List<List<CoinId>> = [[0, 1], [4, 5], [20, 21, 22, 23]]
  for (from, to, amount, hoard) in payments {
    if from == to or hoard + amount > queues[from].size { continue }
    ledger.pay(0, holders[from], holders[to], amount, :toll, hoard)
    paid = queues[from][hoard..hoard + amount].sorted()
    queues[from].remove_range(hoard, hoard + amount)
    queues[to].extend(paid)
    expect holders.map(holder => ledger.purse(holder)) == queues
  }
}
