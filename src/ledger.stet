// Who holds each coin, and how it got there. `Ledger.pay` is the only way to move a coin.
must only panic explicitly

import bytes { Bytes }
import ./folk { Good, Person, person_count }

pub const coin_count = 24

pub type CoinId = Int where 0 <= it < coin_count
pub type Amount = Int where 1 <= it <= coin_count
pub type Holder = villager(Person) | toll_box

// A sale `is_clinched` if the buyer had no coin to spare, so that it needed each one that was paid.
pub type Reason = sale(good: Good, is_clinched: Bool) | toll | festival | repair | refund

// Payments are numbered from 1, in the order that they were made.
pub data Payment { number: Int, day: Int, from: Holder, to: Holder, amount: Amount, reason: Reason }

pub type Coin {
  pub readonly first_holder: Holder,
  pub readonly holder: Holder,
  // The screen copies the whole game for every frame, so what grows without end is shared.
  pub readonly history: Frozen<List<Payment>>,
}
  claim is_chain(@first_holder, @history.value, @holder)

pub Coin is Bytes

// Each payment was made by whoever received the one before it, to somebody else.
pub spec fn is_chain(first: Holder, history: [Payment], last: Holder) -> Bool {
  last == holder_after(first, history, history.size) and every i in 0..history.size {
    history[i].from == holder_after(first, history, i) and history[i].to != history[i].from
  }
}

spec fn holder_after(first: Holder, history: [Payment], payments: Int) -> Holder {
  if 0 < payments <= history.size { history[payments - 1].to } else { first }
}

fn Coin.new(holder: Holder) -> Coin {
  Coin { first_holder: holder, holder, history: Frozen.of(List<Payment>()) }
}

fn Coin.hand_over(edit self, payment: Payment) {
  require payment.from == @holder and payment.to != @holder

  @history.edit_value(history => history.push(payment))
  @holder = payment.to
}

// The number of the payment that brought the coin to its holder, or 0 if it has never moved.
fn Coin.arrival(self) -> Int { @history.last()?.number else 0 }

pub type Ledger { pub readonly coins: List<Coin>, pub readonly payment_count: Int }
  claim @coins.size == coin_count
  // No coin has arrived since the latest payment, so the next one's go to the back of a purse.
  claim every coin in @coins { coin.arrival() <= @payment_count }

pub Ledger is Bytes

// Each villager starts with two coins, and the rest are in the toll box.
pub fn first_holder_of(id: CoinId) -> Holder {
  if id < 2 * person_count { :villager(Person.all[id / 2]) } else { :toll_box }
}

pub fn Ledger.new() -> Ledger {
  coins = List.filled_by(coin_count, id => Coin.new(first_holder_of(id)))
  Ledger { coins, payment_count: 0 }
}

pub fn Ledger.balance(self, holder: Holder) -> Size { @coins.count(coin => coin.holder == holder) }

// The purses and the toll box hold all 24 coins between them, with none counted twice.
pub proof fn coins_add_up(ledger: Ledger) {
  claim Person.all.sum(person => ledger.balance(:villager(person))) + ledger.balance(:toll_box)
    == 24
}

// A holder's coins, in the order that they arrived.
pub fn Ledger.purse(self, holder: Holder) -> List<CoinId> { purse_of(@coins, holder) }

fn purse_of(coins: [Coin], holder: Holder) -> List<CoinId> {
  require coins.size == coin_count

  claim every id in result { coins[id].holder == holder }
  claim result.size == coins.count(coin => coin.holder == holder)
  claim every j in 0..result.size {
    every i in 0..j {
      result[i] != result[j] and coins[result[i]].arrival() <= coins[result[j]].arrival()
    }
  }

  var ids = List<CoinId>()
  for id in 0..coin_count {
    invariant every j in 0..ids.size {
      ids[j] < id and every i in 0..j { ids[i] != ids[j] }
    }

    if coins[id].holder == holder { ids.push(id) }
  }

  ids.sorted_by(id => coins[id].arrival())
}

// Coins are spent in the order that they arrived, after the first few, which are the payer's
// `hoard`.
pub fn Ledger.pay(
  edit self,
  day: Int,
  from: Holder,
  to: Holder,
  amount: Amount,
  reason: Reason,
  hoard: Size = 0,
) {
  // Every caller in the game proves this. The plain `require` still stops a test that doesn't.
  proved require from != to and hoard + amount <= @balance(from)
  require from != to and hoard + amount <= @balance(from)

  // Exactly that many coins go from the payer to the payee, and nobody else's purse changes.
  claim @balance(from) == (old self).balance(from) - amount
  claim @balance(to) == (old self).balance(to) + amount
  claim every other: Holder {
    other == from or other == to or @balance(other) == (old self).balance(other)
  }

  // The coins that go are the next in the purse after the hoard.
  spec spent = (old self).purse(from)[hoard..hoard + amount]
  claim every id in 0..coin_count {
    (@coins[id].holder != (old @coins)[id].holder) == spent.has(id)
  }

  // A coin that moves gets this payment at the end of its history, and the others are untouched.
  claim @payment_count == old @payment_count + 1
  claim every id in 0..coin_count {
    is_kept_or_paid((old @coins)[id], @coins[id], Payment {
      number: @payment_count,
      day,
      from,
      to,
      amount,
      reason,
    })
  }

  claim keeps_histories(old self, self)

  purse = @purse(from)
  @payment_count += 1
  payment = Payment { number: @payment_count, day, from, to, amount, reason }
  for id in purse[hoard..hoard + amount] { @coins[id].hand_over(payment) }
}

pub spec fn is_kept_or_paid(before: Coin, after: Coin, payment: Payment) -> Bool {
  after.first_holder == before.first_holder
    and if after.holder == before.holder {
      after.history.value == before.history.value
    } else {
      after.holder == payment.to and after.history.value == before.history.value + [payment]
    }
}

// Each coin began with the same holder, and its history has only been added to.
pub spec fn keeps_histories(before: Ledger, after: Ledger) -> Bool {
  every id in 0..coin_count {
    (was, now) = (before.coins[id], after.coins[id])
    now.first_holder == was.first_holder
      and was.history.size <= now.history.size
      and every i in 0..was.history.size { now.history[i] == was.history[i] }
  }
}
