// What's checked of a village that comes from a file, beyond the ranges and claims of its types.
import ./folk { Person }
import ./ledger { Ledger, Payment, coin_count }
import ./village { Village }

pub fn passes(town: Village) -> Bool {
  coin_moves = town.ledger.coins.sum(coin => coin.history.size)
  has_first_holders(town.ledger)
    and town.ledger.coins.all(coin => is_in_order(coin.history.value, town.day))
    and has_every_payment(town.ledger, coin_moves)
    and town.almanac.could_cover(town.day + Int(town.phase == :resting), coin_moves)
    and not (town.phase is :trading(turns) and turns > town.turns_today())
    and Person.all.all(person => town.household(person).person == person)
    and (not town.is_festival_yet_to_open() or is_a_full_band(town.musicians))
}

fn is_a_full_band(musicians: [Person]) -> Bool {
  musicians.size == village.musician_count and Set.of(musicians).size == musicians.size
}

// A history that has lost its beginning is still a chain, but from someone else.
fn has_first_holders(books: Ledger) -> Bool {
  every id in 0..coin_count { books.coins[id].first_holder == ledger.first_holder_of(id) }
}

fn is_in_order(history: [Payment], today: Size) -> Bool {
  var number = 0, day = 0
  for payment in history {
    if not (number < payment.number and day <= payment.day <= today) { return false }
    (number, day) = (payment.number, payment.day)
  }

  true
}

// Each payment is remembered alike by as many coins as it moved. The histories have to be in order.
fn has_every_payment(books: Ledger, coin_moves: Int) -> Bool {
  if not (0 <= books.payment_count <= coin_moves) { return false }
  var records = List.filled(books.payment_count, List<Payment>())
  for coin in books.coins {
    for payment in coin.history.value { records[payment.number - 1].push(payment) }
  }

  records.all(
    copies => copies.first() is some(first)
      and copies.size == first.amount
      and copies.all(other => other == first)
  )
}
