// A villager out shopping. All that they know of the stalls is in their notes, and they can only
// take a note of the stall that they're standing at.
must only panic explicitly

import bytes { Bytes }
import ./folk { Good, Person, person_count }
import ./square { Pitch, Square, distance }
import ./stall { Price, Stall }

// A shopper will walk this many pitches to save one coin.
const pitches_per_coin = 3

// After this many days, a stall is worth another look.
const days_until_stale = 4

pub data Note { day: Size, price: Price, is_sold_out: Bool }

pub type Shopper {
  pub readonly person: Person,
  pub readonly at: Pitch,
  pub readonly notes: [Note?; person_count] = [none; person_count],
}
  claim every method except [look] { @notes == old @notes }

pub Shopper is Bytes

pub fn Shopper.new(person: Person, at: Pitch) -> Shopper {
  claim every seller: Person { result.note(seller) is none }

  Shopper { person, at }
}

pub fn Shopper.note(self, seller: Person) -> Note? { @notes[Int(seller)] }

pub fn Shopper.go_home(edit self, home: Pitch) { @at = home }

pub fn Shopper.walk_toward(edit self, goal: Pitch) { @at = @at.step_toward(goal) }

pub fn Shopper.look(edit self, square: Square, stalls: [Stall; person_count], day: Size) {
  claim every seller: Person {
    shown = stalls[Int(seller)]
    @note(seller)
      == if square.pitch_of(seller) == @at {
        some(Note { day, price: shown.price, is_sold_out: shown.stock == 0 })
      } else {
        (old self).note(seller)
      }
  }

  seller = square.seller_at(@at) else return
  stall = stalls[Int(seller)]
  @notes[Int(seller)] = Note { day, price: stall.price, is_sold_out: stall.stock == 0 }
}

// What buying there would cost in coins and walking, as far as the shopper knows. It's none if
// they've never been there, remember a price above their offer, or found it sold out today.
fn Shopper.cost(self, seller: Person, offer: Size, square: Square, day: Size) -> Size? {
  claim (result is not none)
    == (@note(seller) is some(note)
      and note.price <= offer
      and not (note.is_sold_out and note.day == day))

  note = try @note(seller)
  if note.price > offer or (note.is_sold_out and note.day == day) { return none }
  note.price * pitches_per_coin + distance(@at, square.pitch_of(seller))
}

pub fn Shopper.best_stall(self, good: Good, offer: Size, square: Square, day: Size) -> Person? {
  // Only a stall that they've visited can be chosen.
  claim if result is some(chosen) {
    chosen.good == good and @note(chosen) is some(note) and note.price <= offer
  }

  // It isn't one that they've found sold out today.
  claim if result is some(chosen) and @note(chosen) is some(note) {
    not (note.is_sold_out and note.day == day)
  }

  // No other stall that they know of would be a better deal.
  claim every other: Person {
    if other.good == good and @cost(other, offer, square, day) is some(other_cost) {
      result is some(chosen)
        and @cost(chosen, offer, square, day) is some(cost)
        and cost <= other_cost
    }
  }

  // Of two equal deals, it's the cheaper, and at the same price their usual seller's.
  claim every other: Person {
    if result is some(chosen)
        and other != chosen
        and other.good == good
        and @cost(other, offer, square, day) == @cost(chosen, offer, square, day) {
      @note(chosen) is some(taken)
        and @note(other) is some(passed)
        and taken.price <= passed.price
        and (taken.price < passed.price or @person.usually_buys_from(chosen))
    }
  }

  var best: (Person, (Size, Price, Bool))? = none
  for seller in Person.all {
    if seller.good != good { continue }
    note = @note(seller) else continue
    cost = @cost(seller, offer, square, day) else continue
    rank = (cost, note.price, not @person.usually_buys_from(seller))
    if best is some((_, lowest)) and lowest <= rank { continue }
    best = (seller, rank)
  }

  best?.0
}

// The nearest stall that sells one of these goods, and that they haven't seen lately. Everyone
// knows their neighbors' trades, but not their prices or their stock.
pub fn Shopper.stall_to_try(self, goods: [Good], square: Square, day: Size) -> Person? {
  claim if result is some(chosen) { goods.has(chosen.good) and not @has_seen_lately(chosen, day) }

  // It comes before every other stall that's worth a look.
  claim every other: Person {
    if result != other and goods.has(other.good) and not @has_seen_lately(other, day) {
      result is some(chosen) and @looks_sooner(chosen, other, square)
    }
  }

  Person.all
    .filter(seller => goods.has(seller.good) and not @has_seen_lately(seller, day))
    .min_by(
      seller => (
        distance(@at, square.pitch_of(seller)),
        Int(seller.good),
        not @person.usually_buys_from(seller),
      )
    )
}

spec fn Shopper.looks_sooner(self, chosen: Person, other: Person, square: Square) -> Bool {
  (near, far) = (distance(@at, square.pitch_of(chosen)), distance(@at, square.pitch_of(other)))
  if near != far { return near < far }
  if chosen.good != other.good { return Int(chosen.good) < Int(other.good) }
  @person.usually_buys_from(chosen)
}

pub fn Shopper.has_seen_lately(self, seller: Person, day: Size) -> Bool {
  @note(seller) is some(note) and day - note.day < days_until_stale
}
