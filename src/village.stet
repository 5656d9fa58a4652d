// The whole village, and how its days pass. It uses no ports, so a seed and the player's orders
// decide everything that happens.
must only panic explicitly

import bytes { Bytes }
import random { Rng }
import ./almanac { Almanac }
import ./calendar { Weekday, week_days }
import ./folk { Good, Person, person_count }
import ./household { Household }
import ./ledger { Amount, Coin, CoinId, Holder, Ledger, Payment, Reason, coin_count }
import ./news { Event, News }
import ./shopper { Note, Shopper }
import ./square { Pitch, Square, distance, well }
import ./stall { Stall }

part market, fortune, steward, upgrade

// In one turn of a market, each shopper can walk one pitch and buy one item.
const market_turns = 6

const news_kept = 30

// `trading` counts the turns that have been taken.
pub type Phase = working | trading(Size) | resting

pub type Village {
  pub readonly day: Size = 0,
  pub readonly phase: Phase = :working,
  pub readonly ledger: Ledger,
  pub readonly square: Square,
  pub readonly almanac: Almanac = Almanac.new(),
  // The latest news, with the newest last.
  pub readonly news: List<News> = [],
  // Who was hired at the latest booking, in the order that the news named them.
  pub readonly musicians: List<Person> = [],
  market_days: [Bool; week_days] = [false, true, false, false, false, true, false],
  festival_day: Int? = none,
  stalls: [Stall; person_count],
  households: [Household; person_count],
  shoppers: [Shopper; person_count],
  rng: Rng,
}
  // Everyone shops as themselves, and so has their own usual sellers.
  claim every i in 0..person_count { Int(@shoppers[i].person) == i }
  // Only a festival or a repair spends the toll.
  claim every pub method except [book_festival, repair] { @toll() >= (old self).toll() }
  // A festival that's called off stays so, and one that isn't keeps its day.
  claim every pub method except [book_festival, call_off_festival] {
    @festival_day == old @festival_day
  }
  // Only another booking replaces the musicians.
  claim every pub method except [book_festival] {
    (old @musicians).is_empty() or @musicians == old @musicians
  }
  // No coin ever forgets a payment, or where it began.
  claim every pub method { ledger.keeps_histories(old @ledger, @ledger) }
  // The player's orders change no price, stock or tally, and nobody's household or notes.
  claim every pub method except [advance] {
    every person: Person {
      @stall(person).price == (old self).stall(person).price
        and @stall(person).stock == (old self).stall(person).stock
        and @stall(person).tally == (old self).stall(person).tally
        and @household(person) == (old self).household(person)
        and @shopper(person).notes == (old self).shopper(person).notes
    }
  }

pub Village is Bytes

pub fn Village.new(seed: Int) -> Village {
  // Nobody has seen a stall yet.
  claim every buyer: Person {
    every seller: Person { result.shopper(buyer).note(seller) is none }
  }

  var rng = random.new(seed)
  square = Square.scattered(edit rng)
  var households = [Household.new(:ada); person_count]
  var shoppers = [Shopper.new(:ada, well); person_count]
  for i, person in Person.all {
    households[i] = Household.new(person)
    shoppers[i] = Shopper.new(person, square.pitch_of(person))
  }

  Village {
    ledger: Ledger.new(),
    square,
    stalls: [Stall.new(); person_count],
    households,
    shoppers,
    rng,
  }
}

pub fn Village.stall(self, person: Person) -> Stall { @stalls[Int(person)] }

pub fn Village.household(self, person: Person) -> Household { @households[Int(person)] }

pub fn Village.shopper(self, person: Person) -> Shopper { @shoppers[Int(person)] }

pub fn Village.coins(self, person: Person) -> Size { @ledger.balance(:villager(person)) }

// Between these two moments, just this payment was made. Its coins remember it, and the others are
// untouched.
spec fn is_one_payment(
  before: Village,
  after: Village,
  from: Holder,
  to: Holder,
  amount: Amount,
  reason: Reason,
) -> Bool {
  (was, now) = (before.ledger, after.ledger)
  payment = Payment { number: now.payment_count, day: before.day, from, to, amount, reason }
  now.balance(from) == was.balance(from) - amount
    and now.balance(to) == was.balance(to) + amount
    and every other: Holder {
      other == from or other == to or now.balance(other) == was.balance(other)
    }
    and every id in 0..coin_count {
      ledger.is_kept_or_paid(was.coins[id], now.coins[id], payment)
    }
}

// A mood may call for a larger hoard than the purse holds.
pub fn Village.hoarded_coins(self, person: Person) -> Size {
  min(@coins(person), @household(person).mood().hoard)
}

// A hoard is made of the coins that have lain longest in the purse.
pub fn Village.is_hoarded(self, id: CoinId) -> Bool {
  :villager(person) = @ledger.coins[id].holder else return false
  @ledger.purse(:villager(person)).first_items(@household(person).mood().hoard).has(id)
}

pub fn Village.is_market_day(self, weekday: Weekday) -> Bool { @market_days[Int(weekday)] }

// A market that has already opened runs to its end.
pub fn Village.toggle_market_day(edit self, weekday: Weekday) {
  claim identical(self, Village { ..old self, market_days: @market_days })
  claim every other: Weekday {
    (@is_market_day(other) != (old self).is_market_day(other)) == (other == weekday)
  }

  @market_days[Int(weekday)] = not @is_market_day(weekday)
}

pub fn Village.move_stall(edit self, person: Person, to: Pitch) {
  proved require to != well

  // It's free, and changes only where stalls and people stand.
  claim identical(self, Village { ..old self, square: @square, shoppers: @shoppers })

  // The stall goes to that pitch, any that was there takes its place, and the rest stay put.
  claim every owner: Person {
    was = (old @square).pitch_of(owner)
    @square.pitch_of(owner)
      == if owner == person { to } else if was == to { (old @square).pitch_of(person) } else { was }
  }

  @square.move(person, to)
  if @phase is not :trading(_) { @send_everyone_home() }
}

pub fn Village.turns_today(self) -> Size {
  if @is_festival_today() { market_turns + festival_extra_turns } else { market_turns }
}

// Moves on to the next phase of the day, or the next turn of a market.
pub fn Village.advance(edit self) {
  // Left to itself, the village never spends the toll, and adds at most one coin to it.
  claim (old self).toll() <= @toll() <= (old self).toll() + 1

  // Outside a market's turns, the only payment is the toll. The fullest purse pays it at every
  // closing, unless the box holds eight coins.
  claim if old @phase is :trading(_) and @phase == :resting and (old self).toll() < 8 {
    any payer: Person {
      is_one_payment(old self, self, :villager(payer), :toll_box, 1, :toll)
        and every other: Person { (old self).coins(other) <= (old self).coins(payer) }
    }
  } else if old @phase is :trading(_) and @phase is :trading(_) {
    @toll() == (old self).toll()
  } else {
    identical(@ledger, old @ledger)
  }

  // A price changes only as a market closes, and then by that seller's own stock and tally.
  claim every person: Person {
    before = (old self).stall(person)
    @stall(person).price
      == if old @phase is :trading(_) and @phase == :resting {
        stall.next_price(before.price, before.stock, before.tally)
      } else {
        before.price
      }
  }

  // A market opens on a market day or a festival, and closes after six turns, or a festival's ten.
  claim match old @phase {
    :working if @is_festival_today() or @is_market_day(calendar.weekday(@day)) =>
      @phase == :trading(0)
    :trading(turns) if turns < (if @is_festival_today() { 10 } else { 6 }) =>
      @phase is :trading(next) and next == turns + 1
    :working | :trading(_) => @phase == :resting
    :resting => @phase == :working
  }

  // No festival is held but one that's booked for today.
  claim if old @festival_day != old @day { Village.celebrate never called }

  claim @day == old @day + Int(old @phase == :resting)

  // A tally starts afresh with each market, and is kept from its last turn until the next one
  // opens.
  claim every person: Person {
    match @phase {
      :trading(0) => @stall(person).tally.sold == 0 and @stall(person).tally.missed() == 0
      :trading(_) => marks_only_visitors(old self, self)
      :working | :resting => @stall(person).tally == (old self).stall(person).tally
    }
  }

  // In a turn of a market, every shopper has their turn, and no goods are made or lost.
  claim if old @phase is :trading(_) and @phase is :trading(_) {
    accounts_for_goods(old self, self)
      and every buyer: Person { Village.take_turn(_, buyer) called }
  }

  // Shoppers learn nothing except in a turn of a market.
  claim every buyer: Person {
    if old @phase is :trading(_) and @phase is :trading(_) {
      walks_and_looks(old self, self, buyer)
    } else {
      @shopper(buyer).notes == (old self).shopper(buyer).notes
    }
  }

  match @phase {
    :working => @work()
    :trading(turns) if turns < @turns_today() => {
      @trade()
      @phase = :trading(turns + 1)
    }
    :trading(_) => {
      @close_market()
      @rest()
    }
    :resting => {
      @day += 1
      @phase = :working
      @pass_the_night()
    }
  }
}

// The village as it will be after one more step.
pub fn Village.advanced(self) -> Village {
  var next = copy self
  next.advance()
  next
}

fn Village.work(edit self) {
  if @is_festival_today() { @celebrate() }
  has_market = @is_festival_today() or @is_market_day(calendar.weekday(@day))
  for i in 0..person_count { @stalls[i].work(has_market, @households[i].has_supplies()) }
  if has_market { @open_market() } else { @rest() }
}

fn Village.rest(edit self) {
  for edit home in @households { home.consume(@day) }
  @almanac.end_day(almanac.cupboard_places - @households.sum(home => home.lacks().size))
  @phase = :resting
}

fn Village.announce(edit self, event: Event) {
  claim @news.last()?.event == event

  if @news.size == news_kept { _ = @news.remove(0) }
  @news.push(News { day: @day, event })
}
