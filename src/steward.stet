// The toll, and the two things that the player can spend it on.
part of village

// No toll is taken while the box holds this many coins, or more after refunds.
pub const toll_box_room = 8

pub const musician_count = 4
const musician_fee = 1
pub const festival_cost = musician_count * musician_fee

const festival_cheer = 5
const festival_extra_turns = 4

pub type Refusal = costs(Size) | already_booked | none_booked | too_late | nothing_to_repair

pub fn Village.toll(self) -> Size { @ledger.balance(:toll_box) }

// Ties go by lot, so that nobody is favored for their place in the alphabet.
fn Village.poorest_first(edit self) -> List<Person> {
  claim is_permutation(result, Person.all)
  claim every j in 0..result.size {
    every i in 0..j {
      result[i] != result[j] and @coins(result[i]) <= @coins(result[j])
    }
  }

  var people = copy Person.all[..]
  @rng.shuffle(edit people)
  ranked = people.sorted_by(person => @coins(person))
  proof permutation_distinct(ranked, Person.all, person => person)
  ranked
}

// The fullest purse pays, whether or not it's hoarded, so even a frozen market can be thawed.
fn Village.collect_toll(edit self) {
  claim @toll() == (old self).toll() + Int((old self).toll() < toll_box_room)
  claim if (old self).toll() < toll_box_room {
    any payer: Person {
      is_one_payment(old self, self, :villager(payer), :toll_box, 1, :toll)
        and every other: Person { (old self).coins(other) <= (old self).coins(payer) }
    }
  } else {
    identical(self, old self)
  }

  if @toll() >= toll_box_room { return }
  richest = @poorest_first().last() else panic("the village has people in it")

  // The box has only some of the coins, so the fullest purse can't be empty.
  proof ledger.coins_add_up(@ledger)
  prove every person: Person { @coins(person) <= @coins(richest) }
  @ledger.pay(@day, :villager(richest), :toll_box, 1, :toll)
}

spec fn gain(before: Village, after: Village, person: Person) -> Int {
  after.coins(person) - before.coins(person)
}

// What they were paid at the latest booking.
spec fn Village.fee(self, person: Person) -> Int { @musicians.count(hired => hired == person) }

// The coin is untouched, or it has moved in one payment of 1p, on this day and for this reason.
spec fn is_kept_or_paid_singly(before: Coin, after: Coin, day: Int, reason: Reason) -> Bool {
  if after.holder == before.holder { return after.history.value == before.history.value }
  payment = after.history.last() else return false
  after.history.value == before.history.value + [payment]
    and payment.day == day
    and payment.amount == 1
    and payment.reason == reason
}

// The poorest are hired at once, and the festival is the next day.
pub fn Village.book_festival(edit self) {
  claim succeeds
    == ((old self).toll() >= festival_cost and not (old self).is_festival_today_or_later())
  claim if succeeds {
    @toll() == (old self).toll() - festival_cost and @is_festival_today_or_later()
  }

  claim if succeeds { @festival_day is some(day) and day == @day + 1 }

  // Four villagers get a coin each, and nobody who's passed over was poorer than one of them.
  claim if succeeds {
    Person.all.sum(person => @coins(person))
      == Person.all.sum(person => (old self).coins(person)) + 4
  }

  claim every person: Person { 0 <= gain(old self, self, person) <= 1 }
  claim every paid: Person {
    every other: Person {
      if gain(old self, self, paid) > gain(old self, self, other) {
        (old self).coins(paid) <= (old self).coins(other)
      }
    }
  }

  // The musicians are just those who were paid, and the news names them.
  claim if succeeds {
    @news.last()?.event == Event.festival_booked(@musicians)
      and every person: Person { gain(old self, self, person) == @fee(person) }
  }

  // A coin moves only from the box, and remembers that it paid for a festival.
  claim every id in 0..coin_count {
    (was, now) = ((old @ledger).coins[id], @ledger.coins[id])
    is_kept_or_paid_singly(was, now, @day, :festival)
      and (now.holder == was.holder or was.holder == :toll_box)
  }

  claim if fails { identical(self, old self) }

  if @is_festival_today_or_later() { fail Refusal.already_booked }
  if @toll() < festival_cost { fail Refusal.costs(festival_cost) }
  hired = copy @poorest_first()[..musician_count]
  prove every other: Person {
    hired.has(other) or every paid in hired { @coins(paid) <= @coins(other) }
  }

  for at, person in hired {
    invariant every other: Person { gain(old self, self, other) == Int(hired[..at].has(other)) }
    invariant @toll() == (old self).toll() - at

    prove not hired[..at].has(person)
    @ledger.pay(@day, :toll_box, :villager(person), musician_fee, :festival)
  }

  proof ledger.coins_add_up(old @ledger)
  proof ledger.coins_add_up(@ledger)
  @festival_day = @day + 1
  @musicians = hired
  @announce(:festival_booked(hired))
}

spec fn Village.unhoarded(self, person: Person) -> Int {
  max(@coins(person) - @household(person).mood().hoard, 0)
}

pub fn Village.call_off_festival(edit self) {
  // It works until the festival opens, which is when work ends on its day.
  claim match old @festival_day {
    some(day) if day > @day or (day == @day and @phase == :working) =>
      succeeds and @festival_day is none
    some(day) if day == @day => fails Refusal.too_late
    else => fails Refusal.none_booked
  }

  claim if fails { identical(self, old self) }

  // Only the musicians pay, and none more than their fee.
  claim every person: Person { 0 <= -gain(old self, self, person) <= @fee(person) }

  // Each pays as much of it as they have outside their hoard.
  claim if succeeds {
    every person: Person {
      gain(old self, self, person) == -min(@fee(person), (old self).unhoarded(person))
    }
  }

  // A coin moves only to the box, and remembers that it was a refund.
  claim every id in 0..coin_count {
    (was, now) = ((old @ledger).coins[id], @ledger.coins[id])
    is_kept_or_paid_singly(was, now, @day, :refund)
      and (now.holder == was.holder or now.holder == :toll_box)
  }

  // The news says what the box really got, and nothing else changes, not even luck.
  claim if succeeds {
    @news.last()?.event is some(:festival_called_off(refunded))
      and refunded == @toll() - (old self).toll()
  }

  claim identical(self, Village {
    ..old self,
    ledger: @ledger,
    news: @news,
    festival_day: @festival_day,
  })

  if not @is_festival_today_or_later() { fail Refusal.none_booked }
  if not @is_festival_yet_to_open() { fail Refusal.too_late }
  toll_before = @toll()
  for at, musician in copy @musicians {
    invariant every person: Person {
      asked = @musicians[..at].count(hired => hired == person)
      gain(old self, self, person) == -min(asked, (old self).unhoarded(person))
    }

    @take_refund(musician)
  }

  @festival_day = none
  @announce(:festival_called_off(@toll() - toll_before))
}

// Nobody spends a coin that they don't have or are hoarding, so such a musician is let off.
fn Village.take_refund(edit self, musician: Person) {
  // The one coin that moves is the first in their purse after the hoard.
  spec next =
    (old @ledger).purse(:villager(musician)).get((old self).household(musician).mood().hoard)
  claim every id in 0..coin_count {
    (@ledger.coins[id].holder != (old @ledger).coins[id].holder) == (next == id)
  }

  hoard = @household(musician).mood().hoard
  if @coins(musician) >= hoard + musician_fee {
    @ledger.pay(@day, :villager(musician), :toll_box, musician_fee, :refund, hoard)
  }
}

pub fn Village.is_festival_today_or_later(self) -> Bool {
  @festival_day is some(day) and day >= @day
}

pub fn Village.is_festival_today(self) -> Bool { @festival_day == @day }

// A festival opens when work ends on its day.
pub fn Village.is_festival_yet_to_open(self) -> Bool {
  @is_festival_today_or_later() and (not @is_festival_today() or @phase == :working)
}

fn Village.celebrate(edit self) {
  for edit home in @households { home.reassure(festival_cheer) }
  @announce(:festival)
}

// The poorer woodcutter gets the job.
pub fn Village.repair(edit self, owner: Person) {
  spec cost = (old self).stall(owner).condition().repair_cost
  claim succeeds == (0 < cost <= (old self).toll())
  claim if succeeds {
    @toll() == (old self).toll() - cost and @stall(owner).condition() == :sound
  }

  // All of it goes to one woodcutter, and the other wasn't poorer.
  claim if succeeds {
    any paid: Person {
      paid.good == :wood
        and is_one_payment(old self, self, :toll_box, :villager(paid), cost, :repair)
        and every other: Person {
          other.good != :wood or (old self).coins(paid) <= (old self).coins(other)
        }
    }
  }

  claim if fails { identical(self, old self) }

  price = Amount.of(@stall(owner).condition().repair_cost) else fail Refusal.nothing_to_repair
  if @toll() < price { fail Refusal.costs(price) }
  carpenter = @poorest_first().first_where(person => person.good == :wood)
    else panic("the village has woodcutters")
  @ledger.pay(@day, :toll_box, :villager(carpenter), price, :repair)
  @stalls[Int(owner)].repair()
  @announce(:repaired(owner, carpenter))
}
