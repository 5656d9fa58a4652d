// One villager's cupboard and nerves, which decide what they want and what they'll pay for it.
must only panic explicitly

import bytes { Bytes }
import ./calendar
import ./folk { Good, Person, good_count, supply_for }

pub const max_kept = 3
const max_nerves = 9

type Kept = Int where 0 <= it <= max_kept
type Nerves = Int where 0 <= it <= max_nerves

// `hoard` is how many coins someone in that mood won't spend on anything. A mood that `is_catching`
// worries the stalls next door.
pub table Mood | hoard: Size | is_catching: Bool {
  calm         | 0           | false
  uneasy       | 1           | false
  nervous      | 2           | true
  frightened   | 4           | true
}

pub type Household {
  pub readonly person: Person,
  cupboard: [Kept; good_count] = [1; good_count],
  nerves: Nerves = 0,
}

pub Household is Bytes

pub fn Household.new(person: Person) -> Household { Household { person } }

// Everyone buys the four goods that they don't make.
pub fn Household.needs(self) -> List<Good> { Good.all.filter(good => good != @person.good) }

pub fn Household.kept(self, good: Good) -> Size { @cupboard[Int(good)] }

pub fn Household.lacks(self) -> List<Good> { @needs().filter(good => @kept(good) == 0) }

pub fn Household.has_supplies(self) -> Bool { @kept(supply_for(@person.good)) > 0 }

pub fn Household.mood(self) -> Mood {
  match @nerves {
    0..=2 => :calm
    3..=5 => :uneasy
    6..=8 => :nervous
    else => :frightened
  }
}

pub fn Household.worry(edit self, amount: Size) { @nerves = min(@nerves + amount, max_nerves) }

pub fn Household.reassure(edit self, amount: Size) { @nerves = max(@nerves - amount, 0) }

pub fn Household.spendable(self, coins: Size) -> Size { max(coins - @mood().hoard, 0) }

// The most that they'd pay for one more item, which is 0 if they don't want one. They'll give all
// that they can for something that has run out, and less for each spare.
pub fn Household.offer(self, good: Good, coins: Size) -> Size {
  claim result == 0 or result <= coins - @mood().hoard
  claim if result > 0 { good != @person.good and @kept(good) < max_kept }

  // Nobody goes without while they have coins outside their hoard.
  claim if good != @person.good and @kept(good) == 0 { result >= coins - @mood().hoard }

  if good == @person.good { return 0 }
  spendable = @spendable(coins)
  match @kept(good) {
    0 => spendable
    1 => spendable.ceil_div(2)
    2 => spendable / 3
    else => 0
  }
}

pub fn Household.put_away(edit self, good: Good) {
  require @kept(good) < max_kept

  @cupboard[Int(good)] += 1
}

// How many days an item lasts.
fn lifetime(person: Person, good: Good, day: Size) -> Size {
  claim result > 0

  usual = if good == supply_for(person.good) { 3 } else { 5 }
  if good == calendar.season(day).favorite { usual - 1 } else { usual }
}

// Households are out of step with each other, so that they don't all run out on one day.
pub fn Household.consume(edit self, day: Size) {
  for good in @needs() {
    is_due = (day + Int(@person) + 2 * Int(good)) % lifetime(@person, good, day) == 0
    if is_due and @kept(good) > 0 { @cupboard[Int(good)] -= 1 }
  }
}
