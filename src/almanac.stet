// The figures for each day, and what they add up to.
import bytes { Bytes }
import ./calendar { week_days }
import ./folk { good_count, person_count }
import ./ledger { coin_count }

// Each household keeps a place in its cupboard for every good but its own.
pub const cupboard_places = person_count * (good_count - 1)

// `stocked` counts the cupboard places that weren't bare at nightfall.
pub data Figures { days: Size = 0, sales: Size = 0, coins_spent: Size = 0, stocked: Size = 0 }

// Both of the worst climates have bare cupboards. In a frozen one the coins lie still, and in a
// famished one they chase too few goods.
pub table Climate | stars: Size {
  flourishing     | 3
  steady          | 2
  sluggish        | 1
  famished        | 0
  frozen          | 0
}

// Trade is brisk if the average coin is spent this many times a week.
const brisk_speed = 2.5

table climate_for(stocked_percent: Size, is_brisk: Bool) -> Climate {
  85..=100 | _    => :flourishing
  70..=84  | _    => :steady
  0..=59   | true => :famished
  50..=69  | _    => :sluggish
  _        | _    => :frozen
}

// Before the first nightfall, nobody has run out of anything.
pub fn Figures.stocked_percent(self) -> Size {
  if @days == 0 { 100 } else { 100 * @stocked / (@days * cupboard_places) }
}

// How many times the average coin was spent in a week.
pub fn Figures.coin_speed(self) -> F64 {
  F64(@coins_spent * week_days) / F64(coin_count * max(@days, week_days))
}

pub fn Figures.climate(self) -> Climate {
  climate_for(@stocked_percent(), @coin_speed() >= brisk_speed)
}

pub fn total(days: [Figures]) -> Figures {
  Figures {
    days: days.sum(day => day.days),
    sales: days.sum(day => day.sales),
    coins_spent: days.sum(day => day.coins_spent),
    stocked: days.sum(day => day.stocked),
  }
}

pub type Almanac { finished_days: Frozen<List<Figures>>, today: Figures = Figures {} }

pub Almanac is Bytes

pub fn Almanac.new() -> Almanac { Almanac { finished_days: Frozen.of(List<Figures>()) } }

pub fn Almanac.record_sale(edit self, price: Size) {
  @today.sales += 1
  @today.coins_spent += price
}

pub fn Almanac.end_day(edit self, stocked: Size) {
  finished = Figures { ..@today, days: 1, stocked }
  @finished_days.edit_value(days => days.push(finished))
  @today = Figures {}
}

pub fn Almanac.last(self, days: Size) -> Figures { total(@finished_days.last_items(days)) }

// Splits all the finished days into weeks or seasons. The last period may be a short one.
pub fn Almanac.periods(self, days: Size) -> List<Figures> {
  require days > 0

  @finished_days.chunks(days).map(period => total(period))
}

// Whether these could be the figures for this many days, in which coins changed hands this often.
pub fn Almanac.could_cover(self, days: Int, coin_moves: Int) -> Bool {
  @finished_days.size == days
    and @finished_days.all(day => day.days == 1 and day.is_within(coin_moves))
    and @today.is_within(coin_moves)
}

fn Figures.is_within(self, coin_moves: Int) -> Bool {
  @stocked <= cupboard_places and @sales <= @coins_spent <= coin_moves
}

test climate_for {
  85, false => :flourishing
  84, true  => :steady
  70, false => :steady
  69, true  => :sluggish
  60, true  => :sluggish
  59, true  => :famished
  50, false => :sluggish
  49, false => :frozen
}

expect Climate.all.map(climate => climate.stars) == [3, 2, 1, 0, 0]

test "the figures cover just the days that are asked for" {
  var almanac = Almanac.new()
  expect almanac.last(7).stocked_percent() == 100
  almanac.record_sale(9)
  almanac.end_day(cupboard_places)
  for _ in 0..6 { almanac.record_sale(2) }
  almanac.end_day(cupboard_places / 2)
  expect almanac.last(1).coin_speed() == 0.5 and almanac.last(1).climate() == :sluggish
  expect almanac.last(7).sales == 7 and almanac.last(7).stocked_percent() == 75
  expect almanac.periods(1).map(day => day.sales) == [1, 6]
}

test "a week and a season are judged by the same speed" {
  expect Figures { days: 7, coins_spent: 72 }.coin_speed() == 3.0
  expect Figures { days: 28, coins_spent: 288 }.coin_speed() == 3.0
  expect Figures { days: 28, coins_spent: 288 }.climate() == :famished
  expect Figures { days: 28, coins_spent: 72 }.climate() == :frozen
}
