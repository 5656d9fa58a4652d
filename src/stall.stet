// One seller's shelf, price and awning. A stall knows nothing about any other.
must only panic explicitly

import bytes { Bytes }
import ./folk { Person, person_count }

pub const max_price = 9
pub const max_stock = 7
const max_wear = 8
const effort_per_item = 5

// A seller who has this many items left at closing time wants to be rid of them.
const glut = 4

pub type Price = Int where 1 <= it <= max_price
pub type Stock = Int where 0 <= it <= max_stock
type Wear = Int where 0 <= it <= max_wear

// Goods that don't fit in the dry part of the shelf are spoiled.
pub table Condition | dry_room: Stock | repair_cost: Size {
  sound             | 7               | 0
  leaky             | 4               | 1
  wrecked           | 1               | 2
}

// A sale is missed if the shelf is empty, or if the buyer won't pay the price.
pub type Miss = sold_out | too_dear

// What a seller has noticed since the market last opened. Each kind of miss has a mark for each
// shopper, who may earn both.
pub data Tally {
  sold: Size = 0,
  sold_out: [Bool; person_count] = [false; person_count],
  too_dear: [Bool; person_count] = [false; person_count],
}

// A shopper counts once, however often and for whichever reasons their sale was missed.
pub fn Tally.missed(self) -> Size {
  claim result == range_list(0, person_count).count(i => @sold_out[i] or @too_dear[i])

  // Nobody who was missed is overlooked.
  claim (result == 0) == not (@sold_out.has(true) or @too_dear.has(true))

  Person.all.count(buyer => @sold_out[Int(buyer)] or @too_dear[Int(buyer)])
}

pub fn next_price(price: Price, unsold: Stock, tally: Tally) -> Price {
  claim (result > price) == (unsold == 0 and tally.sold_out.has(true) and price < max_price)
  claim (result < price)
    == (price > 1 and (unsold >= glut or (unsold > 0 and tally.too_dear.has(true))))

  // Prices never leap.
  claim price - 1 <= result <= price + 1

  // A shortage can take a price up to 9p, and no higher.
  claim if unsold == 0 and tally.sold_out.has(true) { result == min(price + 1, 9) }

  if unsold == 0 {
    return if tally.sold_out.has(true) { min(price + 1, max_price) } else { price }
  }

  if unsold >= glut or tally.too_dear.has(true) { max(price - 1, 1) } else { price }
}

pub type Stall {
  pub readonly price: Price = 1,
  pub readonly stock: Stock = 3,
  pub readonly tally: Tally = Tally {},
  wear: Wear = 0,
  // Work that has gone into the next item.
  effort: Size = 0,
}
  // Only the seller's own reckoning at closing time changes a price.
  claim every method except [close] { @price == old @price }

pub Stall is Bytes

pub fn Stall.new() -> Stall { Stall {} }

pub fn Stall.condition(self) -> Condition {
  match @wear {
    0..=3 => :sound
    4..=7 => :leaky
    else => :wrecked
  }
}

// A day at market leaves half the time for work, and work without supplies goes half as fast.
table daily_effort(is_market_day: Bool, has_supplies: Bool) -> Size {
  false | true  => 8
  false | false => 4
  true  | true  => 4
  true  | false => 2
}

// Nobody makes more than the shelf can keep dry.
pub fn Stall.work(edit self, is_market_day: Bool, has_supplies: Bool) {
  effort = @effort + daily_effort(is_market_day, has_supplies)
  @stock = min(@stock + effort / effort_per_item, @condition().dry_room)
  @effort = effort % effort_per_item
}

pub fn Stall.open(edit self) { @tally = Tally {} }

pub fn Stall.sell_one(edit self) {
  require @stock > 0

  @stock -= 1
  @tally.sold += 1
}

pub fn Stall.miss_sale(edit self, buyer: Person, miss: Miss) {
  match miss {
    :sold_out => @tally.sold_out[Int(buyer)] = true
    :too_dear => @tally.too_dear[Int(buyer)] = true
  }
}

pub fn Stall.close(edit self) {
  claim @price == next_price(old @price, old @stock, old @tally)

  @price = next_price(@price, @stock, @tally)
}

pub fn Stall.weather(edit self, damage: Size) {
  @wear = min(@wear + damage, max_wear)
  @stock = min(@stock, @condition().dry_room)
}

pub fn Stall.repair(edit self) { @wear = 0 }
