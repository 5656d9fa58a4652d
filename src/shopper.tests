import ./testing/setup { stall_asking }

// In rows, the egg sellers Cleo and Dov are third and fourth along the top.
const rows = Square.in_rows()
const corner = Pitch { column: 0, row: 0 }

fn egg_stalls(cleo: Stall, dov: Stall) -> [Stall; person_count] {
  var stalls = [Stall.new(); person_count]
  stalls[Int(Person.cleo)] = cleo
  stalls[Int(Person.dov)] = dov
  stalls
}

fn Shopper.visit(edit self, seller: Person, stalls: [Stall; person_count]) {
  while @at != rows.pitch_of(seller) { @walk_toward(rows.pitch_of(seller)) }
  @look(rows, stalls, 0)
}

test "a bargain counts only once the shopper has been to see it" {
  stalls = egg_stalls(stall_asking(3), stall_asking(1))
  var shopper = Shopper.new(:ada, corner)
  expect shopper.best_stall(:eggs, 5, rows, 0) is none
  shopper.visit(:cleo, stalls)
  expect shopper.best_stall(:eggs, 5, rows, 0) == :cleo
  shopper.visit(:dov, stalls)
  shopper.visit(:cleo, stalls)
  expect shopper.best_stall(:eggs, 5, rows, 0) == :dov
}

test "at equal prices, the nearer stall wins" {
  stalls = egg_stalls(stall_asking(2), stall_asking(2))
  var shopper = Shopper.new(:ada, corner)
  shopper.visit(:cleo, stalls)
  shopper.visit(:dov, stalls)
  expect shopper.best_stall(:eggs, 2, rows, 0) == :dov
  shopper.go_home(corner)
  expect shopper.best_stall(:eggs, 2, rows, 0) == :cleo
  expect shopper.best_stall(:eggs, 1, rows, 0) is none
}

test "a coin is worth a walk of three pitches, and a tie goes to the cheaper stall" {
  (near, far) = each((Person.cleo, Person.dov), (Person.dov, Person.cleo))
  pitches = each(1..=4)
  var layout = rows, stalls = egg_stalls(stall_asking(1), stall_asking(1))
  layout.move(near, corner)
  layout.move(far, Pitch { column: pitches, row: 0 })
  stalls[Int(near)] = stall_asking(2)

  var shopper = Shopper.new(each(:ada, :bram), layout.pitch_of(far))
  shopper.look(layout, stalls, 0)
  shopper.go_home(corner)
  shopper.look(layout, stalls, 0)
  expect shopper.best_stall(:eggs, 5, layout, 0) == if pitches <= 3 { far } else { near }
}

test "a stall that was sold out gets another chance the next day" {
  var empty = stall_asking(1), shopper = Shopper.new(:ada, corner)
  empty.sell_one()
  shopper.visit(:cleo, egg_stalls(empty, empty))
  expect shopper.best_stall(:eggs, 5, rows, 0) is none
  expect shopper.best_stall(:eggs, 5, rows, 1) == :cleo
}

test "a shopper tries the nearest stall that they haven't seen lately" {
  stalls = egg_stalls(stall_asking(9), stall_asking(9))
  var shopper = Shopper.new(:ada, corner)
  expect shopper.stall_to_try([:eggs, :ale], rows, 0) == :cleo
  shopper.visit(:cleo, stalls)
  expect shopper.stall_to_try([:eggs], rows, 0) == :dov
  shopper.visit(:dov, stalls)
  expect shopper.stall_to_try([:eggs], rows, days_until_stale - 1) is none
  expect shopper.stall_to_try([:eggs], rows, days_until_stale) == :dov
}

test "between different goods that are equally near, it doesn't matter who the usual seller is" {
  (first, second) = (each(Person.all), each(Person.all))
  if Int(first.good) >= Int(second.good) { return }
  var layout = rows
  layout.move(first, Pitch { column: 0, row: 1 })
  layout.move(second, Pitch { column: 1, row: 0 })
  if layout.seller_at(corner) is some(other) { layout.move(other, Pitch { column: 4, row: 1 }) }
  for buyer in Person.all {
    expect Shopper.new(buyer, corner).stall_to_try([second.good, first.good], layout, 0) == first
  }
}

// Where a stall stands, and what it was asking when everyone saw it.
data Site { pitch: Pitch, price: Price }

// How many buyers would go from the corner to the first of these sellers: to buy, and to look once
// their notes are stale.
fn custom(sellers: [Person], sites: [Site]) -> (Size, Size) {
  var layout = rows, notes: [Note?; person_count] = [none; person_count]
  for i, seller in sellers {
    layout.move(seller, sites[i].pitch)
    notes[Int(seller)] = Note { day: 0, price: sites[i].price, is_sold_out: false }
  }

  good = sellers[0].good
  buyers = Person.all
    .filter(person => person.good != good)
    .map(person => Shopper { person, at: corner, notes })
  (
    buyers.count(buyer => buyer.best_stall(good, 9, layout, 0) == sellers[0]),
    buyers.count(buyer => buyer.stall_to_try([good], layout, days_until_stale) == sellers[0]),
  )
}

test "a pitch and a price draw as many shoppers, whichever rival's name is on the stall" {
  good = each(Good.all)
  rivals = Person.all.filter(person => person.good == good)
  sites = square.all_pitches().filter(pitch => pitch != square.well).flat_map(pitch => [
    Site { pitch, price: 1 },
    Site { pitch, price: 2 },
    Site { pitch, price: 3 },
  ])
  for site in sites {
    for other in sites.filter(other => other.pitch != site.pitch) {
      expect custom(rivals, [site, other]) == custom(rivals.reversed(), [site, other])
    }
  }
}
