// In rows, the egg sellers Cleo and Dov are third and fourth along the top.
const rows = Square.in_rows()
const corner = Pitch { column: 0, row: 0 }

fn stall_asking(price: Price) -> Stall {
  var stall = Stall.new()
  while stall.stock > 0 { stall.sell_one() }
  stall.miss_sale(:ada, :sold_out)
  while stall.price < price { stall.close() }
  stall.work(false, true)
  stall
}

fn egg_stalls(cleo: Stall, dov: Stall) -> [Stall; person_count] {
  var stalls = [Stall.new(); person_count]
  stalls[Int(Person.cleo)] = cleo
  stalls[Int(Person.dov)] = dov
  stalls
}

fn Shopper.visit(edit self, seller: Person, stalls: [Stall; person_count]) {
  while @at != rows.pitch_of(seller) { @walk_toward(rows.pitch_of(seller)) }
  @look(rows, stalls, 0)
}

test "a bargain counts only once the shopper has been to see it" {
  stalls = egg_stalls(stall_asking(3), stall_asking(1))
  var shopper = Shopper.new(corner)
  expect shopper.best_stall(:eggs, 5, rows, 0) is none
  shopper.visit(:cleo, stalls)
  expect shopper.best_stall(:eggs, 5, rows, 0) == :cleo
  shopper.visit(:dov, stalls)
  shopper.visit(:cleo, stalls)
  expect shopper.best_stall(:eggs, 5, rows, 0) == :dov
}

test "at equal prices, the nearer stall wins" {
  stalls = egg_stalls(stall_asking(2), stall_asking(2))
  var shopper = Shopper.new(corner)
  shopper.visit(:cleo, stalls)
  shopper.visit(:dov, stalls)
  expect shopper.best_stall(:eggs, 2, rows, 0) == :dov
  shopper.go_home(corner)
  expect shopper.best_stall(:eggs, 2, rows, 0) == :cleo
  expect shopper.best_stall(:eggs, 1, rows, 0) is none
}

test "a coin is worth a walk of three pitches, and a tie goes by the alphabet" {
  (near, far) = each((Person.cleo, Person.dov), (Person.dov, Person.cleo))
  pitches = each(1..=4)
  var layout = rows, stalls = egg_stalls(stall_asking(1), stall_asking(1))
  layout.move(near, corner)
  layout.move(far, Pitch { column: pitches, row: 0 })
  stalls[Int(near)] = stall_asking(2)

  var shopper = Shopper.new(layout.pitch_of(far))
  shopper.look(layout, stalls, 0)
  shopper.go_home(corner)
  shopper.look(layout, stalls, 0)
  expect shopper.best_stall(:eggs, 5, layout, 0) == match pitches {
    1 | 2 => far
    3 => Person.cleo  // NOTES.md has a question about this.
    else => near
  }
}

test "a stall that was sold out gets another chance the next day" {
  var empty = stall_asking(1), shopper = Shopper.new(corner)
  empty.sell_one()
  shopper.visit(:cleo, egg_stalls(empty, empty))
  expect shopper.best_stall(:eggs, 5, rows, 0) is none
  expect shopper.best_stall(:eggs, 5, rows, 1) == :cleo
}

test "a shopper tries the nearest stall that they haven't seen lately" {
  stalls = egg_stalls(stall_asking(9), stall_asking(9))
  var shopper = Shopper.new(corner)
  expect shopper.stall_to_try([:eggs, :ale], rows, 0) == :cleo
  shopper.visit(:cleo, stalls)
  expect shopper.stall_to_try([:eggs], rows, 0) == :dov
  shopper.visit(:dov, stalls)
  expect shopper.stall_to_try([:eggs], rows, days_until_stale - 1) is none
  expect shopper.stall_to_try([:eggs], rows, days_until_stale) == :dov
}
