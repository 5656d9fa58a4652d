import ./stall { Miss }
import ./testing/setup { stall_asking }

fn Village.run_days(edit self, days: Size) {
  end = @day + days
  while @day < end { @advance() }
}

// Every payment so far, as the coins remember them, with one entry for each coin.
fn Village.coin_moves(self) -> List<Payment> {
  @ledger.coins.flat_map(coin => coin.history.value).sorted_by(payment => payment.number)
}

test "coins move only on market days" {
  var village = Village.new(1)
  village.run_days(14)
  expect Set.of(village.coin_moves().map(payment => payment.day)) == Set.of([1, 5, 8, 12])
}

test "with no markets, full shelves stand beside empty cupboards" {
  var village = Village.new(1)
  village.toggle_market_day(:tuesday)
  village.toggle_market_day(:saturday)
  village.run_days(7)
  person = each(Person.all)
  expect village.stall(person).stock == stall.max_stock
  expect village.household(person).lacks().size == 4
}

test "a shopper walks one pitch a turn, and takes notes only where they stand" (seed: u16) {
  var village = Village.new(seed)
  while village.day < 6 {
    before = copy village
    village.advance()
    for buyer in Person.all {
      (was, now) = (before.shopper(buyer), village.shopper(buyer))
      if village.phase is :trading(_) { expect distance(was.at, now.at) <= 1 }
      for seller in Person.all {
        expect now.note(seller) == was.note(seller) or village.square.pitch_of(seller) == now.at
      }
    }
  }
}

test "a seller counts a shopper who finds the shelf bare, but only once" {
  var village = Village.new(1)
  while village.stall(:cleo).stock > 0 { village.stalls[Int(Person.cleo)].sell_one() }
  village.shoppers[Int(Person.ada)].go_home(village.square.pitch_of(:cleo))
  village.visit(:ada, :cleo)
  village.visit(:ada, :cleo)
  expect village.stall(:cleo).tally.sold_out == just(:ada) and village.coins(:ada) == 2
}

fn just(buyer: Person) -> [Bool; person_count] {
  var marks = [false; person_count]
  marks[Int(buyer)] = true
  marks
}

test "the baker with no coins waits to be paid, and then goes for eggs" {
  var village = Village.new(1)
  village.ledger.pay(0, :villager(:ada), :toll_box, 2, :toll)
  for day in 0..5 { village.households[Int(Person.ada)].consume(day) }
  village.shoppers[Int(Person.ada)].go_home(village.square.pitch_of(:cleo))
  village.visit(:ada, :cleo)
  expect village.errand(:ada) == :wait

  village.shoppers[Int(Person.ivy)].go_home(village.square.pitch_of(:ada))
  village.visit(:ivy, :ada)
  expect village.errand(:ada) == :buy(:cleo)
}

// Ada, Bram, Cleo, Dov and Edie stand along the top, and the others along the bottom.
fn village_in_rows() -> Village { Village { ..Village.new(1), square: Square.in_rows() } }

fn Village.moods(self, people: [Person]) -> List<household.Mood> {
  people.map(person => @household(person).mood())
}

test "a rumor frightens its hearer most, and stops at the stalls next door" {
  var village = village_in_rows()
  village.rumor(:bram)
  expect village.moods([:ada, :bram, :cleo, :dov, :gus])
    == [:uneasy, :nervous, :uneasy, :calm, :calm]
}

test "markets with no sales make people hoard, the sooner if a neighbor is nervous" {
  var village = village_in_rows()
  village.households[Int(Person.ada)].worry(6)
  village.update_nerves()
  expect village.moods([:ada, :bram, :cleo]) == [:nervous, :uneasy, :calm]
  village.update_nerves()
  expect village.moods([:ada, :bram, :cleo]) == [:frightened, :nervous, :uneasy]
}

test "good takings calm a seller" {
  var village = village_in_rows()
  village.households[Int(Person.ada)].worry(3)
  for _ in 0..2 { village.stalls[Int(Person.ada)].sell_one() }
  village.update_nerves()
  expect village.household(:ada).mood() == :calm
}

test "a seller who had nothing to sell isn't worried by selling nothing" {
  var village = village_in_rows()
  while village.stall(:ada).stock > 0 { village.stalls[Int(Person.ada)].sell_one() }
  village.open_market()
  for _ in 0..2 { village.update_nerves() }
  expect village.moods([:ada, :bram]) == [:calm, :uneasy]
}

test "nerves ease as a new week begins, and no sooner" {
  var village = Village { ..Village.new(1), market_days: [false; week_days] }
  village.households[Int(Person.ada)].worry(3)
  village.run_days(6)
  expect village.household(:ada).mood() == :uneasy
  village.run_days(1)
  expect village.household(:ada).mood() == :calm
}

test "the first week has no storm or rumor" {
  var village = Village.new(each(0..50))
  village.run_days(6)
  expect not village.news.any(item => item.event is :storm(_) | :rumor(_))
}

test "a storm leaves a stall leaking, and the crier says so" {
  var village = Village.new(1)
  village.storm(:jo)
  expect village.news.map(item => item.event) == [:storm(:jo), :stall_worn(:jo, :leaky)]
  expect village.household(:jo).mood() == :uneasy
}

test "a sale is clinched if the buyer has nothing left outside their hoard" {
  var village = Village.new(1)
  village.shoppers[Int(Person.ada)].go_home(village.square.pitch_of(:cleo))
  village.sell(:ada, :cleo)
  village.sell(:ada, :cleo)
  village.shoppers[Int(Person.bram)].go_home(village.square.pitch_of(:cleo))
  village.households[Int(Person.bram)].worry(3)
  village.sell(:bram, :cleo)
  expect village.coin_moves().map(payment => payment.reason)
    == [:sale(:eggs, false), :sale(:eggs, true), :sale(:eggs, true)]
}

test "a seller counts a shopper who won't pay the price" {
  var village = Village.new(1)
  village.stalls[Int(Person.cleo)] = stall_asking(2)
  village.shoppers[Int(Person.ada)].go_home(village.square.pitch_of(:cleo))
  village.visit(:ada, :cleo)
  expect village.stall(:cleo).tally == stall.Tally { too_dear: just(:ada) }
  expect village.coins(:ada) == 2
}

test "buying later doesn't undo a missed sale" {
  var village = Village.new(1)
  village.stalls[Int(Person.cleo)] = stall_asking(2)
  village.shoppers[Int(Person.ada)].go_home(village.square.pitch_of(:cleo))
  village.visit(:ada, :cleo)
  village.ledger.pay(0, :villager(:jo), :villager(:ada), 1, :sale(:bread, false))
  village.visit(:ada, :cleo)
  expect village.stall(:cleo).tally == stall.Tally { sold: 1, too_dear: just(:ada) }
}

test "a shopper goes for eggs before baskets that are as near, even cheaper ones from a usual seller" {
  var village = village_in_rows()
  village.stalls[Int(Person.dov)] = stall_asking(2)
  village.ledger.pay(0, :villager(:jo), :villager(:ada), 2, :sale(:bread, true))
  village.move_stall(:ada, Pitch { column: 4, row: 1 })
  village.move_stall(:dov, Pitch { column: 3, row: 1 })
  for seller in [Person.dov, :edie] {
    village.shoppers[Int(Person.ada)].go_home(village.square.pitch_of(seller))
    village.shoppers[Int(Person.ada)].look(village.square, village.stalls, 0)
  }

  expect village.errand(:ada) == :buy(:edie)
  village.send_everyone_home()
  expect village.errand(:ada) == :buy(:dov)
}

test "each market costs the fullest purse one coin, until the box is full" {
  var village = Village.new(1)
  village.ledger.pay(0, :villager(:ada), :villager(:jo), 1, :sale(:ale, false))
  village.collect_toll()
  expect village.coins(:jo) == 2 and village.toll() == 5
  village.run_days(28)
  expect village.toll() == 8
}

test "the toll is taken even if every coin is hoarded" {
  var village = Village.new(1)
  for edit home in village.households { home.worry(9) }
  village.collect_toll()
  expect village.toll() == 5
}

test "a festival pays the poorest, calms everyone and opens a long market the next day" {
  var village = Village.new(1)
  village.toggle_market_day(:tuesday)
  poor: List<Person> = [:bram, :dov, :finn, :hal]
  for person in poor {
    village.ledger.pay(0, :villager(person), :villager(:jo), 2, :sale(:ale, true))
  }

  village.households[Int(Person.ada)].worry(7)
  village.book_festival()
  expect village.toll() == 0 and poor.all(person => village.coins(person) == 1)
  expect village.book_festival() fails :already_booked

  village.run_days(1)
  for _ in 0..=10 { village.advance() }
  expect village.phase == :trading(10) and village.household(:ada).mood() == :calm
  village.run_days(1)
  expect village.book_festival() fails :costs(4)
}

test "a festival leaves nobody nervous, though the most worried stay uneasy" {
  nerves = each(0..=9)
  var village = Village { ..Village.new(1), festival_day: 0 }
  for edit home in village.households { home.worry(nerves) }
  village.advance()
  expect village.moods(Person.all).all(mood => mood == if nerves < 8 { :calm } else { :uneasy })
}

test "a festival takes as much time from work as a market, and no other is booked until it's over" {
  var village = Village { ..Village.new(1), festival_day: 0 }, plain = Village.new(1)
  plain.toggle_market_day(:monday)
  village.advance()
  plain.advance()
  expect village.stalls == plain.stalls
  expect village.book_festival() fails :already_booked
}

fn Village.refunders(self) -> List<Holder> {
  @coin_moves().filter(payment => payment.reason == :refund).map(payment => payment.from)
}

test "musicians pay back in the order that they were named, and only the coins and news show it" {
  var village = Village.new(1)
  village.book_festival()
  before = copy village
  village.call_off_festival()
  expect village.refunders()
    == [:villager(:ivy), :villager(:dov), :villager(:bram), :villager(:edie)]
  expect village.news.last()?.event == Event.festival_called_off(4)
  undone = Village { ..village, ledger: before.ledger, news: before.news, festival_day: 1 }
  expect bytes.encode(undone) == bytes.encode(before)
}

test "a refund passes over a hoard, and a musician with nothing else pays nothing, then or later" {
  var village = Village.new(1)
  village.book_festival()
  village.ledger.pay(0, :villager(:ivy), :villager(:ada), 3, :sale(:bread, true))
  village.households[Int(Person.dov)].worry(9)
  village.households[Int(Person.bram)].worry(3)
  (bram, edie) = (village.ledger.purse(:villager(:bram)), village.ledger.purse(:villager(:edie)))
  village.call_off_festival()
  expect village.ledger.purse(:toll_box) == [bram[1], edie[0]]
  expect village.news.last()?.event == Event.festival_called_off(2)
  village.run_days(14)
  expect village.refunders().size == 2
}

test "a festival is called off even if nobody can pay, and then cheers nobody" {
  var village = Village.new(1)
  village.book_festival()
  for edit home in village.households { home.worry(9) }
  village.call_off_festival()
  expect village.toll() == 0 and village.news.last()?.event == Event.festival_called_off(0)
  for _ in 0..3 { village.advance() }
  expect village.turns_today() == 6 and village.moods(Person.all).all(mood => mood == :frightened)
}

test "owners go with their stalls, unless they're out shopping" {
  var village = village_in_rows()
  (first, last) = (village.square.pitch_of(:ada), village.square.pitch_of(:jo))
  village.move_stall(:ada, last)
  expect village.shopper(:ada).at == last and village.shopper(:jo).at == first

  village.open_market()
  village.move_stall(:ada, first)
  expect village.shopper(:ada).at == last and village.shopper(:jo).at == first
}

test "a repair pays the poorer woodcutter, and costs more once the stall is wrecked" {
  var village = Village.new(1)
  expect village.repair(:ada) fails :nothing_to_repair
  village.damage(:ada, 4)
  village.repair(:ada)
  village.damage(:ada, 8)
  village.repair(:ada)
  expect [village.coins(:gus), village.coins(:hal)].sorted() == [3, 4] and village.toll() == 1
  village.damage(:ada, 8)
  expect village.repair(:ada) fails :costs(2)
}

type Order =
  | wait(Phases)
  | toggle(Weekday)
  | move(Person, Pitch)
  | hold_festival
  | call_off
  | mend(Person)

type Phases = Int where 1 <= it <= 40

fn Village.obey(edit self, order: Order) {
  match order {
    :wait(_) => @advance()
    :toggle(weekday) => @toggle_market_day(weekday)
    :move(person, to) => if to != square.well { @move_stall(person, to) }
    :hold_festival => @book_festival() catch _ {}
    :call_off => @call_off_festival() catch _ {}
    :mend(owner) => @repair(owner) catch _ {}
  }
}

// Checks the coins' histories against what could be seen to happen between two moments.
fn audit(before: Village, after: Village, order: Order) {
  var moves = List<Payment>()
  for id, coin in after.ledger.coins {
    moves.extend(coin.history[before.ledger.coins[id].history.size..])
  }

  // Whatever was hoarded before a turn of the market is still there after it.
  if before.phase is :trading(_) and after.phase is :trading(_) {
    for id in 0..ledger.coin_count {
      if before.is_hoarded(id) { expect after.ledger.coins[id] == before.ledger.coins[id] }
    }
  }

  // Every payment is remembered by exactly as many coins as were paid.
  payments = Set.of(moves).keys()
  expect payments.size == after.ledger.payment_count - before.ledger.payment_count
  expect payments.all(payment => moves.count(move => move == payment) == payment.amount)

  for payment in payments {
    expect payment.day == before.day
    match payment.reason {
      :sale(good, _) => {
        :villager(buyer) = payment.from else panic("the toll box went shopping")
        :villager(seller) = payment.to else panic("the toll box made a sale")
        expect good == seller.good and payment.amount == before.stall(seller).price
        expect after.shopper(buyer).at == after.square.pitch_of(seller)
        expect after.household(buyer).kept(good) == before.household(buyer).kept(good) + 1
      }
      :toll => expect payment.to == :toll_box and after.phase == :resting
      :festival => expect payment.from == :toll_box and order == :hold_festival
      :repair => expect payment.from == :toll_box and order is :mend(_)
      :refund => expect payment.to == :toll_box and order == :call_off
    }
  }

  // While the market is open, goods leave a shelf or reach a cupboard only by being paid for.
  if before.phase is not :trading(_) or after.phase is not :trading(_) { return }
  sales = payments.filter(payment => payment.reason is :sale(_, _))
  for person in Person.all {
    sold = sales.count(sale => sale.to == :villager(person))
    bought = sales.count(sale => sale.from == :villager(person))
    expect after.stall(person).stock == before.stall(person).stock - sold
    expect Good.all.sum(good => after.household(person).kept(good))
      == Good.all.sum(good => before.household(person).kept(good)) + bought
  }
}

test "whatever the player does, coins remember just what happened" (
  seed: u16,
  orders: List<Order>,
) {
  var village = Village.new(seed)
  for order in orders.first_items(30) {
    for _ in 0..if order is :wait(phases) { phases } else { 1 } {
      before = copy village
      village.obey(order)
      audit(before, village, order)
    }
  }
}

// Tries to call a festival off, and checks the outcome against the news and the purses alone.
fn audit_call_off(before: Village) {
  var after = copy before
  latest = before.news.last_where(
    item => item.event is :festival_booked(_) | :festival | :festival_called_off(_)
  )

  some(:festival_booked(named)) = latest?.event else {
    if latest == News { day: before.day, event: :festival } {
      expect after.call_off_festival() fails :too_late
    } else {
      expect after.call_off_festival() fails :none_booked
    }

    expect bytes.encode(after) == bytes.encode(before)
    return
  }

  after.call_off_festival()
  audit(before, after, :call_off)
  refunds = named.filter_map(
    person => before.ledger.purse(:villager(person)).first_where(id => not before.is_hoarded(id))
  )
  expect after.ledger.purse(:toll_box) == before.ledger.purse(:toll_box) + refunds
  expect after.news.last()?.event == Event.festival_called_off(refunds.size)
  after.run_days(2)
  expect not after.news.any(item => item.day >= before.day and item.event == :festival)
}

test "at any moment, calling off takes just the coins that the musicians would spend next" (
  seed: u16,
  bookings: List<(Phases, Bool)>,
) {
  var village = Village.new(seed)
  for (phases, changes_mind) in bookings.first_items(8) {
    village.obey(:hold_festival)
    for _ in 0..phases {
      audit_call_off(village)
      village.advance()
    }

    if changes_mind { village.obey(:call_off) }
  }
}

test "the almanac's sales are the ones that the coins remember" {
  // With a market every day and no repairs, goods are scarce and prices climb.
  var village = Village { ..Village.new(1), market_days: [true; week_days] }
  for _ in 0..112 {
    village.obey(:hold_festival)
    village.run_days(1)
  }

  spent = village.coin_moves().filter(payment => payment.reason is :sale(_, _))
  figures = village.almanac.last(112)
  expect spent.any(payment => payment.amount > 3)
  expect figures.sales == Set.of(spent).size and figures.coins_spent == spent.size
}

data Letdown { buyer: Person, seller: Person, miss: Miss }

// Replays a turn of the market one shopper at a time, and lists those who are seen to stand at a
// stall and get nothing. It reads no tally, and nobody's notes.
fn letdowns_between(before: Village, after: Village) -> List<Letdown> {
  var replay = copy before, order = copy Person.all[..], letdowns = List<Letdown>()
  replay.rng.shuffle(edit order)
  for buyer in order {
    (shelves, coins) = (replay.stalls, replay.coins(buyer))
    replay.take_turn(buyer)
    seller = replay.square.seller_at(replay.shopper(buyer).at) else continue
    shown = shelves[Int(seller)]
    offer = before.household(buyer).offer(seller.good, coins)
    if shown.stock == 0 and offer >= shown.price {
      letdowns.push(Letdown { buyer, seller, miss: :sold_out })
    } else if shown.stock > 0 and offer > 0 and replay.coins(buyer) == coins {
      letdowns.push(Letdown { buyer, seller, miss: :too_dear })
    }
  }

  expect replay.stalls == after.stalls and replay.shoppers == after.shoppers
  letdowns
}

// Checks each seller's count and sign against the letdowns of the latest market.
fn audit_signs(before: Village, after: Village, letdowns: [Letdown]) {
  for seller in Person.all {
    (was, now) = (before.stall(seller), after.stall(seller))
    here = letdowns.filter(letdown => letdown.seller == seller)
    expect now.tally.missed() == Set.of(here.map(letdown => letdown.buyer)).size

    if before.phase is not :trading(_) or after.phase != :resting {
      expect now.price == was.price
    } else if was.stock == 0 and here.any(letdown => letdown.miss == :sold_out) {
      expect now.price == min(was.price + 1, 9)
    } else if was.stock >= 4 or (was.stock > 0 and here.any(letdown => letdown.miss == :too_dear)) {
      expect now.price == max(was.price - 1, 1)
    } else {
      expect now.price == was.price
    }
  }
}

test "whatever the player does, counts and prices follow from the shoppers who were let down" (
  seed: u16,
  orders: List<Order>,
) {
  var village = Village.new(seed), letdowns = List<Letdown>()
  for order in orders.first_items(30) {
    for _ in 0..if order is :wait(phases) { phases } else { 1 } {
      before = copy village
      village.obey(order)
      if order is :wait(_) and village.phase is :trading(turns) {
        if turns == 0 { letdowns.clear() } else { letdowns += letdowns_between(before, village) }
      }

      audit_signs(before, village, letdowns)
    }
  }
}

// How a shopper's turn at a stall ended. At a bare shelf, they're `short` if they wouldn't have
// paid.
type Visit = bought | penniless | not_wanted | too_dear | turned_away | short

// Replays a market in the first week of a village that's left alone, and follows one shopper.
fn visits(seed: Int, weekday: Weekday, seller: Person, buyer: Person) -> List<Visit> {
  var town = Village.new(seed), seen = List<Visit>()
  while (town.day, town.phase) != (Int(weekday), :trading(0)) { town.advance() }
  for _ in 0..market_turns {
    var order = copy Person.all[..]
    town.rng.shuffle(edit order)
    for person in order {
      before = copy town
      town.take_turn(person)
      if person == buyer and town.shopper(buyer).at == town.square.pitch_of(seller) {
        seen.push(visit_between(before, town, seller, buyer))
      }
    }
  }

  seen
}

fn visit_between(before: Village, after: Village, seller: Person, buyer: Person) -> Visit {
  (shown, offer) = (before.stall(seller), before.offer(buyer, seller.good))
  if after.coins(buyer) < before.coins(buyer) { return :bought }
  if before.coins(buyer) == 0 { return :penniless }
  if offer == 0 { return :not_wanted }
  if shown.stock > 0 { :too_dear } else if offer >= shown.price { :turned_away } else { :short }
}

// `test takings` in shopping.tests reads these markets for the sake of these shoppers. If a seed
// comes to play out differently, find another that shows the same thing, and use it in both.
test visits {
  2736, :tuesday, :edie, :ada  => [:bought, :turned_away]
  2148, :tuesday, :cleo, :bram => [:penniless, :turned_away]
  111, :saturday, :bram, :ivy  => [:bought, :too_dear]
  167, :saturday, :edie, :hal  => [:too_dear, :turned_away]
  167, :saturday, :edie, :jo   => [:bought, :turned_away]
  434, :saturday, :finn, :cleo => [:turned_away, :turned_away]
  164, :saturday, :finn, :ivy  => [:short]
}
