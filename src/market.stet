// A market day: where shoppers go, and what happens when they get there.
part of village

// A shopper will walk this many pitches farther for something that has run out than for a spare.
const detour_for_a_lack = 4

// What a shopper is doing, and at whose stall. `wait` means that they want something, but can't
// see a way to get it.
pub type Errand = buy(Person) | look(Person) | wait | done

fn Village.open_market(edit self) {
  for edit seller in @stalls { seller.open() }
  @phase = :trading(0)
}

fn Village.close_market(edit self) {
  for edit seller in @stalls { seller.close() }
  @update_nerves()
  @wear_stalls()
  @collect_toll()
  @send_everyone_home()
}

fn Village.send_everyone_home(edit self) {
  for person in Person.all { @shoppers[Int(person)].go_home(@square.pitch_of(person)) }
}

fn Village.offer(self, buyer: Person, good: Good) -> Size {
  @household(buyer).offer(good, @coins(buyer))
}

pub fn Village.errand(self, buyer: Person) -> Errand {
  // Nobody sets out to buy from a stall that they've never visited.
  claim if result is :buy(seller) { @shopper(buyer).note(seller) is not none }

  // It's the best that they know of, and they don't give up while they know of one that would do.
  claim if result is :buy(seller) {
    @shopper(buyer).best_stall(seller.good, @offer(buyer, seller.good), @square, @day) == seller
  }

  claim if result is :wait | :done {
    every good: Good {
      @shopper(buyer).best_stall(good, @offer(buyer, good), @square, @day) is none
    }
  }

  // They go to look at a rival of their usual seller only if it's nearer, or they've seen their
  // usual seller lately.
  claim every usual: Person {
    if result is :look(rival)
        and rival != usual
        and rival.good == usual.good
        and buyer.usually_buys_from(usual) {
      at = @shopper(buyer).at
      distance(at, @square.pitch_of(rival)) < distance(at, @square.pitch_of(usual))
        or @shopper(buyer).has_seen_lately(usual, @day)
    }
  }

  home = @household(buyer)
  walker = @shopper(buyer)
  wanted = Good.all.filter(good => @offer(buyer, good) > 0)
  nearest = wanted
    .filter_map(good => walker.best_stall(good, @offer(buyer, good), @square, @day))
    .min_by(
      seller => distance(walker.at, @square.pitch_of(seller))
        + if home.kept(seller.good) == 0 { 0 } else { detour_for_a_lack }
    )

  // A search for something that has run out comes before buying a spare.
  if nearest is some(seller) and home.kept(seller.good) == 0 { return :buy(seller) }
  lacking = wanted.filter(good => home.kept(good) == 0)
  if walker.stall_to_try(lacking, @square, @day) is some(seller) { return :look(seller) }
  if nearest is some(seller) { return :buy(seller) }
  if walker.stall_to_try(wanted, @square, @day) is some(seller) { return :look(seller) }
  if home.lacks().is_empty() { :done } else { :wait }
}

// Where a buyer is headed depends only on the day, the layout, and their own place, notes,
// household and purse. Every price and shelf may differ, and so may all that the others know.
pub proof fn errand_uses_only_what_is_known(a: Village, b: Village, buyer: Person) {
  require a.day == b.day and a.square == b.square and a.shopper(buyer) == b.shopper(buyer)
  require a.household(buyer) == b.household(buyer) and a.coins(buyer) == b.coins(buyer)

  claim a.errand(buyer) == b.errand(buyer)

  // The buyer wants the same goods in both, and knows the same best stall for each.
  prove every good: Good { a.offer(buyer, good) == b.offer(buyer, good) }

  wanted = Good.all.filter(good => a.offer(buyer, good) > 0)
  prove wanted == Good.all.filter(good => b.offer(buyer, good) > 0)
  walker = a.shopper(buyer)
  prove wanted.filter_map(good => walker.best_stall(good, a.offer(buyer, good), a.square, a.day))
    == wanted.filter_map(good => walker.best_stall(good, b.offer(buyer, good), b.square, b.day))
}

// The shopper has walked at most one pitch, and any new note is today's price where they now stand.
spec fn walks_and_looks(before: Village, after: Village, buyer: Person) -> Bool {
  (was, now) = (before.shopper(buyer), after.shopper(buyer))
  distance(was.at, now.at) <= 1 and every seller: Person {
    now.note(seller) == was.note(seller)
      or (now.at == before.square.pitch_of(seller)
        and now.note(seller) is some(note)
        and note.day == before.day
        and note.price == before.stall(seller).price)
  }
}

spec fn marks(town: Village, seller: Person, buyer: Person) -> (Bool, Bool) {
  tally = town.stall(seller).tally
  (tally.sold_out[Int(buyer)], tally.too_dear[Int(buyer)])
}

// No missed sale is forgotten, and whoever is newly marked as missed now stands at that stall.
spec fn marks_only_visitors(before: Village, after: Village) -> Bool {
  every seller: Person {
    every buyer: Person {
      (was, now) = (marks(before, seller, buyer), marks(after, seller, buyer))
      was == now
        or (was.0 <= now.0
          and was.1 <= now.1
          and after.shopper(buyer).at == before.square.pitch_of(seller))
    }
  }
}

// The shopper hasn't moved, taken a note or been marked as missed.
spec fn is_as_before(before: Village, after: Village, buyer: Person) -> Bool {
  after.shopper(buyer) == before.shopper(buyer)
    and every seller: Person { marks(after, seller, buyer) == marks(before, seller, buyer) }
}

spec fn keeps_toll_and_prices(before: Village, after: Village) -> Bool {
  after.toll() == before.toll()
    and every person: Person { after.stall(person).price == before.stall(person).price }
}

// Whatever has left a shelf is counted as sold there, and is now in somebody's cupboard.
spec fn accounts_for_goods(before: Village, after: Village) -> Bool {
  every seller: Person {
    (was, now) = (before.stall(seller), after.stall(seller))
    was.stock - now.stock == now.tally.sold - was.tally.sold
  } and every good: Good { items(after, good) == items(before, good) }
}

spec fn items(town: Village, good: Good) -> Int {
  Person.all.sum(
    person => town.household(person).kept(good)
      + if person.good == good { town.stall(person).stock } else { 0 }
  )
}

proof fn turn_accounts_for_goods(start: Village, before: Village, after: Village, buyer: Person) {
  require accounts_for_goods(start, before)
  require is_no_sale(before, after) or any seller: Person { is_sale(before, after, buyer, seller) }

  claim accounts_for_goods(start, after)
}

// The order changes with each turn, so that nobody always gets the last loaf.
fn Village.trade(edit self) {
  claim keeps_toll_and_prices(old self, self)
  claim ledger.keeps_histories(old @ledger, @ledger)
  claim every buyer: Person { walks_and_looks(old self, self, buyer) }
  claim marks_only_visitors(old self, self)
  claim every buyer: Person { Village.take_turn(_, buyer) called }
  claim accounts_for_goods(old self, self)

  var order = copy Person.all[..]
  @rng.shuffle(edit order)
  proof permutation_distinct(order, Person.all, person => person)
  for at, buyer in order {
    // The claims hold for those who have had their turn.
    invariant every person: Person { walks_and_looks(old self, self, person) }
    invariant marks_only_visitors(old self, self)
    invariant accounts_for_goods(old self, self)
    invariant every person in order[..at] { Village.take_turn(_, person) called }

    // Nobody has two turns, so those who are still to come are as they were.
    invariant every person: Person {
      order[..at].has(person) or is_as_before(old self, self, person)
    }

    prove not order[..at].has(buyer)
    spec before = self
    @take_turn(buyer)
    prove every other: Person { other == buyer or is_as_before(before, self, other) }
    proof turn_accounts_for_goods(old self, before, self, buyer)
  }
}

fn Village.take_turn(edit self, buyer: Person) {
  claim keeps_toll_and_prices(old self, self)
  claim ledger.keeps_histories(old @ledger, @ledger)

  // A seller notices a shopper who stands at their stall and is let down, whatever came before.
  // Nobody else is marked as missed, and no mark is lost.
  claim every seller: Person {
    (was, now) = ((old self).stall(seller), @stall(seller))
    offer = (old self).offer(buyer, seller.good)
    is_visiting = seller != buyer and @shopper(buyer).at == @square.pitch_of(seller)
    is_turned_away = is_visiting and was.stock == 0 and offer >= was.price
    is_put_off = is_visiting and was.stock > 0 and offer > 0 and now.stock == was.stock
    every i in 0..person_count {
      now.tally.sold_out[i] == (was.tally.sold_out[i] or (i == Int(buyer) and is_turned_away))
        and now.tally.too_dear[i] == (was.tally.too_dear[i] or (i == Int(buyer) and is_put_off))
    }
  }

  // They take one step on their errand, or toward home if they have none.
  spec target = if (old self).errand(buyer) is :buy(owner) | :look(owner) { owner } else { buyer }
  claim @shopper(buyer).at == (old self).shopper(buyer).at.step_toward(@square.pitch_of(target))

  // They note just the stall where they then stand, as they found it. Nobody else learns a thing.
  claim every seller: Person {
    shown = (old self).stall(seller)
    @shopper(buyer).note(seller)
      == if seller != buyer and @shopper(buyer).at == @square.pitch_of(seller) {
        some(Note { day: @day, price: shown.price, is_sold_out: shown.stock == 0 })
      } else {
        (old self).shopper(buyer).note(seller)
      }
  }

  claim every other: Person {
    other == buyer or @shopper(other) == (old self).shopper(other)
  }

  // They buy there just if their notes then make it the best stall. Otherwise nothing changes
  // hands.
  claim if @square.seller_at(@shopper(buyer).at) is some(seller)
      and seller != buyer
      and @shopper(buyer)
          .best_stall(seller.good, (old self).offer(buyer, seller.good), @square, @day)
        == seller {
    is_sale(old self, self, buyer, seller)
  } else {
    is_no_sale(old self, self)
  }

  goal = match @errand(buyer) {
    :buy(seller) | :look(seller) => seller
    :wait | :done => buyer
  }

  @shoppers[Int(buyer)].walk_toward(@square.pitch_of(goal))
  if @square.seller_at(@shopper(buyer).at) is some(seller) and seller != buyer {
    @visit(buyer, seller)
  }
}

// Shoppers stop at every stall that they pass, and buy there if they know of nowhere better.
fn Village.visit(edit self, buyer: Person, seller: Person) {
  proved require buyer != seller and @shopper(buyer).at == @square.pitch_of(seller)

  claim keeps_toll_and_prices(old self, self)
  claim ledger.keeps_histories(old @ledger, @ledger)
  claim if @shopper(buyer)
        .best_stall(seller.good, (old self).offer(buyer, seller.good), @square, @day)
      == seller {
    is_sale(old self, self, buyer, seller)
  } else {
    is_no_sale(old self, self)
  }

  @shoppers[Int(buyer)].look(@square, @stalls, @day)
  offer = @offer(buyer, seller.good)
  shown = @stall(seller)
  if offer == 0 { return }
  if shown.stock > 0 and @shopper(buyer).best_stall(seller.good, offer, @square, @day) == seller {
    return @sell(buyer, seller)
  }

  if shown.stock > 0 {
    @stalls[Int(seller)].miss_sale(buyer, :too_dear)
  } else if offer >= shown.price {
    @stalls[Int(seller)].miss_sale(buyer, :sold_out)
  }
}

// One item has gone from the shelf to the cupboard, the price on the sign has gone the other way,
// and the seller has counted it. No other goods or coins have moved.
spec fn is_sale(before: Village, after: Village, buyer: Person, seller: Person) -> Bool {
  price = before.stall(seller).price
  every person: Person {
    after.stall(person).stock == before.stall(person).stock - Int(person == seller)
      and after.stall(person).tally.sold == before.stall(person).tally.sold + Int(person == seller)
      and gain(before, after, person)
        == (if person == seller { price } else if person == buyer { -price } else { 0 })
      and every good: Good {
        after.household(person).kept(good)
          == before.household(person).kept(good) + Int(person == buyer and good == seller.good)
      }
  }
}

spec fn is_no_sale(before: Village, after: Village) -> Bool {
  identical(after.ledger, before.ledger)
    and after.households == before.households
    and every person: Person {
      after.stall(person).stock == before.stall(person).stock
        and after.stall(person).tally.sold == before.stall(person).tally.sold
    }
}

fn Village.sell(edit self, buyer: Person, seller: Person) {
  // The buyer is at someone else's stall, and can pay without touching their hoard.
  proved require buyer != seller and @shopper(buyer).at == @square.pitch_of(seller)
  proved require @stall(seller).price <= @coins(buyer) - @household(buyer).mood().hoard

  // There's an item on the shelf, and room for it in the cupboard.
  proved require @stall(seller).stock > 0
  proved require @household(buyer).kept(seller.good) < household.max_kept

  // One item goes one way, and the price on the sign goes the other.
  claim is_sale(old self, self, buyer, seller)
  claim keeps_toll_and_prices(old self, self)
  claim ledger.keeps_histories(old @ledger, @ledger)

  // The coins that are paid weren't hoarded, and they remember this sale as it happened.
  spec asked = (old self).stall(seller).price
  spec spare = (old self).coins(buyer) - (old self).household(buyer).mood().hoard - asked
  claim every id in 0..coin_count {
    if (old self).is_hoarded(id) { @ledger.coins[id].holder == (old @ledger).coins[id].holder }
  }

  claim is_one_payment(
    old self,
    self,
    :villager(buyer),
    :villager(seller),
    asked,
    :sale(seller.good, spare == 0),
  )

  price = @stall(seller).price
  hoard = @household(buyer).mood().hoard
  reason = Reason.sale(seller.good, is_clinched: @coins(buyer) == hoard + price)
  @ledger.pay(@day, :villager(buyer), :villager(seller), price, reason, hoard)
  @stalls[Int(seller)].sell_one()
  @households[Int(buyer)].put_away(seller.good)
  @almanac.record_sale(price)
}
