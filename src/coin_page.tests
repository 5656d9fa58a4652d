import bytes
import ./ledger { Holder, Payment }
import ./testing/forgery { ForgedLedger }
import ./testing/keys { down, end_key, esc, steps, up }
import ./testing/players { Player }
import ./testing/setup { step_until }

test "any coin can be marked from the list, and time waits meanwhile" {
  var player = Player.new()
  expect player.press("c" + down.repeat(23)).contains("The Wishing Penny")
  player.wait(5s)
  expect player.press("\r").contains("◆ The Wishing Penny") and player.game.village.day == 0
  expect player.press("c" + up + esc).contains("◆ The Wishing Penny")
}

test "a history gives a coin's share of a payment, and m marks the selected coin" {
  var player = Player.new()
  coins = player.press(" " + steps(22) + "c")
  expect coins.contains("The Bent Penny") and coins.contains("Y1 Spr 6  Edie → Gus  wood, 1 of 2p")
  expect player.press(down + "m").contains("◆ The Lucky Penny") and player.game.page == :market
}

test "a long history scrolls back to the coin's first holder" {
  var player = Player.new()
  step_until(edit player.game, town => town.ledger.coins[1].history.size >= 20)
  player.game.turn_to(:market)
  expect not player.press("c" + down).contains("First held")
  expect player.press("\t{end_key}").contains("First held by Ada")
}

// The village that test/years.py plays.
fn busy_game(years: Size) -> Player {
  var player = Player.new()
  _ = player.press(" 147")
  edit game = player.game
  across = List.filled(4, (1, 0))
  tour = [(-4, -2)] + across + [(0, 1)] + List.filled(4, (-1, 0)) + [(0, 1)] + across
  for _ in 0..4 * years {
    for (columns, rows) in tour {
      if game.page != :market { break }
      for _ in 0..columns.abs() { game.move_cursor(columns.sign(), 0) }
      for _ in 0..rows.abs() { game.move_cursor(0, rows.sign()) }
      game.repair()
      game.book_festival()
      for _ in 0..20 {
        if game.page == :market { _ = game.step() }
      }
    }

    game.turn_to(:market)
  }

  player
}

// The words in the right-hand panel of the page of coins, however they're broken into lines.
fn biography_in(screen: Str) -> Text {
  rows = screen.lines().filter_map(line => line.split_text("│").get(3))
  rows.join(" ").words().list().join(" ")
}

test "both of an old coin's counts show in full" {
  set_time_limit(120s)
  var player = busy_game(years: 50)
  expect biography_in(player.press("c"))
    .contains("Has paid in 4,077 sales, and clinched 1,091 where the buyer had no coin to spare.")
}

// A Village has to be forged through its bytes, since nothing else can make up a history.
data ForgedVillage { ledger: ForgedLedger, rest: bytes.Unknown }

ForgedVillage is bytes.Bytes

// A new game, but Ada and Cleo have passed the Bent Penny back and forth in this many sales.
fn with_counts(sales: Size, clinched: Size) -> Player {
  var player = Player.new()
  var progress = player.game.progress()
  var town = bytes.try_decode<ForgedVillage>(bytes.encode(progress.village)) else panic("no ledger")
  town.ledger.payment_count = sales
  edit coin = town.ledger.coins[0]
  for number in 1..=sales {
    to = Holder.villager(if number % 2 == 1 { :cleo } else { :ada })
    reason = ledger.Reason.sale(:baskets, number <= clinched)
    coin.history.push(Payment { number, day: 0, from: coin.holder, to, amount: 1, reason })
    coin.holder = to
  }

  progress.village = bytes.try_decode<Village>(bytes.encode(town)) else panic("a bad forgery")
  player.game = App.resume(progress)
  player
}

test "counts of any length up to six digits show in full, and no page is cut short" {
  set_time_limit(120s)
  counts = ["0", "10", "999", "1,000", "10,000", "999,999"]
  sales = each(counts)
  number = sales.replace(",", "").to_int() else panic("not a count")
  (clinched, shown) = each((0, "0"), (number, sales))
  var player = with_counts(number, clinched)
  (market, almanac, coins) = (player.screen(), player.press("a"), player.press("c"))
  expect market.contains("Has paid in {sales} sales")
  expect biography_in(coins).contains(
    "Has paid in {sales} sales, and clinched {shown} where the buyer had no coin to spare."
  )
  expect [market, almanac, coins].all(screen => not screen.contains("…"))
}
