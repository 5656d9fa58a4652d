// These follow shoppers through real markets, to see where they buy and which sales are missed.
import ./calendar
import ./folk { Person }
import ./square { distance }
import ./testing/players { Player }
import ./testing/setup { select, step_until, take_steps }
import ./village

// A new game that has been given no orders, at this phase of this date in its first spring.
fn left_alone(seed: Int, date: Size, phase: village.Phase) -> Player {
  var player = Player.new(seed: seed)
  step_until(edit player.game, town => town.day + 1 == date and town.phase == phase)
  player
}

// Selects a seller, and returns what the sidebar says of their shelf and tally.
fn Player.takings(edit self, seller: Person) -> Text {
  select(edit @game, @game.village.square.pitch_of(seller))
  screen = @screen()
  shelf = screen.find_bytes(" to sell at ") else panic("no shelf is described")
  tally = screen.find_bytes("Sold ") else panic("no tally is shown")
  [shelf - 1, tally].map(at => screen[at..].cut('\n').0.trim()).join(". ")
}

fn takings(seed: Int, weekday: calendar.Weekday, phase: village.Phase, seller: Person) -> Text {
  var player = left_alone(seed, Int(weekday) + 1, phase)
  player.takings(seller)
}

test takings {
  2736, :tuesday, :trading(6), :edie => "0 to sell at 1p. Sold 5, missed 4"
  2736, :tuesday, :resting, :edie    => "0 to sell at 2p. Sold 5, missed 4"
  // Bram came with no coins, was paid, and then found her sold out.
  2148, :tuesday, :resting, :cleo    => "0 to sell at 2p. Sold 5, missed 1"
  // Ivy bought a loaf, and later found another too dear.
  111, :saturday, :resting, :bram    => "1 to sell at 1p. Sold 3, missed 1"
  // Hal found her too dear, and later sold out. Jo bought one, and was turned away for a second.
  167, :saturday, :resting, :edie    => "0 to sell at 3p. Sold 4, missed 2"
  // Cleo was turned away twice.
  434, :saturday, :resting, :finn    => "0 to sell at 3p. Sold 3, missed 1"
  // Ivy reached the bare shelf with less than the price on the sign.
  164, :saturday, :resting, :finn    => "0 to sell at 2p. Sold 3, missed 0"
}

// The price that the buyer remembers there, and how many pitches away it is.
fn Player.deal(self, buyer: Person, seller: Person) -> Text {
  walker = @game.village.shopper(buyer)
  price = walker.note(seller).map(note => "{note.price}p") else "unseen"
  "{price}, {distance(walker.at, @game.village.square.pitch_of(seller))} away"
}

test "Gus passes Edie by, and walks three pitches to save a coin" {
  var player = left_alone(109, 6, :trading(5))
  expect player.deal(:gus, :edie) == "2p, 0 away" and player.deal(:gus, :finn) == "1p, 3 away"
  expect player.takings(:edie) == "2 to sell at 2p. Sold 2, missed 2"
  expect player.game.village.coins(:gus) == 4
}

test "Jo sets off for the baker who was cheaper when last seen" {
  var player = left_alone(1557, 13, :trading(1))
  expect player.deal(:jo, :ada) == "2p, 1 away" and player.deal(:jo, :bram) == "1p, 4 away"
  take_steps(edit player.game, 1)
  expect player.takings(:ada).ends_with("at 1p. Sold 3, missed 0")
  expect player.deal(:jo, :ada).starts_with("2p") and player.deal(:jo, :bram) == "1p, 3 away"
  expect player.game.village.coins(:jo) == 2
    and player.game.village.household(:jo).kept(:bread) == 0
}

fn Player.has_paid(self, buyer: Person, seller: Person) -> Bool {
  town = @game.village
  town.ledger.coins
    .flat_map(coin => coin.history.value)
    .any(
      payment => payment.day == town.day
        and payment.from == :villager(buyer)
        and payment.to == :villager(seller)
    )
}

test "at the same price and distance, Hal buys from his usual baker" {
  var player = left_alone(244, 6, :trading(4))
  expect player.deal(:hal, :ada) == "1p, 1 away" and player.deal(:hal, :bram) == "1p, 1 away"
  take_steps(edit player.game, 1)
  expect player.takings(:bram).ends_with("Sold 2, missed 0") and player.has_paid(:hal, :bram)
  expect player.takings(:ada).ends_with("Sold 4, missed 0")
}

test "Dov tries his usual brewer, who is second by name" {
  var player = left_alone(2, 2, :trading(0))
  expect player.deal(:dov, :ivy) == "unseen, 1 away" and player.deal(:dov, :jo) == "unseen, 1 away"
  take_steps(edit player.game, 1)
  expect player.takings(:jo).ends_with("Sold 2, missed 0") and player.has_paid(:dov, :jo)
  expect player.takings(:ivy).ends_with("Sold 0, missed 0")
}

test "Ivy tries her usual woodcutter, who is first by name" {
  var player = left_alone(1, 2, :trading(0))
  expect player.deal(:ivy, :gus) == "unseen, 1 away" and player.deal(:ivy, :hal) == "unseen, 1 away"
  take_steps(edit player.game, 1)
  expect player.takings(:gus).ends_with("Sold 1, missed 0") and player.has_paid(:ivy, :gus)
}
