// These book festivals and call them off, by the keys. village.tests audits the same rules.
import ./folk { Person }
import ./story
import ./testing/keys { down, esc, left, steps }
import ./testing/players { Player }

const none_booked = "No festival is booked."
const too_late = "Too late to call it off."

fn Player.box(self) -> List<Text> {
  @game.village.ledger.purse(:toll_box).map(id => story.name(id))
}

// Returns the page of coins, with this one selected, and goes back to the market.
fn Player.look_up(edit self, name: Str) -> Text {
  _ = @press("c")
  while story.name(@game.browsed) != name { _ = @press(down) }
  page = @screen()
  _ = @press("c")
  page
}

test "x calls off a festival, and each musician pays back the coin that they'd spend next" {
  var player = Player.new()
  expect player.press(" f").contains("Ivy, Dov, Bram, Edie.")
  expect player.press("x").contains("The festival is called off. The toll box gets 4p back.")
  expect player.box() == ["Crooked Penny", "Bitten Penny", "Clipped Penny", "Old King Penny"]
  expect Person.all.all(person => player.game.village.coins(person) == 2)

  crooked = player.look_up("Crooked Penny")
  expect crooked.count("→") == 1 and crooked.contains("Ivy  → Box  refund")
  expect crooked.contains("Has paid in 0 sales")
  red = player.look_up("Red Penny")
  expect red.count("→") == 1 and red.contains("Box  → Ivy  music") and red.contains("With Ivy")
  expect player.press("...").contains("Tue 2 Spring, year 1  market ······ ")
}

test "another festival hires afresh, and only its own musicians pay back, once" {
  var player = Player.new()
  expect player.press(" fxf").contains("Jo, Ada, Finn, Hal.")
  expect player.look_up("Crooked Penny").contains("With Jo")
  _ = player.press("x")
  expect player.box() == ["Scratched Penny", "Bent Penny", "Sooty Penny", "Wedding Penny"]
  expect player.press("x").contains(none_booked) and player.box().size == 4
}

test "a festival that's called off on its own morning leaves an ordinary day" {
  var player = Player.new()
  expect player.press(" 2f..").contains("Tue 2 Spring, year 1  at work")
  _ = player.press("x")
  expect player.box().size == 4
  expect player.press(".").contains("Tue 2 Spring, year 1  nightfall")
}

test "it's too late for x from a festival's opening through its nightfall" {
  var player = Player.new()
  expect player.press(" f...x").contains(too_late) and player.box().is_empty()
  expect player.press(steps(11)).contains("nightfall") and player.press("x").contains(too_late)
  expect player.press(".").contains("Wed 3 Spring") and player.press("x").contains(none_booked)
}

test "refunds may take the box past eight coins, and then no toll is taken" {
  var player = Player.new()
  expect player.press(" " + steps(93)).contains("Tue 23 Spring, year 1  market ▪▪▪▪▪▪")
  expect player.box().size == 8 and player.press("f").contains("Ada, Cleo, Hal, Edie.")
  expect player.press(".").contains("nightfall") and player.box().size == 5
  expect player.press("x{left}").contains("The toll box  9p")
  expect player.press(steps(15)).contains("Sat 27 Spring, year 1  nightfall")
  expect player.box().size == 9
}

test "the news says what the box really got, when Hal has spent his fee or is hoarding it" {
  (before, after, kept) = each((4, 7, 0), (25, 0, 1))
  var player = Player.new()
  screen = player.press(" {steps(before)}f{steps(after)}x")
  expect screen.contains("The festival is called off. The toll box gets 3p back.")
  expect player.game.village.coins(:hal) == kept
}

test "x does nothing on other pages, or in a small window" {
  var player = Player.new()
  market = player.press(" f")
  for key in ["c", "a", "?", "q"] {
    page = player.press(key)
    expect player.press("x") == page and player.press(esc) == market
  }

  player.session.resize((60, 20))
  _ = player.press("x")
  player.session.resize((80, 24))
  expect player.screen() == market and player.box().is_empty()
  expect player.press("...").contains("festival ··········")
}
