import ./testing/keys { esc, left, right, steps, up }
import ./testing/players { Player, future }
import ./testing/setup { step_until }

test "days pass by themselves, unless the game is paused" {
  var player = Player.new()
  player.wait(2500ms)
  expect player.press(" ").contains("Tue 2 Spring, year 1  market ······")
  player.wait(5s)
  expect player.press("..").contains("market ▪▪····")
}

test "the pace stops at either end" {
  var player = Player.new()
  expect player.press("+++++").contains("fastest") and player.press("-----").contains("slow")
}

test "= quickens the pace as + does, even while the game is paused" {
  var player = Player.new()
  _ = player.press(" .4")
  expect player.press("= ").lines()[0].trim().ends_with(" ▸▸▸ fast")
}

test "Enter picks a stall up and swaps it with another, and time waits meanwhile" {
  var player = Player.new()
  before = copy player.game.village.square
  expect player.press("\r").contains("Choose a pitch for Ada's stall")
  player.wait(5s)
  expect player.press(left + "\r").contains("No stall can stand on the well.")
  _ = player.press(right + up + "\r")
  town = player.game.village
  expect town.square.pitch_of(:ada) == before.pitch_of(:dov)
  expect town.square.pitch_of(:dov) == before.pitch_of(:ada)
  expect town.day == 0 and player.game.is_running()
}

test "the key for one step waits too while a stall is being carried" {
  var player = Player.new()
  expect player.press("\r...").contains("Mon 1 Spring, year 1  at work")
  _ = player.press(esc)
  expect player.press(".").contains("Mon 1 Spring, year 1  nightfall")
}

test "Esc leaves a stall where it was" {
  var player = Player.new()
  _ = player.press("\r" + up + esc)
  expect player.game.village.square == App.new(1).village.square and player.game.carried is none
}

test "picking a stall up, and leaving it or putting it back, changes nothing at any time of day" {
  var player = Player.new()
  _ = player.press(steps(each(0, 5, 10)))
  before = copy player.game.village
  _ = player.press(each("\r", "\r{up}{esc}", "\r{left}\r", "\r\r"))
  expect future(player.game.village) == future(before)
}

test "m goes through the coins in the selected purse" {
  var player = Player.new()
  expect player.screen().contains("◆ The Bent Penny")
  expect player.press("m").contains("◆ The Lucky Penny")
  expect player.press("m").contains("◆ The Bent Penny")
  screen = player.press(left + "mm")
  expect screen.contains("●◆●●") and screen.contains("In the toll box")
  expect player.press(left + "m").contains("There's no coin here to mark.")
}

test "the digits set the market days" {
  var player = Player.new()
  expect player.press("12").contains("1[Mon] 2 Tue  3 Wed  4 Thu  5 Fri  6[Sat] 7 Sun")
  expect player.press(".").contains("Mon 1 Spring, year 1  market")
}

test "r repairs the selected stall" {
  var player = Player.new()
  step_until(edit player.game, town => town.stall(:ada).condition() != :sound)
  player.game.turn_to(:market)
  player.game.mark(player.game.village.ledger.purse(:toll_box)[0])
  expect player.press("r").contains("is paid to repair Ada's stall.")
  expect player.game.village.stall(:ada).condition() == :sound
  expect player.screen().lines().any(line => line.contains("Box  → ") and line.contains("repairs"))
}

test "f says what it costs if the box is short, and r that the well is no stall" {
  var player = Player.new()
  expect player.press(" f" + steps(15)).contains("Wed 3 Spring")
  expect player.press("f").contains("That costs 4p, and the toll box holds 1p.")
  expect player.press(left + "r").contains("There's no stall here to repair.")
}

test "the market page says how trade stands, and what might help" {
  var player = Player.new()
  step_until(edit player.game, town => town.day == 7)
  screen = player.screen()
  expect screen.contains("sluggish 62%  coins ×2.8")
  expect screen.contains("6 coins lie idle in the toll box.")
}
