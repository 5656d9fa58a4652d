import ./testing/keys { steps, way_to }
import ./testing/players { Player }
import ./testing/setup { step_until }

test "the square shows every stall with its price, shelf, cupboard and purse" {
  var player = Player.new()
  screen = player.screen()
  expect screen.count("bread  1p") == 2 and screen.count("│■■■____│") == 10
  expect screen.count("●●     :)") == 9 and screen.count("◆●     :)") == 1
  expect screen.contains("Ada  ▂▂▂▂")
}

test "the marked coin leaves a trail, and the sidebar lists its payments" {
  var player = Player.new()
  expect not player.screen().contains("•")
  step_until(edit player.game, town => not town.ledger.coins[0].history.is_empty())
  screen = player.screen()
  expect screen.contains("•••") and screen.contains("Has paid in 1 sale")
  expect screen.contains("Spr 2  Ada  → Dov  eggs")
}

test "hoarded coins are drawn hollow, and the sidebar agrees" {
  var player = Player.new(seed: 4)
  screen = player.press(" " + steps(45) + way_to(:dov, 4))
  expect screen.contains("Sat 13 Spring") and screen.contains("◇○●    :(")
  expect screen.contains("Dov, egg seller  nervous") and screen.contains("Has 3p, and hoards 2p")
  expect screen.contains("The Bent Penny") and screen.contains("Hoarded by Dov, 4 days")
}

test "a purse that's too full to draw gives its count, and nobody hoards more than they have" {
  var player = Player.new()
  screen = player.press(" " + steps(104))
  expect screen.contains("9  ●●● :|") and player.game.village.coins(:dov) == 9
  expect screen.contains("Ada, baker  nervous") and screen.contains("Has 1p, and hoards 1p")
}
