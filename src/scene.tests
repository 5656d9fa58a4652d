import ./testing/players { Player }
import ./testing/setup { step_until }

test "the square shows every stall with its price, shelf, cupboard and purse" {
  var player = Player.new()
  screen = player.screen()
  expect screen.count("bread  1p") == 2 and screen.count("│■■■____│") == 10
  expect screen.count("●●     :)") == 9 and screen.count("◆●     :)") == 1
  expect screen.contains("Ada  ▂▂▂▂")
}

test "the marked coin leaves a trail, and the sidebar lists its payments" {
  var player = Player.new()
  expect not player.screen().contains("•")
  step_until(edit player.game, town => not town.ledger.coins[0].history.is_empty())
  screen = player.screen()
  expect screen.contains("•••") and screen.contains("Has paid in 1 sale")
  expect screen.contains("Spr 2  Ada  → Dov  eggs")
}
