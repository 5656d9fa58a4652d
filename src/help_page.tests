import ./testing/players { Player }

test "the help fits the smallest window" {
  var player = Player.new()
  screen = player.press("?")
  expect screen.contains("The baker needs eggs") and screen.contains("faster and slower")
  expect screen.contains("x       call it off before it opens")
  expect screen.contains("s       save now") and not screen.contains("…")
}
