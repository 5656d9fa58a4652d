// A Session runs the view with no terminal.

const up = "\x1b[A"
const down = "\x1b[B"
const right = "\x1b[C"
const left = "\x1b[D"

// In this village, the cursor starts on Ada, who has the well on her left and Dov above her.
type Player { game: App, session: ui.Session }

fn Player.new(size: (Int, Int) = (80, 24)) -> Player {
  var player = Player { game: App.new(1), session: ui.Session.new(size) }
  _ = player.screen()
  player
}

fn Player.screen(edit self) -> Text {
  edit game = @game
  @session.render((edit provider) => with ui.View = edit provider { show(edit game) }).text()
}

// Returns the screen after these keys.
fn Player.press(edit self, keys: Str) -> Text {
  @session.send_keys(keys, uses_alt: false)
  @screen()
}

fn Player.wait(edit self, time: Duration) {
  for _ in 0..time.ms() / tick.ms() {
    @session.advance(tick)
    _ = @screen()
  }
}

test "the square shows every stall with its price, shelf, cupboard and purse" {
  var player = Player.new()
  screen = player.screen()
  expect screen.count("bread  1p") == 2 and screen.count("│■■■____│") == 10
  expect screen.count("●●     :)") == 10 and screen.contains("Ada  ▂▂▂▂")
}

test "days pass by themselves, unless the game is paused" {
  var player = Player.new()
  player.wait(2500ms)
  expect player.press(" ").contains("Tue 2 Spring, year 1  market ······")
  player.wait(5s)
  expect player.press("..").contains("market ▪▪····")
}

test "the pace stops at either end" {
  var player = Player.new()
  expect player.press("+++++").contains("fastest") and player.press("-----").contains("slow")
}

test "the village waits while the window is too small" {
  var player = Player.new((79, 24))
  player.wait(5s)
  expect player.screen().contains("needs a window of 80 by 24") and player.game.village.day == 0
}

test "the arrows choose what the sidebar describes" {
  var player = Player.new()
  expect player.screen().contains("Ada, baker  calm")
  expect player.press(up + up).contains("Dov, egg seller")
  expect player.press(right).contains("An empty pitch")
  expect player.press(left + left + down).contains("The toll box  4p")
}

test "the sidebar shows only the prices that a villager has seen" {
  var player = Player.new()
  expect player.screen().contains("eggs    1  Cleo ?   Dov ?")
  expect player.press(" .....").contains("Cleo ?   Dov 1p")
}
