// Plays a game through the view, with no terminal.
import extra/term_ui as ui
import ../app { App }
import ../calendar
import ../keyboard
import ../ledger { Coin }
import ../view
import ../village { Village }
import ../village_file { VillageFile }

// How often the game's clock ticks.
pub const tick = 50ms

// In the village of seed 1, the cursor starts on Ada, with the well on her left and Dov above her.
pub data Player { game: App, session: ui.Session, file: VillageFile? = none }

// A new game that has just left its help, and is running.
pub fn Player.new(seed: Int = 1) -> Player {
  var player = Player { game: App.new(seed), session: ui.Session.new((80, 24)) }
  _ = player.press("\r")
  player
}

// A paused game that's kept in the file v, and hasn't been saved yet. It needs a fake disk.
pub fn kept_game() -> Player {
  var player = Player.new()
  player.file = village_file.open("v", must_be_new: true).0
  _ = player.press(" ")
  player
}

pub fn Player.screen(edit self) -> Text {
  edit game = @game
  file = @file
  @session
    .render((edit provider) => with ui.View = edit provider { view.show(edit game, file) })
    .text()
}

// Returns the screen after these keys.
pub fn Player.press(edit self, keys: Str) -> Text {
  @session.send_keys(keyboard.keep_apart(keys).utf8_lossy())
  @screen()
}

pub fn Player.wait(edit self, time: Duration) {
  for _ in 0..time.ms() / tick.ms() {
    @session.advance(tick)
    _ = @screen()
  }
}

// Villages have no `==`, so they're compared by their coins' histories four weeks on.
pub fn future(take town: Village) -> List<Coin> {
  end = town.day + calendar.season_days
  while town.day < end { town.advance() }
  town.ledger.coins
}
