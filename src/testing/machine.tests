// Runs the real main on a simulated machine, with a terminal of 80 by 24.
import extra/tui
import server/scenarios { HostProcess, main_host, start_command, wait }
import ../main

pub fn at_home(scene: fn()) {
  scenarios.run(main.main, autostart: false, settings: ["HOME=home"], () => {
    main_host().edit_disk(disk => for folder in ["home", "d"] { disk.folders[folder] = true })
    scene()
  })
}

pub fn launch(arguments: Str) -> HostProcess {
  game = start_command(arguments, has_terminal: true)
  wait(1s)
  game
}

// A new game in this file, paused on the market before its first step.
pub fn begin(seed: Int, file: Str = "v") -> HostProcess {
  game = launch("--seed {seed} --village {file}")
  _ = press(game, "\r ")
  game
}

pub fn screen(game: HostProcess) -> Text {
  var pane = tui.Pane.new(80, 24, 0)
  _ = pane.push(game.terminal_output().bytes)
  pane.frame(0).text()
}

// Returns the screen after these keys.
pub fn press(game: HostProcess, keys: Str) -> Text {
  game.type_text(keys)
  wait(500ms)
  screen(game)
}
