// follow-one-coin [--seed N]
//
// Runs the village on the terminal until the player quits.
import cli
import io
import screen_io { ScreenIo }
import terminal
import extra/term_ui as ui
import ./app { App }
import ./ledger { Coin, Ledger }
import ./stall { Stall }
import ./view
import ./village { Village }

// Anywhere in the program, coins move only in these four ways.
claim never uses Coin.hand_over except [Ledger.pay]

claim never uses Ledger.pay except [
  Village.sell,
  Village.collect_toll,
  Village.book_festival,
  Village.repair,
]

// Sales are made or missed only in a shopper's turn.
claim never uses Village.sell except [Village.take_turn]
claim never uses Stall.miss_sale except [Village.take_turn]

// Tend a village market with very few coins, and follow one on its travels.
data Options {
  seed: u32?,  // start in the same village as an earlier game
}

Options is cli.Cli { seed as "--seed N" }

// How long the program has to finish after a signal such as SIGTERM.
const time_to_stop = 5s

// Takes over the terminal, runs the view until it ends, and then puts the terminal back.
fn run_on_screen(edit app: App) -> ui.Ending {
  (ending, received) = terminal.full_screen(time_to_stop, screen => with ScreenIo = screen.io() {
    ui.run(
      edit app,
      ui.Options { uses_mouse: false, uses_alt: false },
      (edit draft, edit provider) => with ui.View = edit provider { view.show(edit draft, none) },
    )
  })

  // If a signal stopped the program, it exits by that signal once main has returned.
  if received is some(signal) { Signals.exit_with_signal(signal) }
  ending
}

fn main() -> u8 {
  options = cli.read<Options>("follow-one-coin") catch e { return cli.report(e) }
  seed: Int = options.seed else Random.below(100_000)
  var app = App.new(seed)
  ending = run_on_screen(edit app) catch e {
    return io.report(1, "follow-one-coin: can't use the terminal: {e}")
  }

  match ending {
    :quit => {
      Console.print("To start this village again, use --seed {seed}.")
      0
    }
    :interrupted => 130  // as a shell reports Ctrl-C
  }
}
