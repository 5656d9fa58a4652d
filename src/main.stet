// follow-one-coin [--seed N] [--village FILE]
//
// Runs the village on the terminal until the player quits.
import cli
import io
import screen_io { ScreenIo }
import settings
import shlex
import system
import terminal
import extra/term_ui as ui
import ./app { App }
import ./keyboard { Keyboard }
import ./ledger { Coin, Ledger }
import ./output
import ./saving
import ./stall { Stall }
import ./view
import ./village { Village }
import ./village_file { VillageFile }

// Anywhere in the program, coins move only in these five ways.
claim never uses Coin.hand_over except [Ledger.pay]

claim never uses Ledger.pay except [
  Village.sell,
  Village.collect_toll,
  Village.book_festival,
  Village.call_off_festival,
  Village.repair,
]

// Sales are made or missed only in a shopper's turn.
claim never uses Village.sell except [Village.take_turn]
claim never uses Stall.miss_sale except [Village.take_turn]

// The only changes to the disk are a lock and a save.
claim never uses files except [files.read, io.lock, VillageFile.save]

// Tend a village market with very few coins, and follow one on its travels.
data Options {
  seed: u32?,          // start a new village from this seed, which is saved only with --village
  village: cli.File?,  // keep the village in FILE, instead of .follow-one-coin in HOME
}

Options is cli.Cli { seed as "--seed N", village as "--village FILE" }

// How long the program has to finish after a signal such as SIGTERM. If that runs out on a hung
// terminal, the runtime takes just over five seconds more, and the two must come to less than ten.
const time_to_stop = 4s

// What one run of the program plays. A game that has no `file` isn't saved.
data Sitting { game: App, file: VillageFile?, parting_line: Text }

type StartFailure = no_home | file_refused(path: Path, reason: Text)

fn main() -> u8 {
  options = cli.read<Options>("follow-one-coin") catch e { return cli.report(e) }
  var sitting = sitting_for(options) catch failure { return report_start_failure(failure) }
  ending = play_on_terminal(edit sitting.game, sitting.file) catch e {
    return io.report(1, "follow-one-coin: can't use the terminal: {e}")
  }

  report_ending(sitting, ending)
}

fn sitting_for(options: Options) -> Sitting {
  if options.village is some(chosen) {
    return sitting_kept_in(chosen.path(), options.seed, way_back_to(chosen))
  }

  if options.seed is some(seed) {
    parting_line = "To start this village again, use --seed {seed}."
    return Sitting { game: App.new(seed), file: none, parting_line }
  }

  // An empty HOME is invalid, and names no folder either.
  path = (settings.path("HOME/.follow-one-coin") catch _ { none }) else fail StartFailure.no_home
  sitting_kept_in(path, none, "To come back to this village, start the game with no options.")
}

fn sitting_kept_in(path: Path, seed: u32?, parting_line: Str) -> Sitting {
  (game, file) = resume_or_start(path, seed) catch trouble {
    fail StartFailure.file_refused(path, trouble.reason)
  }

  Sitting { game, file, parting_line }
}

fn resume_or_start(path: Path, seed: u32?) -> (App, VillageFile) {
  (file, found) = village_file.open(path, must_be_new: seed is not none)
  if found is some(progress) { return (App.resume(progress), file) }
  game = App.new(seed else Random.below(100_000))

  // With no terminal the game is about to fail, and shouldn't leave a village behind.
  if Terminal.is_terminal(:input) and Terminal.is_terminal(:output) { file.save(game.progress()) }
  (game, file)
}

fn way_back_to(file: cli.File) -> Text {
  // A File's own text is no good here, since it escapes some bytes.
  bytes = file.setting().exact_bytes()
  name = bytes.utf8() else return "To come back to this village, use the same --village option."
  folder = if name.starts_with("-") { "./" } else { "" }
  "To come back to this village, use --village {shlex.quote("{folder}{name}")}"
}

// Takes over the terminal until the game ends, and then puts it back.
fn play_on_terminal(edit game: App, file: VillageFile?) -> ui.Ending {
  (ending, received) = with output.Backlog = output.BacklogState.new(),
      Stdout = output.Interruptible {} {
    terminal.full_screen(time_to_stop, screen => {
      view_ending = run_view(edit game, file, screen)

      // The page that asks whether to leave makes its own save, and this one is for any other
      // ending. It comes before the terminal is put back, so a second Ctrl-C can't cut it off.
      if view_ending == :interrupted { _ = as_cleanup(() => saving.try_to_save(edit game, file)) }
      output.finish()
      view_ending
    })
  }

  // If a signal stopped the program, it exits by that signal once main has returned.
  if received is some(signal) { Signals.exit_with_signal(signal) }
  ending
}

fn run_view(edit game: App, file: VillageFile?, screen: terminal.Screen) -> ui.Ending {
  // Each provider wraps the one before it, so the real screen has to come first. The other two
  // could go in either order, since one changes only `suspend` and the other only `read`.
  with ScreenIo = screen.io(), ScreenIo = output.CarefulSuspend {}, ScreenIo = Keyboard {} {
    ui.run(
      edit game,
      ui.Options { uses_mouse: false },
      (edit draft, edit provider) => with ui.View = edit provider { view.show(edit draft, file) },
    )
  }
}

// Returns the exit status.
fn report_start_failure(failure: StartFailure) -> u8 {
  match failure {
    :no_home => io.report(
      1,
      "follow-one-coin: HOME names no folder for .follow-one-coin, so use --village FILE",
    )
    :file_refused(path, reason) => {
      complain(path, reason)
      1
    }
  }
}

// Returns the exit status.
fn report_ending(sitting: Sitting, ending: ui.Ending) -> u8 {
  save_failure = sitting.game.notices.save_failure
  if sitting.file is some(kept) and save_failure is some(failure) { complain(kept.path, failure) }
  match ending {
    :quit if save_failure is not none => 1
    :quit => {
      Console.print(sitting.parting_line)
      0
    }
    :interrupted => 130  // as a shell reports Ctrl-C
  }
}

fn complain(path: Path, problem: Str) {
  Log.line("follow-one-coin: {path.display()}: {system.unquoted_line(problem)}")
}
