// These tests run the real main on a fake terminal. Time is simulated, so waiting takes no time.
import sockets { FakeSignals }
import system { FakeDisk, FakeEnv, FakeLog, FakeStdin, FakeStdout }
import unix { FakeTerminal }

// These games aren't saved. keeping.tests has those that are.
fn with_a_seed() -> FakeEnv {
  var env = FakeEnv.new()
  env.arguments = ["--seed", "1"]
  env
}

with Env = with_a_seed(),
  Fs, Disk, FileInfo, FileControl = FakeDisk.new(),
  Log = FakeLog.new(),
  Signals = FakeSignals.new(),
  Stdin = FakeStdin { input: [], stays_open: true },
  Stdout, Console = FakeStdout.new(),
  Terminal = FakeTerminal.new()

test "q quits, and the terminal is put back" {
  // If the q were lost, the program would rightly keep running.
  run_as_written()
  Stdin.after(1s, "\r")
  Stdin.after(2s, "qq")
  expect main() == 0 and Terminal.mode is :normal
  expect Stdout.out.contains("Follow One Coin") and Stdout.out.contains("use --seed")
}

test "in a small window, it ends only at the second q in a row" {
  run_as_written()
  (Terminal.columns, Terminal.rows) = (60, 20)
  for i, key in ["q", "\x1b", "q", "q"] { Stdin.after(1s * (i + 1), key) }
  start = Clock.monotonic()
  expect main() == 0 and Clock.monotonic() - start >= 4s
}

test "Ctrl-C isn't a success" {
  run_as_written()
  Terminal.columns = each(80, 60)
  Stdin.after(1s, "\x03")
  expect main() == 130
}

test "the terminal is put back after SIGTERM" {
  run_as_written()  // If the signal were lost, the program would rightly keep running.
  Signals.after(1s, :term)
  _ = main()
  expect Terminal.mode is :normal and Signals.exit_signal == :term
}

test "it says so if there's no terminal" {
  Terminal.attached = false
  expect main() == 1 and Log.lines.any(line => line.contains("can't use the terminal"))
}

test "--seed chooses the village" {
  run_as_written()
  Env.arguments = ["--seed", "7"]
  Stdin.after(1s, "qq")
  expect main() == 0 and Stdout.out.contains("use --seed 7.")
}

test "a seed that isn't a number is refused" {
  run_as_written()
  Env.arguments = ["--seed", "seven"]
  expect main() == 2
}
