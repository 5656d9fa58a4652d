// These tests run the real main on a fake terminal. Time is simulated, so waiting takes no time.
import sockets { FakeSignals }
import system { FakeDisk, FakeEnv, FakeLog, FakeStdin, FakeStdout }
import unix { FakeTerminal }
import ./testing/keys { ctrl_c, esc }

// These games aren't saved. keeping.tests has those that are.
fn with_a_seed() -> FakeEnv {
  var env = FakeEnv.new()
  env.arguments = ["--seed", "1"]
  env
}

with Env = with_a_seed(),
  Fs, Disk, FileInfo, FileControl = FakeDisk.new(),
  Log = FakeLog.new(),
  Signals = FakeSignals.new(),
  Stdin = FakeStdin { input: [], stays_open: true },
  Stdout, Console = FakeStdout.new(),
  Terminal = FakeTerminal.new()

test "q quits, and the terminal is put back" {
  // If the q were lost, the program would rightly keep running.
  run_as_written()
  Stdin.after(1s, "\r")
  Stdin.after(2s, "qq")
  expect main() == 0 and Terminal.mode is :normal
  expect Stdout.out.contains("Follow One Coin") and Stdout.out.contains("use --seed")
}

test "in a small window, it ends only at the second q in a row" {
  run_as_written()
  (Terminal.columns, Terminal.rows) = (60, 20)
  for i, key in ["q", esc, "q", "q"] { Stdin.after(1s * (i + 1), key) }
  start = Clock.monotonic()
  expect main() == 0 and Clock.monotonic() - start >= 4s
}

test "Ctrl-C isn't a success" {
  run_as_written()
  Terminal.columns = each(80, 60)
  Stdin.after(1s, ctrl_c)
  expect main() == 130
}

test "the terminal is put back after SIGTERM" {
  run_as_written()  // If the signal were lost, the program would rightly keep running.
  Signals.after(1s, :term)
  _ = main()
  expect Terminal.mode is :normal and Signals.exit_signal == :term
}

test "it says so if there's no terminal" {
  Terminal.attached = false
  expect main() == 1 and Log.lines.any(line => line.contains("can't use the terminal"))
}

test "--seed chooses the village" {
  run_as_written()
  Env.arguments = ["--seed", "7"]
  Stdin.after(1s, "qq")
  expect main() == 0 and Stdout.out.contains("use --seed 7.")
}

test "a seed that isn't a number is refused" {
  run_as_written()
  Env.arguments = ["--seed", "seven"]
  expect main() == 2
}

// Starts with these arguments and leaves, and returns all that was drawn and printed.
fn sitting(arguments: [List<u8>]) -> Text {
  Env.arguments = arguments.map(word => system.decode_file_name(word))
  Stdout.out = []
  Stdin.after(1s, "qq")
  expect main() == 0
  Stdout.out.utf8_lossy()
}

// The parts of a name that a shell or an option may make something of.
const odd_parts: List<Text> = ["-", "--", "=", "v", " ", "é", "'", "\"", "\\", "$", "~", "*", "\n"]

// These are two stray bytes, and the character by which the library spells the second of them.
const raw_parts: List<List<u8>> = [[0xc3], [0xe9], [0xf4, 0x8f, 0xbb, 0xa9]]

test "whatever a village is called, the parting line leads back to it" (first: u8, rest: List<u8>) {
  run_as_written()
  parts = odd_parts.map(part => copy part.bytes) + raw_parts
  var name = copy parts[first % parts.size]
  for choice in rest.first_items(3) { name.extend(parts[choice % parts.size]) }
  if name == "-".bytes { name.push('v') }  // A dash alone is refused as a name.

  printed = sitting([concat(["--village=", name])])
  (_, some(option)) = printed.cut_text("To come back to this village, use ") else panic("no line")
  if name.utf8() is none {
    expect option == "the same --village option.\n"
  } else {
    words = shlex.split(option) else panic("a shell couldn't read it")
    files = Fs.files.keys()
    _ = sitting(words.map(word => copy word.bytes))
    expect Fs.files.keys() == files  // Any other village would have a file of its own.
  }
}
