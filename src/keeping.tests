// These leave villages and come back to them, running the real main on a simulated machine.
import extra/tui
import server/scenarios {
  HostProcess, main_host, read_file_bytes, run_command, set_disk_fault, start_command, wait,
  write_file,
}
import ./folk { Person }
import ./main
import ./village { Village }

fn at_home(scene: fn()) {
  scenarios.run(main.main, autostart: false, settings: ["HOME=home"], () => {
    main_host().edit_disk(disk => for folder in ["home", "d"] { disk.folders[folder] = true })
    scene()
  })
}

fn launch(arguments: Str) -> HostProcess {
  game = start_command(arguments, has_terminal: true)
  wait(1s)
  game
}

// A new game in this file, paused on the market before its first step.
fn begin(seed: Int, file: Str = "v") -> HostProcess {
  game = launch("--seed {seed} --village {file}")
  _ = press(game, "\r ")
  game
}

fn screen(game: HostProcess) -> Text {
  var pane = tui.Pane.new(80, 24, 0)
  _ = pane.push(game.terminal_output().bytes)
  pane.frame(0).text()
}

// Returns the screen after these keys.
fn press(game: HostProcess, keys: Str) -> Text {
  game.type_text(keys)
  wait(500ms)
  screen(game)
}

fn steps(count: Size) -> Text { ".".repeat(count) }

// The arrow keys that lead from the top left corner, which they go to first, to this seller.
fn way_to(seller: Person, seed: Int) -> Text {
  pitch = Village.new(seed).square.pitch_of(seller)
  "\x1b[A\x1b[D".repeat(4) + "\x1b[C".repeat(pitch.column) + "\x1b[B".repeat(pitch.row)
}

fn expect_all(shown: Str, parts: [Str]) {
  for part in parts { expect shown.contains(part) }
}

fn expect_refusal(options: Str, file: Str, reason: Str) {
  before = read_file_bytes(file)
  ended = run_command("{options} {file}")
  expect ended.stderr == "follow-one-coin: {file}: {reason}\n"
  expect ended.exit_code == 1 and ended.stdout == "" and read_file_bytes(file) == before
}

test "a village that's left with q comes back at the same turn of its market" with scenarios {
  at_home(() => {
    first = begin(4)
    expect press(first, way_to(:edie, 4) + steps(9) + "q")
      .contains("Leave the village? It will be saved.")
    expect press(first, "q").contains("use --village v") and first.exit_code() == 0

    game = launch("--village v")
    expect_all(screen(game), ["Tue 2 Spring", "market ▪▪▪▪▪▪", "paused", "Edie, weaver"])
    expect_all(screen(game), ["0 to sell at 1p", "Sold 5, missed 3"])
    expect_all(press(game, "."), ["nightfall", "0 to sell at 2p"])
  })
}

test "Ctrl-C saves, and shoppers keep their outdated notes" with scenarios {
  at_home(() => {
    first = begin(1557)
    _ = press(first, steps(46) + "\x03")
    expect first.exit_code() == 130

    game = launch("--village v")
    expect_all(press(game, way_to(:jo, 1557)), [
      "Sat 13 Spring", "market ······", "Ada 2p   Bram 1p",
    ])
    expect press(game, way_to(:ada, 1557)).contains("to sell at 1p")
    expect press(game, steps(2)).contains("Sold 3, missed 0")
  })
}

test "with no options the village is kept at home, and --seed alone touches no file"
    with scenarios {
  at_home(() => {
    first = launch("")
    expect screen(first).contains("The baker needs eggs")
    expect read_file_bytes("home/.follow-one-coin") is not none

    // Whichever village this is, Ada's stall isn't on the well.
    to_the_well = "\x1b[A\x1b[D".repeat(4) + "\x1b[C\x1b[C\x1b[B"
    square = stalls_in(press(first, "\r "))
    expect press(first, "\r{to_the_well}").contains("Choose a pitch for Ada's stall")
    expect press(first, "qq").contains("start the game with no options")

    second = launch("")
    expect stalls_in(screen(second)) == square and screen(second).contains("The toll box  4p")
    expect not screen(second).contains("Choose a pitch")
    _ = press(second, "qq")

    files = main_host().edit_disk(disk => copy disk.files)
    unsaved = launch("--seed 1")
    expect press(unsaved, "\rs").contains("This village isn't saved.")
    expect press(unsaved, steps(112) + "q").contains("Leave the village? It isn't saved.")
    _ = press(unsaved, "q")
    expect unsaved.exit_code() == 0 and main_host().edit_disk(disk => disk.files == files)
  })
}

// The row and the column of each name on the square.
fn stalls_in(shown: Str) -> List<(Size, Size)> {
  Person.all.map(person => {
    at = shown.find_bytes("{person.title.pad_end(5)}▂") else panic("a stall is missing")
    above = shown[..at].lines()
    (above.size, above[above.size - 1].char_count())
  })
}

test "with no home and no file, it suggests --village" with scenarios {
  scenarios.run(main.main, autostart: false, settings: ["HOME="][..each(0, 1)], () => {
    ended = run_command("")
    expect ended.exit_code == 1 and ended.stderr.count("\n") == 1
    expect ended.stderr.contains("--village")
  })
}

test "a new village is refused if it can't be saved, and isn't made with no terminal"
    with scenarios {
  at_home(() => {
    expect_refusal("--village", "missing/v", "no such file or folder")
    expect run_command("--village v").stderr.contains("can't use the terminal")
    set_disk_fault(:full)
    game = launch("--village v")
    expect game.exit_code() == 1 and screen(game).trim() == "follow-one-coin: v: the disk is full"
    expect read_file_bytes("v") is none
  })
}
