// These leave villages and come back to them, running the real main on a simulated machine.
import server/scenarios {
  HostProcess, main_host, read_file_bytes, run_command, set_disk_fault, start_command, wait,
  write_file,
}
import ./folk { Person }
import ./main
import ./testing/keys { ctrl_c, down, esc, left, steps, to_the_well, way_to }
import ./testing/machine { at_home, begin, launch, press, screen }

fn expect_all(shown: Str, parts: [Str]) {
  for part in parts { expect shown.contains(part) }
}

fn expect_refusal(options: Str, file: Str, reason: Str) {
  before = read_file_bytes(file)
  ended = run_command("{options} {file}")
  expect ended.stderr == "follow-one-coin: {file}: {reason}\n"
  expect ended.exit_code == 1 and ended.stdout == "" and read_file_bytes(file) == before
}

test "a village that's left with q comes back at the same turn of its market" with scenarios {
  at_home(() => {
    first = begin(4)
    expect press(first, way_to(:edie, 4) + steps(9) + "q")
      .contains("Leave the village? It will be saved.")
    expect press(first, "q").contains("use --village v") and first.exit_code() == 0

    game = launch("--village v")
    expect_all(screen(game), ["Tue 2 Spring", "market ▪▪▪▪▪▪", "paused", "Edie, weaver"])
    expect_all(screen(game), ["0 to sell at 1p", "Sold 5, missed 3"])
    expect_all(press(game, "."), ["nightfall", "0 to sell at 2p"])
  })
}

test "Ctrl-C saves, and shoppers keep their outdated notes" with scenarios {
  at_home(() => {
    first = begin(1557)
    _ = press(first, steps(46) + ctrl_c)
    expect first.exit_code() == 130

    game = launch("--village v")
    expect_all(press(game, way_to(:jo, 1557)), [
      "Sat 13 Spring", "market ······", "Ada 2p   Bram 1p",
    ])
    expect press(game, way_to(:ada, 1557)).contains("to sell at 1p")
    expect press(game, steps(2)).contains("Sold 3, missed 0")
  })
}

test "a festival can be called off after coming back, and stays called off" with scenarios {
  at_home(() => {
    _ = press(begin(1), "fqq")
    second = launch("--village v")
    to_crooked = "c" + down.repeat(16)
    (market, coins) = (press(second, "x"), press(second, to_crooked))
    expect market.contains("The festival is called off. The toll box gets 4p back.")
    expect coins.contains("Ivy  → Box  refund")
    for name in ["Crooked", "Bitten", "Clipped", "Old King"] {
      expect coins.contains("{name} Penny".pad_end(18) + "Box")
    }

    _ = press(second, "qq")
    third = launch("--village v")
    expect screen(third) == market and press(third, to_crooked) == coins
    expect press(third, "cx").contains("No festival is booked.")
  })
}

test "with no options the village is kept at home, and --seed alone touches no file"
    with scenarios {
  at_home(() => {
    first = launch("")
    expect screen(first).contains("The baker needs eggs")
    expect read_file_bytes("home/.follow-one-coin") is not none

    // Whichever village this is, Ada's stall isn't on the well.
    square = stalls_in(press(first, "\r "))
    expect press(first, "\r{to_the_well}").contains("Choose a pitch for Ada's stall")
    expect press(first, "qq").contains("start the game with no options")

    second = launch("")
    expect stalls_in(screen(second)) == square and screen(second).contains("The toll box  4p")
    expect not screen(second).contains("Choose a pitch")
    _ = press(second, "qq")

    files = main_host().edit_disk(disk => copy disk.files)
    unsaved = launch("--seed 1")
    expect press(unsaved, "\rs").contains("This village isn't saved.")
    expect press(unsaved, steps(112) + "q").contains("Leave the village? It isn't saved.")
    _ = press(unsaved, "q")
    expect unsaved.exit_code() == 0 and main_host().edit_disk(disk => disk.files == files)
  })
}

// The row and the column of each name on the square.
fn stalls_in(shown: Str) -> List<(Size, Size)> {
  Person.all.map(person => {
    at = shown.find_bytes("{person.title.pad_end(5)}▂") else panic("a stall is missing")
    above = shown[..at].lines()
    (above.size, above[above.size - 1].char_count())
  })
}

test "with no home and no file, it suggests --village" with scenarios {
  scenarios.run(main.main, autostart: false, settings: ["HOME="][..each(0, 1)], () => {
    ended = run_command("")
    expect ended.exit_code == 1 and ended.stderr.count("\n") == 1
    expect ended.stderr.contains("--village")
  })
}

test "a new village is refused if it can't be saved, and isn't made with no terminal"
    with scenarios {
  at_home(() => {
    expect_refusal("--village", "missing/v", "no such file or folder")
    expect run_command("--village v").stderr.contains("can't use the terminal")
    set_disk_fault(:full)
    game = launch("--village v")
    expect game.exit_code() == 1 and screen(game).trim() == "follow-one-coin: v: the disk is full"
    expect read_file_bytes("v") is none
  })
}

// Takes these steps, and if `is_restless`, leaves and comes back after each.
fn go_on(edit game: HostProcess, count: Size, is_restless: Bool) {
  for _ in 0..count {
    game.type_text(".")
    if not is_restless { continue }
    game.type_text("qq")
    expect game.wait_for_exit(1s) == 0
    game = launch("--village v")
  }

  wait(1s)
}

test "SIGTERM keeps the orders and the mark, and stopping at every step changes nothing"
    with scenarios {
  set_time_limit(120s)
  at_home(() => {
    first = begin(1)
    _ = press(first, "fm4")
    first.signal(:term)
    expect first.wait_for_exit(1s) == 143

    var game = launch("--village v")
    expect_all(screen(game), ["◆ The Lucky Penny", "With Ada", "4[Thu]"])
    expect press(game, left).contains("The toll box  0p")

    is_restless = each(false, true)
    go_on(edit game, 3, is_restless)
    expect screen(game).contains("festival ··········")
    go_on(edit game, 141, is_restless)

    // This ends on the almanac, whether or not it's open already.
    _ = press(game, esc)
    almanac = press(game, "a")
    expect_all(almanac, ["Spring, year 1   ★★☆    steady       73% stocked", " 239 sales"])
    expect almanac.contains("The busiest coin is the Smooth Penny, with 19 sales.")
  })
}

test "a village opens once at a time, and after a crash at its season's start, unless it's damaged"
    with scenarios {
  at_home(() => {
    first = begin(1)
    expect press(first, steps(112)).contains("Seasons")
    expect_refusal("--village", "v", "it's already open in another game")
    _ = press(first, "\r" + steps(5))
    first.signal(:kill)

    game = launch("--village v")
    expect_all(screen(game), ["Mon 1 Summer, year 1  at work", "◆ The Bent Penny"])
    expect_all(screen(game), ["In the toll box, 20 days", "Has paid in 4 sales"])
    expect_all(press(game, "a"), ["Spring, year 1   ☆☆☆    frozen       47% stocked", " 183 sales"])
    _ = press(game, "qq")

    expect_refusal("--seed 2 --village", "v", "it already exists, and --seed starts a new village")
    whole = read_file_bytes("v") else panic("it wasn't saved")
    var changed = copy whole
    changed[whole.size / 2] ^= 1
    for (contents, reason) in [
      (whole[..whole.size - 10], "it's damaged or cut short"),
      (changed[..], "it's damaged or cut short"),
      ("".bytes, "it's empty"),
      ("hello".bytes, "it isn't a village"),
    ] {
      write_file("copy", contents)
      expect_refusal("--village", "copy", reason)
    }

    expect_refusal("--village", "d", "it's a folder")
    main_host().edit_disk(disk => disk.denied = ["v"])
    expect_refusal("--village", "v", "access is denied")
  })
}

test "once a file that something else has changed is moved away, s saves the game" with scenarios {
  at_home(() => {
    first = begin(1)
    _ = press(first, steps(56))
    write_file("v", "hello")
    expect press(first, "s").contains("Couldn't save: something else has changed its file.")
    main_host().edit_disk(disk => {
      disk.files["other"] = disk.files.swap_remove("v") else panic("v is gone")
    })

    expect press(first, "s").contains("Saved.")
    first.signal(:kill)
    expect screen(launch("--village v")).contains("Mon 15 Spring")
    expect scenarios.read_file("other") == "hello"
  })
}

type Exit = leave_anyway | ctrl_c | sigterm

test "however a game ends on a full disk, it says so, and the earlier save is kept" with scenarios {
  at_home(() => {
    first = begin(1, "d/v")
    expect press(first, steps(4) + "s").contains("Saved.")
    _ = press(first, steps(2))
    set_disk_fault(:full)
    expect press(first, "s").contains("Couldn't save: the disk is full.")
    expect press(first, "qq").contains("Leave anyway?")
    expect press(first, esc).contains("toll box")
    status = match each(Exit.all) {
      :leave_anyway => {
        first.type_text("qqq")
        1
      }
      :ctrl_c => {
        first.type_text(ctrl_c)
        130
      }
      :sigterm => {
        first.signal(:term)
        143
      }
    }

    expect first.wait_for_exit(1s) == status
    expect screen(first).trim() == "follow-one-coin: d/v: Couldn't save: the disk is full."

    set_disk_fault(:ok)
    expect_all(press(launch("--village d/v"), way_to(:gus, 1)), [
      "market ▪·····", "Sold 1, missed 0",
    ])
  })
}

test "a signal or a rival that comes in the middle of a save loses nothing" with scenarios {
  at_home(() => {
    first = begin(1)
    set_disk_fault(:slow(200ms))
    first.type_text(steps(4) + "s")
    wait(each(100ms, 300ms))
    rival = start_command("--village v", has_terminal: true)
    first.signal(each(:term, :hup))
    expect rival.wait_for_exit(5s) == 1 and screen(rival).contains("already open")
    expect first.wait_for_exit(5s) is 143 | 129 and screen(first).trim() == ""
    expect screen(launch("--village v")).contains("market ▪·····")
  })
}

test "of three games that start at once, just one gets the village" with scenarios {
  at_home(() => {
    if each(false, true) { _ = press(begin(1), "qq") }
    games = List.filled_by(3, _ => start_command("--village v", has_terminal: true))
    wait(1s)
    expect games.count(game => game.exit_code() is none) == 1
    expect games.count(game => screen(game).contains("already open")) == 2
  })
}

test "every page comes back as it was, with shoppers partway along the lanes" with scenarios {
  at_home(() => {
    first = begin(6)
    _ = press(first, steps(70) + "m-f{way_to(:hal, 6)}")
    while not press(first, ".").contains("festival ▪▪·") {}
    _ = press(first, " ")
    pages = [" ", "c", "a"].map(key => press(first, key))
    _ = press(first, "qq")
    game = launch("--village v")
    expect ["", "c", "a"].map(key => press(game, key)) == pages
    expect press(game, "\r ").contains("▸ slow")
  })
}
