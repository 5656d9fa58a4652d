// These run the real main, since it's the timing of a terminal's bytes that makes a key an Alt one.
import server/scenarios { read_file_bytes, wait }
import ./testing/keys { alt, ctrl_c, esc, right, steps, to_the_well, up, way_to }
import ./testing/machine { at_home, begin, press, screen }

test "Alt with a key gives no order, turns no page and drops no stall" with scenarios {
  at_home(() => {
    game = begin(1)
    market = screen(game)
    for key in ["f", "1", "c"] { expect press(game, alt(key)) == market }
    expect press(game, "\r").contains("Choose a pitch for Ada's stall")
    expect press(game, alt("b")).contains("Choose a pitch for Ada's stall")
    expect press(game, esc) == market
    expect press(game, "f").contains("Ivy, Dov, Bram, Edie.")
  })
}

test "Alt with r pays for no repair" with scenarios {
  at_home(() => {
    game = begin(1)
    leaky = press(game, steps(56) + way_to(:cleo, 1))
    expect leaky.contains("p  leaky") and press(game, alt("r")) == leaky
    expect press(game, to_the_well).contains("The toll box  8p")
    expect press(game, way_to(:cleo, 1) + "r").contains("Hal is paid to repair Cleo's stall.")
    expect press(game, to_the_well).contains("The toll box  7p")
  })
}

// These lead to each page, and to a market with a stall in hand or a refusal showing.
const openings: List<Text> = ["", "\r", "x", "c", "c\t", "a", "?", "q"]

test "no character that follows an Esc within 50 ms does anything, on any page" with scenarios {
  set_time_limit(120s)
  at_home(() => {
    game = begin(1)
    _ = press(game, steps(56) + way_to(:cleo, 1) + "s")
    wait(5s)  // "Saved." fades by itself.
    saved = read_file_bytes("v")
    (opening, gap) = (each(openings), each(0ms, 45ms))
    for code in Int(' ')..=Int('~') {
      // A refusal has to be repeated, since it fades by itself.
      if code == Int(' ') or opening == "x" { _ = press(game, opening) }
      drawn = game.terminal_output().size
      game.type_text(esc)
      wait(gap)
      game.type_bytes([u8(code)])
      wait(200ms)
      expect game.terminal_output().size == drawn
    }

    game.signal(:term)
    expect game.wait_for_exit(1s) == 143 and read_file_bytes("v") == saved
  })
}

test "any key but a character does the same straight after an Esc as after a pause" with scenarios {
  set_time_limit(120s)
  at_home(() => {
    (hasty, patient) = (begin(1, "a"), begin(1, "b"))
    opening = each("\r", "c", "q")
    expect press(hasty, opening) == press(patient, opening)

    // These are the arrows in both of their forms, Alt and an arrow, Esc, Enter, Tab and Ctrl-C.
    key = each(up, right, "\x1bOB", "\x1bOD", "\x1b[1;3C", esc, "\r", "\t", ctrl_c)
    hasty.type_text(esc)
    wait(each(0ms, 45ms))
    shown = press(hasty, key)
    _ = press(patient, esc)
    expect shown == press(patient, key) and hasty.exit_code() == patient.exit_code()
  })
}
