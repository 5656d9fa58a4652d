import ./testing/keys { down, esc, up }
import ./testing/players { Player }

const question = "Leave the village? It isn't saved."

test "q asks before it quits" {
  var player = Player.new()
  expect player.press("q").contains("Leave the village?")
  expect player.press(esc).contains("toll box") and not player.session.has_quit()
  _ = player.press("qq")
  expect player.session.has_quit()
}

test "q asks in a small window too, and the village goes on waiting" {
  var player = Player.new()
  player.session.resize((60, 20))
  screen = player.press("q")
  expect not player.session.has_quit()
  expect screen.contains(question) and screen.contains("q leave  esc stay")
  player.wait(5s)
  expect player.press(each(esc, "\r")).contains("needs a window of 80 by 24")
  expect player.press("q").contains(question) and not player.session.has_quit()
  _ = player.press("q")
  expect player.session.has_quit() and player.game.village.day == 0
}

test "resizing neither answers the question nor hides it" {
  var player = Player.new()
  market = player.screen()
  _ = player.press("q")
  for size in [(60, 20), (80, 24)] {
    player.session.resize(size)
    player.wait(5s)
    expect player.screen().contains(question)
  }

  expect player.press(esc) == market and not player.session.has_quit()
}

test "other keys do nothing in a small window, whether or not it's asking" {
  var player = Player.new()
  page = player.press(each("", "\r", "c", "a", "?", "q"))
  player.session.resize((60, 20))
  small = player.screen()
  expect player.press("ca?fxrm1. +\t{down}") == small
  if not small.contains(question) { expect player.press(each("\r", esc)) == small }
  player.session.resize((80, 24))
  expect player.screen() == page
}

test "staying leaves the same game in a small window as in a large one" {
  var small = Player.new(), large = Player.new()
  (first, answer) = (each("", " ", "\r", "r", "c{down}", "a", "?"), each("\r", esc))
  expect small.press(first) == large.press(first)
  small.session.resize((60, 20))
  _ = small.press("q{answer}")
  small.session.resize((80, 24))
  expect small.screen() == large.press("q{answer}")
}

type Gesture = press_q | press_other(u8) | resize(u8)

test "on any page and at any size, only a q that answers the question quits" (
  gestures: List<Gesture>,
) {
  sizes = [(60, 20), (80, 24), (79, 24), (80, 23), (200, 60), (20, 3), (12, 8)]
  pool = [esc, "\r", "c", "a", "?", "f", "x", "r", "m", "1", ".", " ", "+", up]
  var player = Player.new(), is_small = false, is_asked = false
  var screen = player.press(each("", "\r", "c", "a", "?"))
  for gesture in gestures.first_items(30) {
    match gesture {
      :press_q => {
        screen = player.press("q")
        expect player.session.has_quit() == is_asked
        if is_asked { return }
        is_asked = true
      }
      :press_other(choice) => {
        key = pool[choice % pool.size]
        screen = player.press(key)
        if key == esc or key == "\r" or (not is_small and key is "c" | "a" | "?") {
          is_asked = false
        }
      }
      :resize(choice) => {
        (columns, rows) = sizes[choice % sizes.size]
        player.session.resize((columns, rows))
        screen = player.screen()
        is_small = columns < 80 or rows < 24
      }
    }

    // A narrow window may break the lines.
    shown = screen.words().list().join(" ")
    expect not player.session.has_quit()
    expect shown.contains(question) == is_asked and shown.contains("q leave esc stay") == is_asked
  }
}
