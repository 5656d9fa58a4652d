// These check when a game is saved. keeping.tests leaves the whole program, and comes back.
import io
import system { FakeDisk }
import ./save
import ./testing/keys { ctrl_z, esc, steps, up }
import ./testing/players { Player, kept_game }
import ./village

with Fs, Disk, FileInfo, FileControl = FakeDisk.new()

fn saved_moment() -> (Size, village.Phase) {
  town = save.decode(io.read("v")).progress.village
  (town.day, town.phase)
}

const disk_is_full = "Couldn't save: the disk is full."

test "s saves in the middle of a market, and leaves a stall in the player's hands" {
  var player = kept_game()
  expect player.press("....\r{up}s").contains("Saved.")
  expect saved_moment() == (1, :trading(1)) and player.game.carried == :ada
}

test "s saves only on the market page" {
  var player = kept_game()
  _ = player.press(each("c", "a", "?", "q") + "s")
  expect not io.exists("v")
}

test "s says so if the village isn't kept" {
  var player = Player.new()
  expect player.press("s").contains("This village isn't saved.")
}

test "a season's end is saved, whether a key or the clock brings it" {
  var player = kept_game()
  _ = player.press(steps(111))
  expect not io.exists("v")
  _ = player.press(each(".", " "))
  player.wait(1s)
  expect saved_moment() == (28, :working)
}

test "a failure stays on the almanac until a save works, and the game goes on" {
  var player = kept_game()
  Fs.free_bytes = 0
  _ = player.press(steps(112))
  player.wait(5s)
  expect player.screen().contains("Seasons") and player.screen().contains(disk_is_full)
  expect player.press("\r.").contains("Mon 1 Summer, year 1  nightfall")
  expect player.press("s").contains(disk_is_full)
  Fs.free_bytes = 1_000_000
  expect player.press("s").contains("Saved.") and not player.press("a").contains("Couldn't")
}

test "a second q that can't save asks again, at any size" {
  var player = kept_game()
  Fs.free_bytes = 0
  player.session.resize(each((80, 24), (60, 20), (20, 4), (12, 8)))
  for round in 0..2 {
    if round > 0 { _ = player.press(each(esc, "\r")) }
    for expected in ["Leave the village? It will be saved.", "Leave anyway? {disk_is_full}"] {
      expect player.press("q").words().list().join(" ").contains("{expected} q leave esc stay")
      expect not player.session.has_quit()
    }
  }

  _ = player.press("q")
  expect player.session.has_quit() and not io.exists("v")
}

test "a player who stays and makes room can then save and leave" {
  var player = kept_game()
  Fs.free_bytes = 0
  _ = player.press(".qq{esc}")
  Fs.free_bytes = 1_000_000
  _ = player.press("qq")
  expect player.session.has_quit() and saved_moment() == (0, :resting)
}

test "Ctrl-Z saves on any page and at any size, without a word" {
  var player = kept_game()
  _ = player.press("." + each("", "c", "a", "?", "q"))
  player.session.resize(each((80, 24), (60, 20)))
  screen = player.screen()
  expect player.press(ctrl_z) == screen and saved_moment() == (0, :resting)
}
