import io
import system { FakeDisk }
import ./advice
import ./calendar
import ./testing/keys { down, esc, left, right, steps, up }
import ./testing/players { Player, kept_game, tick }
import ./testing/setup { take_steps }
import ./village_file

with Fs, Disk, FileInfo, FileControl = FakeDisk.new()

test "a festival is announced, and an order that's refused says why for a while" {
  var player = Player.new()
  expect player.press(" f").contains("Spr 1   Hired to play tomorrow")
  expect player.press("f").contains("One festival at a time.")
  expect player.press("r").contains("That stall is sound.")
  player.wait(4s)
  expect not player.screen().contains("That stall is sound.")
  expect player.press("...").contains("festival ··········")
}

test "an order that works isn't shown as refused" {
  var player = Player.new()
  expect player.press(up + right + "\r").contains("There's no stall here to move.")
  expect player.press(left + "\r").contains("Choose a pitch for Dov's stall")
}

test "a refusal that's repeated gets its full time again" {
  var player = Player.new()
  _ = player.press(" r")
  player.wait(3900ms)
  _ = player.press("r")
  player.wait(3900ms)
  expect player.screen().contains("That stall is sound.")
  player.wait(100ms)
  expect not player.screen().contains("That stall is sound.")
}

test "what a key shows doesn't depend on how recently an order was refused" (choices: List<u8>) {
  // Both games stay paused, so all that the patient player's waiting does is let a notice fade.
  pool = [up, down, left, right, "\r", esc, "f", "x", "r", "m", "1", ".", "+", "c", "a", "?"]
  var hasty = Player.new(), patient = Player.new()
  expect hasty.press(" ") == patient.press(" ")

  // About half of the keys are pressed twice.
  presses = choices.flat_map(choice => List.filled(1 + choice % 2, pool[choice % pool.size]))
  for key in presses.first_items(20) {
    expect hasty.press(key) == patient.press(key)

    // That's still so just before its notice is due to fade.
    hasty.session.advance(4s - tick)
    patient.session.advance(4s - tick)
    expect hasty.screen() == patient.screen()

    patient.wait(tick)
  }
}

const leaky_advice = "Cleo's stall is leaky. Select it, and r repairs it for 1p."

test "a refusal or Saved. that the season's end takes off the screen stays gone" {
  var player = kept_game()
  (key, notice) = each(("x", "No festival is booked."), ("s", "Saved."))
  expect player.press(steps(111) + " {key}").contains(notice)
  player.wait(10s)
  expect player.screen().contains("Seasons") and player.press("\r").contains(leaky_advice)
}

test "a refusal stays gone after the window has been too small" {
  var player = Player.new()
  market = player.press(" ")
  expect player.press("x").contains("No festival is booked.")
  player.session.resize((60, 20))
  player.wait(10s)
  player.session.resize((80, 24))
  expect player.screen() == market
}

test "a save that fails at a season's end is reported on the almanac, and then on the market" {
  var player = kept_game()
  _ = player.press(steps(111))
  io.save("v", "something else")
  failure = "Couldn't save: something else has changed its file."
  expect player.press(".").contains(failure)
  player.wait(10s)
  market = player.press("\r")
  expect market.contains("toll box") and market.contains(failure)
}

type Happening = order(u8) | browse(u8) | resize(Bool) | wait

// What the market page has in place of its advice, if anything.
fn Player.notice_in(self, screen: Str) -> Text? {
  if not screen.contains("1-7 days") { return none }
  status = screen.lines()[22].trim()  // This is the row above the key hints.
  if status == advice.for_village(@game.village) { none } else { copy status }
}

test "a notice appears only at an order, or once for a season's failed save" (
  happenings: List<Happening>,
) {
  var player = Player.new(), is_owed = false
  player.file = village_file.open("v", must_be_new: true).0
  is_full = each(false, true)
  if is_full { Fs.free_bytes = 0 }

  // The game is running, and its season ends at the first wait on the market page.
  take_steps(edit player.game, 111)
  var before: Text? = none
  for happening in happenings.first_items(20) {
    (page, day) = (player.game.page, player.game.village.day)
    match happening {
      :order(choice) => player.session.send_keys(["x", "r", "s"][choice % 3])
      :browse(choice) => {
        // Enter would pick up a stall on the market page, and a second q would leave.
        key = ["c", "a", "?", "q", esc, esc][choice % 6]
        if not (key == "q" and page == :leaving) { player.session.send_keys(key) }
      }
      :resize(shrinks) => player.session.resize(if shrinks { (60, 20) } else { (80, 24) })
      :wait => player.wait(1s)
    }

    screen = player.screen()
    notice = player.notice_in(screen)
    if day < calendar.season_days <= player.game.village.day { is_owed = is_full }
    if is_owed and screen.contains("1-7 days") {
      expect notice == "Couldn't save: the disk is full."
      is_owed = false
    } else if happening is not :order(_) {
      expect notice is none or notice == before
    }

    before = notice
  }
}
