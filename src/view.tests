// These are about the screen as a whole. Each page has its own tests too.
import ./testing/keys { down, end_key, left, right, steps }
import ./testing/players { Player, future }
import ./testing/setup { take_steps }

test "the village waits while the window is too small" {
  var player = Player.new()
  player.session.resize((79, 24))
  player.wait(5s)
  expect player.screen().contains("needs a window of 80 by 24") and player.game.village.day == 0
}

test "any keys, in a window of any size, leave a screen that can be drawn" (
  choices: List<u8>,
  columns: u8,
  rows: u8,
) {
  var player = Player.new()
  for choice in choices.first_items(40) {
    events = player.session.active_events()
    player.session.send_event(events[choice % events.size])
    take_steps(edit player.game, choice / 32)
    expect player.screen().starts_with("Follow One Coin") or player.session.has_quit()
  }

  player.session.resize((Int(columns), Int(rows)))
  _ = player.screen()
}

// This is over an hour of play at the fastest pace.
fn old_game() -> Player {
  var player = Player.new()
  while calendar.year(player.game.village.day) < 70 {
    if player.game.village.toll() > village.festival_cost { player.game.book_festival() }
    _ = player.game.step()
  }

  player.game.turn_to(:market)
  player
}

test "every page still works after decades, and a history gives its years" {
  var player = old_game()
  expect player.screen().contains("Spring, year 70")
  expect player.press("a").contains("Winter, year 69")
  expect player.press("c").contains("Y69 ")
  expect player.press("\t{end_key}").contains("Y1 Spr 2  Ada")
}

test "marking and browsing don't change what happens" {
  var watcher = Player.new(), meddler = Player.new()
  _ = watcher.press(steps(60))
  _ = meddler.press(".m{left}mc{down}\raa??.{right}m+".repeat(30))
  (watched, meddled) = (watcher.game.village.ledger, meddler.game.village.ledger)
  expect watched.payment_count > 0 and watched.coins == meddled.coins
  expect future(watcher.game.village) == future(meddler.game.village)
}

test "the first look in README.md goes as it says" {
  var player = Player.new()
  screen = player.press(" " + steps(10))
  expect screen.lines()[0].contains("Tue 2 Spring, year 1  nightfall")
  example = [
    "◆ The Bent Penny",
    "With Edie",
    "Has paid in 2 sales",
    "Spr 2  Dov  → Edie baskets",
    "Spr 2  Ada  → Dov  eggs",
  ]
  for row, line in example { expect screen.lines()[13 + row].trim().ends_with(line) }
  expect player.press("c").contains("First held by Ada")
  _ = player.press("qq")
  expect player.session.has_quit()
}
