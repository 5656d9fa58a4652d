import ./calendar { Weekday }
import ./square { Pitch }

fn saved(game: App) -> List<u8> { encode(Save { sitting: 7, progress: game.progress() }) }

type Steps = Int where 1 <= it <= 30

type Act =
  | wait(Steps)
  | tick
  | select(Pitch)
  | carry
  | toggle(Weekday)
  | celebrate
  | repair
  | mark
  | hurry

fn perform(edit game: App, act: Act) {
  match act {
    :wait(steps) => for _ in 0..steps { game.step() }
    :tick => game.tick()
    :select(to) => game.move_cursor(to.column - game.cursor.column, to.row - game.cursor.row)
    :carry => game.pick_up_or_put_down()
    :toggle(weekday) => game.toggle_market_day(weekday)
    :celebrate => game.book_festival()
    :repair => game.repair()
    :mark => game.mark_here()
    :hurry => game.change_pace(1)
  }
}

test "a game that's left after everything that the player does goes on as if it never stopped" (
  seed: u16,
  acts: List<Act>,
) {
  var steady = App.new(seed), fitful = App.new(seed)
  for act in acts.first_items(20) + List.filled(4, Act.wait(29)) {
    perform(edit steady, act)
    perform(edit fitful, act)
    if fitful.carried is none { fitful = App.resume(decode(saved(fitful)).progress) }
    expect fitful.village.ledger.coins == steady.village.ledger.coins
    expect saved(fitful) == saved(steady)
  }
}

fn first_market() -> App {
  var game = App.new(1)
  perform(edit game, :wait(5))
  game
}

test "a save is refused if it's cut short anywhere, added to, or has any byte changed" {
  whole = saved(first_market())
  expect decode(whole) succeeds
  expect decode([]) fails :empty
  expect decode("hello") fails :not_a_village
  expect decode(whole + [0]) fails :damaged
  for at in 0..whole.size {
    var changed = copy whole
    changed[at] ^= u8(1 << (at % 8))
    expect decode(changed) fails :damaged | :not_a_village
    expect decode(whole[..at]) fails :damaged | :not_a_village | :empty
  }
}
