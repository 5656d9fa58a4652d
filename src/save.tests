import ./almanac { Figures }
import ./app { App }
import ./calendar { Weekday }
import ./folk { Person }
import ./square { Pitch }
import ./testing/forgery { ForgedLedger }
import ./testing/setup { select, step_until, take_steps }
import ./village { Phase }

fn saved(game: App) -> List<u8> { encode(Save { sitting: 7, progress: game.progress() }) }

type Steps = Int where 1 <= it <= 30

type Act =
  | wait(Steps)
  | tick
  | select(Pitch)
  | carry
  | toggle(Weekday)
  | celebrate
  | call_off
  | repair
  | mark
  | hurry

fn perform(edit game: App, act: Act) {
  match act {
    :wait(steps) => take_steps(edit game, steps)
    :tick => _ = game.tick()
    :select(to) => select(edit game, to)
    :carry => game.pick_up_or_put_down()
    :toggle(weekday) => game.toggle_market_day(weekday)
    :celebrate => game.book_festival()
    :call_off => game.call_off_festival()
    :repair => game.repair()
    :mark => game.mark_here()
    :hurry => game.change_pace(1)
  }
}

test "a game that's left after everything that the player does goes on as if it never stopped" (
  seed: u16,
  acts: List<Act>,
) {
  var steady = App.new(seed), fitful = App.new(seed)
  for act in acts.first_items(20) + List.filled(4, Act.wait(29)) {
    perform(edit steady, act)
    perform(edit fitful, act)
    if fitful.carried is none { fitful = App.resume(decode(saved(fitful)).progress) }
    expect fitful.village.ledger.coins == steady.village.ledger.coins
    expect saved(fitful) == saved(steady)
  }
}

// The last release whose villages didn't list their musicians saved this: seed 1, f, 60 steps, f.
const booked_v1: [u8] = embed "golden/booked_v1.village"

test "an older save, with its second festival booked, opens as the same game played today" {
  var game = App.new(1)
  for act in [Act.celebrate, :wait(30), :wait(30), :celebrate] { perform(edit game, act) }
  var resumed = App.resume(decode(booked_v1).progress)
  expect resumed.village.is_festival_yet_to_open()
    and resumed.village.musicians == game.village.musicians
  expect saved(resumed) == saved(game)

  resumed.call_off_festival()
  game.call_off_festival()
  expect resumed.village.toll() > 0 and saved(resumed) == saved(game)
}

fn first_market() -> App {
  var game = App.new(1)
  perform(edit game, :wait(5))
  game
}

test "a save is refused if it's cut short anywhere, added to, or has any byte changed" {
  whole = saved(first_market())
  expect decode(whole) succeeds
  expect decode([]) fails :empty
  expect decode("hello") fails :not_a_village
  expect decode(whole + [0]) fails :damaged
  for at in 0..whole.size {
    var changed = copy whole
    changed[at] ^= u8(1 << (at % 8))
    expect decode(changed) fails :damaged | :not_a_village
    expect decode(whole[..at]) fails :damaged | :not_a_village | :empty
  }
}

// A forger's view of a save, which has none of the game's rules. `rest` keeps the other fields.
data Forgery is Bytes { progress: ForgedProgress, rest: bytes.Unknown }
data ForgedProgress { village: ForgedVillage, beats: Int, marked: Int, rest: bytes.Unknown }

data ForgedVillage {
  day: Int,
  phase: Phase,
  ledger: ForgedLedger,
  households: List<ForgedHousehold>,
  almanac: ForgedAlmanac,
  festival_day: Int?,
  musicians: List<Person>,
  rest: bytes.Unknown,
}

data ForgedHousehold { person: Person, rest: bytes.Unknown }
data ForgedAlmanac { finished_days: List<Figures>, today: Figures }

// A save from the third week, changed like this and given a good checksum.
fn forged(change: fn(edit ForgedProgress)) -> List<u8> {
  var game = App.new(1)
  step_until(edit game, town => town.day == 16)
  genuine = saved(game)
  var forgery = bytes.try_decode<Forgery>(unsealed(genuine)) else panic("the layout has changed")
  change(edit forgery.progress)
  sealed(bytes.encode(forgery))
}

test "a forgery that changes nothing is accepted" {
  expect decode(forged((edit _) => {})).progress.village.day == 16
}

type Fraud =
  | lose_coin
  | mint_coin
  | copy_coin
  | steal_coin
  | drop_payment
  | drop_first_payment
  | drop_last_payment
  | change_amount
  | swap_payments
  | backdate
  | postdate
  | overcount

fn commit(edit books: ForgedLedger, fraud: Fraud) {
  var coin = copy books.coins[1]
  last = coin.history.size - 1
  match fraud {
    :lose_coin => _ = books.coins.pop()
    :mint_coin => books.coins.push(coin)
    :copy_coin => coin = books.coins[0]
    :steal_coin => coin.holder = coin.history[last].from
    :drop_payment => _ = coin.history.remove(1)
    :drop_first_payment => coin.first_holder = coin.history.remove(0).to
    :drop_last_payment => coin.holder = coin.history.remove(last).from
    :change_amount => coin.history[0].amount += 1
    :swap_payments => coin.history.edit_two(0, 1, (a, b) => swap(edit a.number, edit b.number))
    :backdate => coin.history[0].day = -1
    :postdate => coin.history[last].day = 17
    :overcount => books.payment_count = each(books.payment_count + 1, Int.max_value())
  }

  books.coins[1] = coin
}

test "a file with a good checksum is refused if its coins have been meddled with" {
  contents = forged((edit progress) => commit(edit progress.village.ledger, each(Fraud.all)))
  expect decode(contents) fails :impossible
}

type Absurdity = late_turn | late_beat | far_day | unknown_coin | lodger | overstocked | boom

test "so is one that couldn't be drawn or played" {
  contents = forged((edit progress) => match each(Absurdity.all) {
    :late_turn => progress.village.phase = :trading(7)
    :late_beat => progress.beats = app.beats_per_turn
    :far_day => progress.village.day = 1 << 56
    :unknown_coin => progress.marked = 24
    :lodger => progress.village.households[0].person = :jo
    :overstocked => progress.village.almanac.finished_days[15].stocked = 41
    :boom => progress.village.almanac.today.coins_spent = 1 << 56
  })

  expect decode(contents) fails :impossible
}

fn opens_with_a_booking_of(musicians: [Person]) -> Bool {
  contents = forged((edit progress) => {
    progress.village.festival_day = 17
    progress.village.musicians = musicians
  })

  _ = decode(contents) catch _ { return false }
  true
}

test opens_with_a_booking_of {
  [:ada, :bram, :cleo, :dov]      => true
  [:ada, :bram, :cleo, :ada]      => false
  [:ada, :bram, :cleo, :dov, :jo] => false
  []                              => false
}
