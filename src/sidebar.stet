// The notes beside the square.
import extra/tui { Run }
import ./app { App }
import ./calendar
import ./folk { Good, Person, supply_for }
import ./ledger { CoinId, Payment }
import ./look { run }
import ./square
import ./story { holder_name }
import ./village { Village }

const selection_height = 11
const payments_shown = 4

pub fn lines(game: App) -> List<List<Run>> {
  var rows = selection(game)
  rows.grow_to(selection_height, [])
  rows + marked_coin(game.village, game.marked)
}

fn marked_coin(town: Village, id: CoinId) -> List<List<Run>> {
  coin = town.ledger.coins[id]
  trade = story.trade_of(coin)
  summary: List<List<Run>> = [
    [run("◆", look.marked), run(" The {story.name(id)}", look.strong)],
    [run(whereabouts(town, id), if town.is_hoarded(id) { look.alarm } else { look.plain })],
    [run("Has paid in {trade.sales.with_noun("sale", "sales")}", look.gold)],
  ]
  summary + coin.history.last_items(payments_shown).reversed().map(payment => payment_line(payment))
}

pub fn whereabouts(town: Village, id: CoinId) -> Text {
  coin = town.ledger.coins[id]
  place = match coin.holder {
    :toll_box => "In the toll box"
    :villager(person) if town.is_hoarded(id) => "Hoarded by {person.title}"
    :villager(person) => "With {person.title}"
  }

  days = story.days_idle(coin, town.day)
  if days == 0 { place } else { "{place}, {days.with_noun("day", "days")}" }
}

pub fn payment_line(payment: Payment) -> List<Run> {
  [
    run(calendar.short_date(payment.day).pad_end(7), look.faint),
    run("{holder_name(payment.from).pad_end(4)} → {holder_name(payment.to).pad_end(5)}"),
    run(
      story.purpose(payment),
      if payment.reason is :sale(good, _) { look.tint(good) } else { look.faint },
    ),
  ]
}

fn selection(game: App) -> List<List<Run>> {
  if game.selected() is some(person) { return villager(game.village, person) }
  if game.cursor == square.well { return toll_box(game.village) }
  [[run("An empty pitch", look.strong)], [run("A stall could stand here.", look.faint)]]
}

fn toll_box(town: Village) -> List<List<Run>> {
  notes: List<Text> = [
    "After each market, the",
    "fullest purse pays 1p, until",
    "the box holds {village.toll_box_room}p.",
    "",
    "Coins in here buy nothing",
    "until you spend them.",
  ]
  title: List<Run> = [run("The toll box  ", look.strong), run("{town.toll()}p", look.gold)]
  [title] + notes.map(note => [run(note)])
}

fn villager(town: Village, person: Person) -> List<List<Run>> {
  home = town.household(person)
  shown = town.stall(person)
  tally = shown.tally
  condition = shown.condition()
  hoard = town.hoarded_coins(person)
  var lines: List<List<Run>> = [
    [
      run("{person.title}, {person.good.trade}  ", look.strong),
      run(home.mood().name, look.mood_style(home.mood())),
    ],
    [run(thought(town, person), look.gold)],
    [
      run("Has {town.coins(person)}p"),
      run(if hoard > 0 { ", and hoards {hoard}p" } else { "" }, look.alarm),
    ],
    [
      run("{shown.stock} to sell at {shown.price}p  "),
      run(if condition == :sound { "" } else { condition.name }, look.alarm),
    ],
    [run("Sold {tally.sold}, missed {tally.missed()}")],
    [run("Cupboard   Prices seen", look.faint)],
  ]
  for good in home.needs() { lines.push(need(town, person, good)) }
  lines
}

// How much of a good is at home, and what each of its sellers was asking when last visited.
fn need(town: Village, buyer: Person, good: Good) -> List<Run> {
  kept = town.household(buyer).kept(good)
  var runs: List<Run> = [
    run(good.name.pad_end(8), look.tint(good)),
    run("{kept}  ", if kept == 0 { look.alarm } else { look.plain }),
  ]
  for seller in Person.all.filter(seller => seller.good == good) {
    runs.push(match town.shopper(buyer).note(seller) {
      some(note) => run("{seller.title} {note.price}p".pad_end(9))
      none => run("{seller.title} ?".pad_end(9), look.faint)
    })
  }

  runs
}

fn thought(town: Village, person: Person) -> Text {
  home = town.household(person)
  if town.phase is not :trading(_) {
    return if home.has_supplies() {
      "Working well"
    } else {
      "Slowed by a lack of {supply_for(person.good).name}"
    }
  }

  match town.errand(person) {
    :buy(seller) => "Off to {seller.title} for {seller.good.name}"
    :look(seller) => "Looking for {seller.good.name}"
    :done => "Done with the shopping"
    :wait if town.coins(person) == 0 => "Waiting to be paid"
    :wait if home.spendable(town.coins(person)) == 0 => "Too worried to spend"
    :wait => "Finds it sold out or dear"
  }
}
