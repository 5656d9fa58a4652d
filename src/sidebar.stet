// The notes beside the square.
import extra/tui { Run }
import ./app { App }
import ./folk { Good, Person, supply_for }
import ./look { run }
import ./square
import ./village { Village }

pub fn selection(game: App) -> List<List<Run>> {
  if game.selected() is some(person) { return villager(game.village, person) }
  if game.cursor == square.well { return toll_box(game.village) }
  [[run("An empty pitch", look.strong)], [run("A stall could stand here.", look.faint)]]
}

fn toll_box(town: Village) -> List<List<Run>> {
  notes: List<Text> = [
    "After each market, the",
    "fullest purse pays 1p, until",
    "the box holds {village.toll_box_room}p.",
    "",
    "Coins in here buy nothing",
    "until you spend them.",
  ]
  title: List<Run> = [run("The toll box  ", look.strong), run("{town.toll()}p", look.gold)]
  [title] + notes.map(note => [run(note)])
}

fn villager(town: Village, person: Person) -> List<List<Run>> {
  home = town.household(person)
  shown = town.stall(person)
  tally = shown.tally
  condition = shown.condition()
  hoard = min(town.coins(person), home.mood().hoard)
  var lines: List<List<Run>> = [
    [
      run("{person.title}, {person.good.trade}  ", look.strong),
      run(home.mood().name, look.mood_style(home.mood())),
    ],
    [run(thought(town, person), look.gold)],
    [
      run("Has {town.coins(person)}p"),
      run(if hoard > 0 { ", and hoards {hoard}p" } else { "" }, look.alarm),
    ],
    [
      run("{shown.stock} to sell at {shown.price}p  "),
      run(if condition == :sound { "" } else { condition.name }, look.alarm),
    ],
    [run("Sold {tally.sold}, missed {tally.sold_out + tally.too_dear}")],
    [run("Cupboard   Prices seen", look.faint)],
  ]
  for good in home.needs() { lines.push(need(town, person, good)) }
  lines
}

// How much of a good is at home, and what each of its sellers was asking when last visited.
fn need(town: Village, buyer: Person, good: Good) -> List<Run> {
  kept = town.household(buyer).kept(good)
  var runs: List<Run> = [
    run(good.name.pad_end(8), look.tint(good)),
    run("{kept}  ", if kept == 0 { look.alarm } else { look.plain }),
  ]
  for seller in Person.all.filter(seller => seller.good == good) {
    runs.push(match town.shopper(buyer).note(seller) {
      some(note) => run("{seller.title} {note.price}p".pad_end(9))
      none => run("{seller.title} ?".pad_end(9), look.faint)
    })
  }

  runs
}

fn thought(town: Village, person: Person) -> Text {
  home = town.household(person)
  if town.phase is not :trading(_) {
    return if home.has_supplies() {
      "Working well"
    } else {
      "Slowed by a lack of {supply_for(person.good).name}"
    }
  }

  match town.errand(person) {
    :buy(seller) => "Off to {seller.title} for {seller.good.name}"
    :look(seller) => "Looking for {seller.good.name}"
    :done => "Done with the shopping"
    :wait if town.coins(person) == 0 => "Waiting to be paid"
    :wait if home.spendable(town.coins(person)) == 0 => "Too worried to spend"
    :wait => "Finds it sold out or dear"
  }
}
