import ./scene
import ./testing/keys { down, left, right, up }
import ./testing/players { Player }
import ./testing/setup { select, step_until, village_with_markets }

test "the arrows choose what the sidebar describes" {
  var player = Player.new()
  expect player.screen().contains("Ada, baker  calm")
  expect player.press(up + up).contains("Dov, egg seller")
  expect player.press(right).contains("An empty pitch")
  expect player.press(left + left + down).contains("The toll box  4p")
}

test "the sidebar shows only the prices that a villager has seen" {
  var player = Player.new()
  expect player.screen().contains("eggs    1  Cleo ?   Dov ?")
  expect player.press(" .....").contains("Cleo ?   Dov 1p")
}

test "each sign has its own price today, and the sidebar has the prices as they were seen" {
  var player = Player.new(seed: 4)
  edit game = player.game
  step_until(edit game, town => town.day == 2)

  var outdated = 0
  for person in Person.all {
    pitch = game.village.square.pitch_of(person)
    expect words(scene.picture(game, pitch)).contains("{game.village.stall(person).price}p")

    select(edit game, pitch)
    for seller in Person.all.filter(other => other.good != person.good) {
      seen = game.village.shopper(person).note(seller)
      caption = seen.map(note => "{note.price}p") else "?"
      expect words(lines(game)).contains("{seller.title} {caption}")
      if seen is some(note) and note.price != game.village.stall(seller).price { outdated += 1 }
    }
  }

  expect outdated > 0
}

fn words(rows: [List<Run>]) -> Text {
  rows.map(runs => runs.map(part => "{part.text}").join("")).join("\n")
}

test "what a shopper says is true of their purse, their cupboard and their errand" {
  // With a market every day, goods run short as well as coins, so every saying is heard.
  var town = village_with_markets(1, calendar.Weekday.all), openings = Set<Text>()
  while town.day < calendar.season_days {
    town.advance()
    if town.phase is not :trading(_) { continue }
    for person in Person.all {
      (home, coins, errand) = (town.household(person), town.coins(person), town.errand(person))
      is_short = not home.lacks().is_empty()
      said = thought(town, person)
      openings.add(said.cut(' ').0)
      expect match said {
        "Waiting to be paid" => is_short and coins == 0
        "Too worried to spend" => is_short and 0 < coins <= home.mood().hoard
        "Finds it sold out or dear" => is_short and coins > home.mood().hoard and errand == :wait
        "Done with the shopping" => not is_short and errand == :done
        else => (errand is :buy(seller) and said == "Off to {seller.title} for {seller.good.name}")
          or (errand is :look(owner) and said == "Looking for {owner.good.name}")
      }
    }
  }

  expect openings == Set.of(["Waiting", "Too", "Finds", "Done", "Off", "Looking"])
}
