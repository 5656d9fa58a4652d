import ./testing/setup { village_with_markets }

test "what a shopper says is true of their purse, their cupboard and their errand" {
  // With a market every day, goods run short as well as coins, so every saying is heard.
  var town = village_with_markets(1, calendar.Weekday.all), openings = Set<Text>()
  while town.day < calendar.season_days {
    town.advance()
    if town.phase is not :trading(_) { continue }
    for person in Person.all {
      (home, coins, errand) = (town.household(person), town.coins(person), town.errand(person))
      is_short = not home.lacks().is_empty()
      said = thought(town, person)
      openings.add(said.cut(' ').0)
      expect match said {
        "Waiting to be paid" => is_short and coins == 0
        "Too worried to spend" => is_short and 0 < coins <= home.mood().hoard
        "Finds it sold out or dear" => is_short and coins > home.mood().hoard and errand == :wait
        "Done with the shopping" => not is_short and errand == :done
        else => (errand is :buy(seller) and said == "Off to {seller.title} for {seller.good.name}")
          or (errand is :look(owner) and said == "Looking for {owner.good.name}")
      }
    }
  }

  expect openings == Set.of(["Waiting", "Too", "Finds", "Done", "Off", "Looking"])
}
