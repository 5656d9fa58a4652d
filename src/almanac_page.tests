import ./almanac { Climate }
import ./calendar { Weekday }
import ./folk { Person }

// A village whose toll is spent as it comes in, after this many days with these markets.
fn tended(seed: Int, markets: [Weekday], days: Size) -> Village {
  var town = Village.new(seed)
  for weekday in Weekday.all {
    if town.is_market_day(weekday) != markets.has(weekday) { town.toggle_market_day(weekday) }
  }

  while town.day < days {
    for owner in Person.all {
      town.repair(owner) catch _ {}
    }

    town.book_festival() catch _ {}
    town.advance()
  }

  town
}

fn page(town: Village) -> Text {
  var session = ui.Session.new((80, 22))
  session.render((edit provider) => with ui.View = edit provider { show(town, 80) }).text()
}

fn summer_report(town: Village) -> Text {
  page(town).lines().first_where(line => line.contains("Summer, year 1"))
    else panic("summer has no report")
}

test "a village whose coins are racing isn't called frozen as a season begins" {
  town = tended(1, Weekday.all, season_days + 2)
  expect town.almanac.last(week_days).climate() == :famished
  expect not summer_report(town).contains("frozen")
}

type DaysOfSeason = Int where 1 <= it <= season_days

test "a season's report agrees with the coins' histories, however little of it has passed" (
  seed: u16,
  markets: List<Weekday>,
  days: DaysOfSeason,
) {
  town = tended(seed, markets, season_days + days)
  spent = town.ledger.coins
    .flat_map(coin => coin.history.value)
    .filter(payment => payment.day >= season_days and payment.reason is :sale(_, _))
  weekly_speed = F64(7 * spent.size) / F64(24 * days)
  is_famished = weekly_speed >= 2.5 and town.almanac.last(days).stocked_percent() < 60

  line = summer_report(town)
  verdict = Climate.all.first_where(climate => line.contains(climate.name))
  expect line.contains(" {Set.of(spent).size} sale")

  // It may hold a verdict or a speed back for a week, but never gives a wrong one.
  if days >= 7 or line.contains("×") { expect line.contains("×{weekly_speed.to_fixed(1)} ") }
  if days >= 7 { expect verdict is not none }
  if verdict is some(climate) { expect (climate == :famished) == is_famished }
}
