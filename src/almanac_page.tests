import ./calendar { Weekday }
import ./folk { Person }

// A village whose toll is spent as it comes in, after this many days with these markets.
fn tended(seed: Int, markets: [Weekday], days: Size) -> Village {
  var town = Village.new(seed)
  for weekday in Weekday.all {
    if town.is_market_day(weekday) != markets.has(weekday) { town.toggle_market_day(weekday) }
  }

  while town.day < days {
    for owner in Person.all {
      town.repair(owner) catch _ {}
    }

    town.book_festival() catch _ {}
    town.advance()
  }

  town
}

fn page(town: Village) -> Text {
  var session = ui.Session.new((80, 22))
  session.render((edit provider) => with ui.View = edit provider { show(town, 80) }).text()
}

fn summer_report(town: Village) -> Text {
  page(town).lines().first_where(line => line.contains("Summer, year 1"))
    else panic("summer has no report")
}

test "a village whose coins are racing isn't called frozen as a season begins" {
  town = tended(1, Weekday.all, season_days + 2)
  expect town.almanac.last(week_days).climate() == :famished
  expect not summer_report(town).contains("frozen")
}
