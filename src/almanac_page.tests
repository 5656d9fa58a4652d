import ./almanac { Climate }
import ./calendar { Weekday }
import ./folk { Person }
import ./testing/keys { esc }
import ./testing/players { Player }
import ./testing/setup { village_with_markets }

// A village whose toll is spent as it comes in, after this many days with these markets.
fn tended(seed: Int, markets: [Weekday], days: Size) -> Village {
  var town = village_with_markets(seed, markets)
  while town.day < days {
    for owner in Person.all {
      town.repair(owner) catch _ {}
    }

    town.book_festival() catch _ {}
    town.advance()
  }

  town
}

fn page(town: Village) -> Text {
  var session = ui.Session.new((80, 23))
  session.render((edit provider) => with ui.View = edit provider { show(town, none, 80) }).text()
}

fn summer_report(town: Village) -> Text {
  page(town).lines().first_where(line => line.contains("Summer, year 1"))
    else panic("summer has no report")
}

test "a village whose coins are racing isn't called frozen as a season begins" {
  town = tended(1, Weekday.all, season_days + 2)
  expect town.almanac.last(week_days).climate() == :famished
  expect not summer_report(town).contains("frozen")
}

type DaysOfSeason = Int where 1 <= it <= season_days

test "a season's report agrees with the coins' histories, however little of it has passed" (
  seed: u16,
  markets: List<Weekday>,
  days: DaysOfSeason,
) {
  town = tended(seed, markets, season_days + days)
  spent = town.ledger.coins
    .flat_map(coin => coin.history.value)
    .filter(payment => payment.day >= season_days and payment.reason is :sale(_, _))
  weekly_speed = F64(7 * spent.size) / F64(24 * days)
  is_famished = weekly_speed >= 2.5 and town.almanac.last(days).stocked_percent() < 60

  line = summer_report(town)
  verdict = Climate.all.first_where(climate => line.contains(climate.name))
  expect line.contains(" {Set.of(spent).size} sale")

  // It may hold a verdict or a speed back for a week, but never gives a wrong one.
  if days >= 7 or line.contains("×") { expect line.contains("×{weekly_speed.to_fixed(1)} ") }
  if days >= 7 { expect verdict is not none }
  if verdict is some(climate) { expect (climate == :famished) == is_famished }
}

// A bar as it's drawn: the number below it, and its height in eighths of a row.
data Drawn { figure: F64, eighths: Int }

// Reads the bars of the chart that begins at this column.
fn bars_at(screen: Str, left: Size) -> List<Drawn> {
  blocks = " ▁▂▃▄▅▆▇█".char_list()
  rows = screen.lines()[1..=chart_height + 1].map(line => line.char_list())
  var bars = List<Drawn>()
  for x in left..left + 36 by bar_width {
    caption = rows[chart_height][x..x + bar_width].map(c => "{c}").join("")
    figure = caption.trim().trim_suffix("%").to_float() else break
    eighths = rows[..chart_height].sum(row => blocks.find(row[x]) else panic("that isn't a bar"))
    bars.push(Drawn { figure, eighths })
  }

  bars
}

test "the charts show the last nine whole weeks, and five spendings a coin fill a bar" {
  town = tended(6, Weekday.all[..5], 73)
  weeks = town.almanac.periods(week_days)[1..10]
  (stocked, speeds) = (bars_at(page(town), 1), bars_at(page(town), 41))
  expect stocked.size == 9 and speeds.size == 9 and speeds.any(bar => bar.figure > 5.0)
  for i, week in weeks {
    speed = F64(week.coins_spent) / 24.0
    expect stocked[i].figure == F64(week.stocked_percent())
    expect F64(stocked[i].eighths) == (0.64 * stocked[i].figure).round()
    expect speeds[i].figure.to_fixed(1) == speed.to_fixed(1)
    expect F64(speeds[i].eighths) == (64.0 * min(speed, 5.0) / 5.0).round()
  }
}

test "the almanac opens at the end of a season, and waits to be read" {
  (seed, rating) = each((1, "☆☆☆    frozen"), (2, "★☆☆    sluggish"))
  var player = Player.new(seed: seed)
  expect player.press("a").contains("Nothing has been sold yet.")
  _ = player.press("a++")
  player.wait(30s)
  expect player.game.village.day == calendar.season_days
  expect player.screen().contains("Spring, year 1   {rating}")
  _ = player.press(esc)
  player.wait(1s)
  expect player.press("a").contains("Summer, year 1   so far")
}
