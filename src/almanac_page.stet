// A page of charts for the last weeks, and a report on each season.
import extra/term_ui as ui
import extra/tui { Run, Style }
import ./almanac { Figures }
import ./calendar { season_days, week_days }
import ./key_hints
import ./ledger { coin_count }
import ./look { run }
import ./story
import ./village { Village }

const chart_height = 8
const bar_width = 4
const most_stars = 3

// A speed that fills the chart.
const top_speed = 5.0

pub fn show(town: Village, save_failure: Text?, columns: Size) {
  weeks = town.almanac.periods(week_days).filter(week => week.days == week_days)
  shown = weeks.last_items((columns / 2 - 2) / bar_width)
  ui.row(() => {
    chart("Cupboards stocked, by week", shown.map(week => Bar {
      share: F64(week.stocked_percent()) / 100.0,
      caption: "{week.stocked_percent()}%",
      style: look.climate_style(week.climate()),
    }))

    chart("Times each coin was spent", shown.map(week => Bar {
      share: week.coin_speed() / top_speed,
      caption: week.coin_speed().to_fixed(1),
      style: look.gold,
    }))
  })

  ui.panel("Seasons", height: :fill, () => {
    ui.label(busiest_coin(town), style: look.gold)
    seasons = town.almanac.periods(season_days)
    ui.scroll_list("seasons", seasons.size, row => {
      number = seasons.size - 1 - row
      ui.styled_text(report(number * season_days, seasons[number]), wraps: false)
    })
  })

  if save_failure is some(failure) { ui.label(failure, style: look.alarm) }
  key_hints.show([("↑↓", "scroll"), ("enter", "back to the market")])
}

data Bar { share: F64, caption: Text, style: Style }

fn chart(title: Str, bars: [Bar]) {
  blocks = " ▁▂▃▄▅▆▇█".char_list()
  ui.panel(title, width: :fill, () => ui.canvas(height: :fixed(chart_height + 1), (edit frame) => {
    if bars.is_empty() {
      frame.put(0, 0, "The first week isn't over yet.", look.faint)
    }

    for i, bar in bars {
      eighths = (bar.share * F64(8 * chart_height)).round().to_int_clamped(0, 8 * chart_height)
      for level in 0..chart_height {
        block = "{blocks[(eighths - 8 * level).clamp(0, 8)]}"
        frame.put(i * bar_width, chart_height - 1 - level, block.repeat(bar_width - 1), bar.style)
      }

      frame.put(i * bar_width, chart_height, bar.caption, look.plain)
    }
  }))
}

fn busiest_coin(town: Village) -> Text {
  sales = town.ledger.coins.map(coin => story.trade_of(coin).sales)
  id = sales.find_max_by(count => count) else panic("there are {coin_count} coins")
  if sales[id] == 0 { return "Nothing has been sold yet." }
  "The busiest coin is the {story.name(id)}, with {sales[id].with_noun("sale", "sales")}."
}

fn report(first_day: Size, figures: Figures) -> List<Run> {
  climate = figures.climate()
  stars = "★".repeat(climate.stars) + "☆".repeat(most_stars - climate.stars)

  // Markets come round by the week, so fewer days than that can't tell how fast the coins move.
  (verdict, speed) = if figures.days >= week_days {
    (climate.name, "coins ×{figures.coin_speed().to_fixed(1)}")
  } else {
    ("", "")
  }

  [
    run("{calendar.season(first_day).title}, year {calendar.year(first_day)}".pad_end(17)),
    if figures.days == season_days {
      run(stars.pad_end(7), look.gold)
    } else {
      run("so far ", look.faint)
    },
    run(verdict.pad_end(13), look.climate_style(climate)),
    run("{figures.stocked_percent()}% stocked".pad_end(14)),
    run(speed.pad_end(12)),
    run(figures.sales.with_noun("sale", "sales")),
  ]
}
