// A page that lists every coin, beside the whole history of the one that's selected.
import extra/term_ui as ui
import extra/tui { Run }
import ./app { App }
import ./calendar
import ./folk { Good }
import ./key_hints
import ./ledger { CoinId, coin_count }
import ./look { run }
import ./sidebar
import ./story
import ./village { Village }

const list_width = 37

pub fn show(edit game: App) {
  ui.row(height: :fill, () => {
    ui.panel("Coin              Holder  Sales", width: :fixed(list_width), () => {
      selected = ui.list("coins", coin_count, game.browsed, id => entry(game, id))
      game.browsed = selected
    })

    ui.panel("The {story.name(game.browsed)}", width: :fill, () => {
      ui.component("{game.browsed}", () => biography(game.village, game.browsed))
    })
  })

  key_hints.show([
    ("↑↓", "choose"),
    ("enter", "mark"),
    ("tab", "scroll its history"),
    ("esc", "back"),
  ])
  if ui.is_pressed(:enter) or ui.is_pressed(:char('m')) {
    game.mark(game.browsed)
    game.turn_to(:market)
  }
}

fn entry(game: App, id: CoinId) {
  coin = game.village.ledger.coins[id]
  ui.styled_text(
    [
      run(if id == game.marked { "◆ " } else { "  " }, look.gold),
      run(story.name(id).pad_end(18)),
      run(story.holder_name(coin.holder).pad_end(6)),
      run("{story.trade_of(coin).sales}".pad_start(7)),
    ],
    wraps: false,
  )
}

fn biography(town: Village, id: CoinId) {
  coin = town.ledger.coins[id]
  trade = story.trade_of(coin)
  ui.label(sidebar.whereabouts(town, id))
  ui.text(
    "Has paid in {trade.sales.with_noun("sale", "sales")}, and clinched {trade.clinched.with_commas()}",
    style: look.gold,
  )
  ui.label("where the buyer had no coin to spare.", style: look.gold)
  ui.styled_text(
    Good.all.map(good => run("{good.name}\u{a0}{trade.count(good)}  ", look.tint(good)))
  )
  ui.separator()

  // The newest payment comes first, and the last row says where the chain began.
  payments = coin.history.size
  ui.scroll_list("history", payments + 1, row => if row < payments {
    payment = coin.history[payments - 1 - row]
    amount = if payment.amount > 1 { ", 1 of {payment.amount}p" } else { "" }
    year: List<Run> = [run("Y{calendar.year(payment.day)} ", look.faint)]
    ui.styled_text(year + sidebar.payment_line(payment) + [run(amount, look.faint)], wraps: false)
  } else {
    ui.label("First held by {story.holder_name(coin.first_holder)}", style: look.faint)
  })
}
