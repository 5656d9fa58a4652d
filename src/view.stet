// Chooses the page to show, under a line with the date, and has the keys that turn the pages.
import extra/term_ui as ui
import ./almanac_page
import ./app { App, Page }
import ./calendar
import ./coin_page
import ./help_page
import ./leaving_page
import ./ledger { Ledger }
import ./look
import ./market_page
import ./saving
import ./scene
import ./village { Village }
import ./village_file { VillageFile }

const least_columns = 80
const least_rows = 24

const page_shortcuts: List<(Char, Page)> = [
  ('c', :coins),
  ('a', :almanac),
  ('?', :help),
  ('q', :leaving),
]

// A game that has no `file` isn't saved. The claims are here so that they cover every page.
pub fn show(edit game: App, file: VillageFile?) {
  // Nothing that's done on another page changes the village.
  claim if old game.page != :market { identical(game.village, old game.village) }

  // Nor does anything else, unless the clock ticks, or a key asks for a step or gives an order.
  claim identical(game.village, old game.village)
    or ui.every returned true
    or market_page.was_ordered()

  // Time stands still while a stall is being carried. The scene advances only a copy.
  claim never uses Village.advance except [App.step, scene.draw]
  claim if old game.carried is not none { App.step never called }

  // The toll is spent only at the press of its key.
  claim before Village.book_festival(_) {
    last ui.is_pressed(key, _, _) returned true and key == :char('f')
  }

  claim before Village.repair(_, _) {
    last ui.is_pressed(key, _, _) returned true and key == :char('r')
  }

  // A festival is called off only at the press of its key.
  claim before Village.call_off_festival(_) {
    last ui.is_pressed(key, _, _) returned true and key == :char('x')
  }

  // The coins of a game are never swapped for new ones.
  claim never uses Ledger.new

  // The game ends only at a q, and only if it was already asking whether to leave.
  claim before ui.quit() {
    old game.page is :leaving | :leaving_anyway
      and last ui.is_pressed(key, _, _) returned true
      and key == :char('q')
  }

  // A village that's kept is never left unsaved, except by a player who was asked "Leave anyway?".
  claim before ui.quit() {
    file is none or old game.page == :leaving_anyway or VillageFile.save returned _
  }

  ui.with_size((columns, rows) => fill_window(edit game, file, columns, rows))

  // This comes last, since it costs a pass of the view for each key that gets this far.
  saving.save_before_suspending(edit game, file)
}

fn fill_window(edit game: App, file: VillageFile?, columns: Size, rows: Size) {
  is_small = columns < least_columns or rows < least_rows
  game.notices.expire(is_on_screen: game.page == :market and not is_small)
  if is_small { small_window(edit game, file) } else { current_page(edit game, file, columns) }
}

fn current_page(edit game: App, file: VillageFile?, columns: Size) {
  header(game)
  match game.page {
    :market => market_page.show(edit game, file, columns)
    :help => help_page.show(game)
    :almanac => almanac_page.show(game.village, game.notices.save_failure, columns)
    :coins => coin_page.show(edit game)
    :leaving | :leaving_anyway => leaving_page.show(edit game, file)
  }

  page_keys(edit game)
}

// All that a player can do here is leave.
fn small_window(edit game: App, file: VillageFile?) {
  if game.page is :leaving | :leaving_anyway {
    leaving_page.show(edit game, file)
    back_keys(edit game)
    return
  }

  ui.text(
    "The village needs a window of {least_columns} by {least_rows}. It will wait, or q quits."
  )
  if ui.is_pressed(:char('q')) { game.turn_to(:leaving) }
}

fn header(game: App) {
  day = game.village.day
  date = "{calendar.weekday(day).title} {calendar.day_of_season(day)} {calendar.season(day).title}"
  ui.row(gap: 2, () => {
    ui.label("Follow One Coin", style: look.strong)
    ui.label("{date}, year {calendar.year(day)}")
    ui.label(time_of_day(game.village), style: look.gold)
    ui.spacer()
    if game.is_running() {
      ui.label("▸".repeat(Int(game.pace) + 1) + " {game.pace.name}", style: look.faint)
    } else {
      ui.label("paused", style: look.alarm)
    }
  })
}

fn time_of_day(town: Village) -> Text {
  match town.phase {
    :working => "at work"
    :trading(turns) => (if town.is_festival_today() { "festival " } else { "market " })
      + "▪".repeat(turns)
      + "·".repeat(town.turns_today() - turns)
    :resting => "nightfall"
  }
}

// A page's own key leads back to the market.
fn page_keys(edit game: App) {
  for (key, page) in page_shortcuts {
    if ui.is_pressed(:char(key)) {
      game.turn_to(if game.page == page { :market } else { page })
    }
  }

  back_keys(edit game)
}

fn back_keys(edit game: App) {
  if game.page != :market and (ui.is_pressed(:escape) or ui.is_pressed(:enter)) {
    game.turn_to(:market)
  }
}
