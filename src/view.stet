// What the screen shows, and what each key does.
import extra/term_ui as ui
import extra/tui { Run, Style }
import ./advice
import ./almanac { Figures }
import ./almanac_page
import ./app { App, Page }
import ./calendar { Weekday }
import ./coin_page
import ./help_page
import ./key_hints
import ./leaving_page
import ./ledger { Ledger }
import ./look { run }
import ./saving
import ./scene
import ./sidebar
import ./village { Village }
import ./village_file { VillageFile }

const tick = 50ms
const least_columns = 80
const least_rows = 24
const sidebar_width = 28
const widest_scene = 76

const page_shortcuts: List<(Char, Page)> = [
  ('c', :coins),
  ('a', :almanac),
  ('?', :help),
  ('q', :leaving),
]

spec fn was_ordered() -> Bool {
  any ui.is_pressed(key, _, _) returned is_down {
    is_down and key is :enter | :char('.' | 'f' | 'x' | 'r' | '1'..='7')
  }
}

// A game that has no `file` isn't saved.
pub fn show(edit game: App, file: VillageFile?) {
  // Nothing that's done on another page changes the village.
  claim if old game.page != :market { identical(game.village, old game.village) }

  // Nor does anything else, unless the clock ticks, or a key asks for a step or gives an order.
  claim identical(game.village, old game.village) or ui.every returned true or was_ordered()

  // Time stands still while a stall is being carried. The scene advances only a copy.
  claim never uses Village.advance except [App.step, scene.draw]
  claim if old game.carried is not none { App.step never called }

  // The toll is spent only at the press of its key.
  claim before Village.book_festival(_) {
    last ui.is_pressed(key, _, _) returned true and key == :char('f')
  }

  claim before Village.repair(_, _) {
    last ui.is_pressed(key, _, _) returned true and key == :char('r')
  }

  // A festival is called off only at the press of its key.
  claim before Village.call_off_festival(_) {
    last ui.is_pressed(key, _, _) returned true and key == :char('x')
  }

  // The coins of a game are never swapped for new ones.
  claim never uses Ledger.new

  // The game ends only at a q, and only if it was already asking whether to leave.
  claim before ui.quit() {
    old game.page is :leaving | :leaving_anyway
      and last ui.is_pressed(key, _, _) returned true
      and key == :char('q')
  }

  // A village that's kept is never left unsaved, except by a player who was asked "Leave anyway?".
  claim before ui.quit() {
    file is none or old game.page == :leaving_anyway or VillageFile.save returned _
  }

  ui.with_size((columns, rows) => {
    is_small = columns < least_columns or rows < least_rows
    game.notices.expire(is_on_screen: game.page == :market and not is_small)
    if is_small { return small_window(edit game, file) }

    header(game)
    match game.page {
      :market => market_page(edit game, file, columns)
      :help => help_page.show(game)
      :almanac => almanac_page.show(game.village, game.notices.save_failure, columns)
      :coins => coin_page.show(edit game)
      :leaving | :leaving_anyway => leaving_page.show(edit game, file)
    }

    page_keys(edit game)
  })

  // This comes last, since it costs a pass of the view for each key that gets this far.
  saving.save_before_suspending(edit game, file)
}

// All that a player can do here is leave.
fn small_window(edit game: App, file: VillageFile?) {
  if game.page is :leaving | :leaving_anyway {
    leaving_page.show(edit game, file)
    back_keys(edit game)
    return
  }

  ui.text(
    "The village needs a window of {least_columns} by {least_rows}. It will wait, or q quits."
  )
  if ui.is_pressed(:char('q')) { game.turn_to(:leaving) }
}

fn header(game: App) {
  day = game.village.day
  date = "{calendar.weekday(day).title} {calendar.day_of_season(day)} {calendar.season(day).title}"
  ui.row(gap: 2, () => {
    ui.label("Follow One Coin", style: look.strong)
    ui.label("{date}, year {calendar.year(day)}")
    ui.label(time_of_day(game.village), style: look.gold)
    ui.spacer()
    if game.is_running() {
      ui.label("▸".repeat(Int(game.pace) + 1) + " {game.pace.name}", style: look.faint)
    } else {
      ui.label("paused", style: look.alarm)
    }
  })
}

fn time_of_day(town: Village) -> Text {
  match town.phase {
    :working => "at work"
    :trading(turns) => (if town.is_festival() { "festival " } else { "market " })
      + "▪".repeat(turns)
      + "·".repeat(town.turns_today() - turns)
    :resting => "nightfall"
  }
}

fn market_page(edit game: App, file: VillageFile?, columns: Size) {
  ui.row(() => {
    week(game.village)
    ui.spacer()
    pulse(game.village.almanac.last(calendar.week_days))
  })

  scene_width = (columns - sidebar_width - 1).clamp(scene.least_width, widest_scene)
  ui.row(height: :fixed(scene.height), gap: 1, () => {
    ui.canvas(width: :fixed(scene_width), (edit frame) => scene.draw(edit frame, game))
    lines(sidebar.lines(game))
  })

  lines(news_lines(game.village))
  status_line(game)
  key_hints.show([
    ("enter", "move"),
    ("1-7", "days"),
    ("f", "festival"),
    ("r", "repair"),
    ("m", "mark"),
    ("c", "coins"),
    ("a", "almanac"),
    ("?", "help"),
  ])
  clock_keys(edit game)
  stall_keys(edit game)
  steward_keys(edit game)
  saving.save_key(edit game, file)

  // Only the end of a season can have turned the page so far.
  if game.page == :almanac { _ = saving.try_to_save(edit game, file) }
}

// Market days are in brackets, and today is underlined.
fn week(town: Village) {
  runs = Weekday.all.flat_map(weekday => {
    is_market = town.is_market_day(weekday)
    style = if is_market { Style { ..look.gold, bold: true } } else { look.faint }
    [
      run("{Int(weekday) + 1}", look.faint),
      run(if is_market { "[{weekday.title}]" } else { " {weekday.title} " }, Style {
        ..style,
        underline: weekday == calendar.weekday(town.day),
      }),
      run(" "),
    ]
  })

  ui.styled_text(runs, wraps: false)
}

fn pulse(figures: Figures) {
  if figures.days == 0 { return }
  climate = figures.climate()
  ui.styled_text(
    [
      run(climate.name, look.climate_style(climate)),
      run(" {figures.stocked_percent()}%  "),
      run("coins ×{figures.coin_speed().to_fixed(1)}", look.gold),
    ],
    wraps: false,
  )
}

// The newest comes first, and old news fades.
fn news_lines(town: Village) -> List<List<Run>> {
  town.news.reversed().map(item => [
    run(calendar.short_date(item.day).pad_end(8), look.faint),
    run(item.event.headline(), if town.day - item.day < 3 { look.plain } else { look.faint }),
  ])
}

fn status_line(game: App) {
  if game.notices.current is some(notice) {
    ui.label(notice.words(), style: notice.style())
  } else if game.carried is some(owner) {
    ui.label(
      "Choose a pitch for {owner.title}'s stall, and press Enter. Esc leaves it be.",
      style: look.gold,
    )
  } else {
    ui.label(advice.for_village(game.village), style: Style { italic: true })
  }
}

// Fills the room that's left with as many of these lines as fit.
fn lines(rows: [List<Run>]) {
  ui.canvas((edit frame) => for y, runs in rows { frame.put_row(0, y, runs) })
}

fn stall_keys(edit game: App) {
  if ui.is_pressed(:left) { game.move_cursor(-1, 0) }
  if ui.is_pressed(:right) { game.move_cursor(1, 0) }
  if ui.is_pressed(:up) { game.move_cursor(0, -1) }
  if ui.is_pressed(:down) { game.move_cursor(0, 1) }
  if ui.is_pressed(:enter) { game.pick_up_or_put_down() }
  if ui.is_pressed(:escape) { game.cancel_move() }
  if ui.is_pressed(:char('m')) { game.mark_here() }
}

fn steward_keys(edit game: App) {
  claim identical(game.village, old game.village) or was_ordered()

  for i, digit in "1234567".char_list() {
    if ui.is_pressed(:char(digit)) { game.toggle_market_day(Weekday.all[i]) }
  }

  if ui.is_pressed(:char('f')) { game.book_festival() }
  if ui.is_pressed(:char('x')) { game.call_off_festival() }
  if ui.is_pressed(:char('r')) { game.repair() }
}

// A page's own key leads back to the market.
fn page_keys(edit game: App) {
  for (key, page) in page_shortcuts {
    if ui.is_pressed(:char(key)) {
      game.turn_to(if game.page == page { :market } else { page })
    }
  }

  back_keys(edit game)
}

fn back_keys(edit game: App) {
  if game.page != :market and (ui.is_pressed(:escape) or ui.is_pressed(:enter)) {
    game.turn_to(:market)
  }
}

fn clock_keys(edit game: App) {
  if game.is_running() and ui.every("tick", tick) { game.tick() }
  if ui.is_pressed(:char(' ')) { game.toggle_pause() }
  if game.carried is none and ui.is_pressed(:char('.')) { game.step() }
  if ui.is_pressed(:char('+')) or ui.is_pressed(:char('=')) { game.change_pace(1) }
  if ui.is_pressed(:char('-')) { game.change_pace(-1) }
}
