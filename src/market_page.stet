// The page where the game is played: the square, the notes around it, the clock and the orders.
import extra/term_ui as ui
import extra/tui { Run, Style }
import ./advice
import ./almanac { Figures }
import ./app { App }
import ./calendar { Weekday }
import ./key_hints
import ./look { run }
import ./saving
import ./scene
import ./sidebar
import ./village { Village }
import ./village_file { VillageFile }

const tick = 50ms
const sidebar_width = 28
const widest_scene = 76

pub fn show(edit game: App, file: VillageFile?, columns: Size) {
  draw(game, columns)
  has_season_ended = pass_time(edit game)
  if has_season_ended { _ = saving.try_to_save(edit game, file) }
  pace_keys(edit game)
  stall_keys(edit game)
  steward_keys(edit game)
  saving.save_key(edit game, file)
}

// Time passes by the clock, or by the key for one step. Returns whether that ended a season.
fn pass_time(edit game: App) -> Bool {
  if game.is_running() and ui.every("tick", tick) { return game.tick() }
  if game.carried is none and ui.is_pressed(:char('.')) { return game.step() }
  false
}

fn pace_keys(edit game: App) {
  if ui.is_pressed(:char(' ')) { game.toggle_pause() }
  if ui.is_pressed(:char('+')) or ui.is_pressed(:char('=')) { game.change_pace(1) }
  if ui.is_pressed(:char('-')) { game.change_pace(-1) }
}

fn stall_keys(edit game: App) {
  if ui.is_pressed(:left) { game.move_cursor(-1, 0) }
  if ui.is_pressed(:right) { game.move_cursor(1, 0) }
  if ui.is_pressed(:up) { game.move_cursor(0, -1) }
  if ui.is_pressed(:down) { game.move_cursor(0, 1) }
  if ui.is_pressed(:enter) { game.pick_up_or_put_down() }
  if ui.is_pressed(:escape) { game.cancel_move() }
  if ui.is_pressed(:char('m')) { game.mark_here() }
}

// A key has asked for a step or given an order.
pub spec fn was_ordered() -> Bool {
  any ui.is_pressed(key, _, _) returned is_down {
    is_down and key is :enter | :char('.' | 'f' | 'x' | 'r' | '1'..='7')
  }
}

fn steward_keys(edit game: App) {
  claim identical(game.village, old game.village) or was_ordered()

  for i, digit in "1234567".char_list() {
    if ui.is_pressed(:char(digit)) { game.toggle_market_day(Weekday.all[i]) }
  }

  if ui.is_pressed(:char('f')) { game.book_festival() }
  if ui.is_pressed(:char('x')) { game.call_off_festival() }
  if ui.is_pressed(:char('r')) { game.repair() }
}

fn draw(game: App, columns: Size) {
  ui.row(() => {
    week(game.village)
    ui.spacer()
    pulse(game.village.almanac.last(calendar.week_days))
  })

  scene_width = (columns - sidebar_width - 1).clamp(scene.least_width, widest_scene)
  ui.row(height: :fixed(scene.height), gap: 1, () => {
    ui.canvas(width: :fixed(scene_width), (edit frame) => scene.draw(edit frame, game))
    lines(sidebar.lines(game))
  })

  lines(news_lines(game.village))
  status_line(game)
  key_hints.show([
    ("enter", "move"),
    ("1-7", "days"),
    ("f", "festival"),
    ("r", "repair"),
    ("m", "mark"),
    ("c", "coins"),
    ("a", "almanac"),
    ("?", "help"),
  ])
}

// Market days are in brackets, and today is underlined.
fn week(town: Village) {
  runs = Weekday.all.flat_map(weekday => {
    is_market = town.is_market_day(weekday)
    style = if is_market { Style { ..look.gold, bold: true } } else { look.faint }
    [
      run("{Int(weekday) + 1}", look.faint),
      run(if is_market { "[{weekday.title}]" } else { " {weekday.title} " }, Style {
        ..style,
        underline: weekday == calendar.weekday(town.day),
      }),
      run(" "),
    ]
  })

  ui.styled_text(runs, wraps: false)
}

fn pulse(figures: Figures) {
  if figures.days == 0 { return }
  climate = figures.climate()
  ui.styled_text(
    [
      run(climate.name, look.climate_style(climate)),
      run(" {figures.stocked_percent()}%  "),
      run("coins ×{figures.coin_speed().to_fixed(1)}", look.gold),
    ],
    wraps: false,
  )
}

// The newest comes first, and old news fades.
fn news_lines(town: Village) -> List<List<Run>> {
  town.news.reversed().map(item => [
    run(calendar.short_date(item.day).pad_end(8), look.faint),
    run(item.event.headline(), if town.day - item.day < 3 { look.plain } else { look.faint }),
  ])
}

fn status_line(game: App) {
  if game.notices.current is some(notice) {
    ui.label(notice.words(), style: notice.style())
  } else if game.carried is some(owner) {
    ui.label(
      "Choose a pitch for {owner.title}'s stall, and press Enter. Esc leaves it be.",
      style: look.gold,
    )
  } else {
    ui.label(advice.for_village(game.village), style: Style { italic: true })
  }
}

// Fills the room that's left with as many of these lines as fit.
fn lines(rows: [List<Run>]) {
  ui.canvas((edit frame) => for y, runs in rows { frame.put_row(0, y, runs) })
}
