// What the screen shows, and what each key does.
import extra/term_ui as ui
import ./app { App }
import ./calendar
import ./look { run }
import ./scene
import ./village { Village }

const tick = 50ms
const least_columns = 80
const least_rows = 24

pub fn show(edit game: App) {
  ui.with_size((columns, rows) => {
    if columns < least_columns or rows < least_rows {
      return ui.text("The village needs a window of {least_columns} by {least_rows}. It will wait.")
    }

    header(game)
    market_screen(edit game)
  })

  if ui.is_pressed(:char('q')) { ui.quit() }
}

fn header(game: App) {
  day = game.village.day
  date = "{calendar.weekday(day).title} {calendar.day_of_season(day)} {calendar.season(day).title}"
  ui.row(gap: 2, () => {
    ui.label("Follow One Coin", style: look.strong)
    ui.label("{date}, year {calendar.year(day)}")
    ui.label(time_of_day(game.village), style: look.gold)
    ui.spacer()
    if game.is_running() {
      ui.label("▸".repeat(Int(game.pace) + 1) + " {game.pace.name}", style: look.faint)
    } else {
      ui.label("paused", style: look.alarm)
    }
  })
}

fn time_of_day(town: Village) -> Text {
  match town.phase {
    :working => "at work"
    :trading(turns) => (if town.is_festival() { "festival " } else { "market " })
      + "▪".repeat(turns)
      + "·".repeat(town.turns_today() - turns)
    :resting => "nightfall"
  }
}

fn market_screen(edit game: App) {
  ui.canvas(height: :fixed(scene.height), (edit frame) => scene.draw(edit frame, game))
  ui.spacer()
  key_line([("space", "pause"), ("+-", "speed"), ("q", "quit")])
  clock_keys(edit game)
}

fn clock_keys(edit game: App) {
  if game.is_running() and ui.every("tick", tick) { game.tick() }
  if ui.is_pressed(:char(' ')) { game.toggle_pause() }
  if ui.is_pressed(:char('.')) { game.step() }
  if ui.is_pressed(:char('+')) or ui.is_pressed(:char('=')) { game.change_pace(1) }
  if ui.is_pressed(:char('-')) { game.change_pace(-1) }
}

fn key_line(keys: [(Str, Str)]) {
  runs = keys.flat_map(((key, use)) => [run(key, look.strong), run(" {use}  ", look.faint)])
  ui.styled_text(runs, wraps: false)
}
