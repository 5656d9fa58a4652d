// What the screen shows, and what each key does.
import extra/term_ui as ui
import extra/tui { Run }
import ./app { App }
import ./calendar
import ./look { run }
import ./scene
import ./sidebar
import ./village { Village }

const tick = 50ms
const least_columns = 80
const least_rows = 24
const sidebar_width = 28
const widest_scene = 76

pub fn show(edit game: App) {
  ui.with_size((columns, rows) => {
    if columns < least_columns or rows < least_rows {
      return ui.text("The village needs a window of {least_columns} by {least_rows}. It will wait.")
    }

    header(game)
    market_screen(edit game, columns)
  })

  if ui.is_pressed(:char('q')) { ui.quit() }
}

fn header(game: App) {
  day = game.village.day
  date = "{calendar.weekday(day).title} {calendar.day_of_season(day)} {calendar.season(day).title}"
  ui.row(gap: 2, () => {
    ui.label("Follow One Coin", style: look.strong)
    ui.label("{date}, year {calendar.year(day)}")
    ui.label(time_of_day(game.village), style: look.gold)
    ui.spacer()
    if game.is_running() {
      ui.label("▸".repeat(Int(game.pace) + 1) + " {game.pace.name}", style: look.faint)
    } else {
      ui.label("paused", style: look.alarm)
    }
  })
}

fn time_of_day(town: Village) -> Text {
  match town.phase {
    :working => "at work"
    :trading(turns) => (if town.is_festival() { "festival " } else { "market " })
      + "▪".repeat(turns)
      + "·".repeat(town.turns_today() - turns)
    :resting => "nightfall"
  }
}

fn market_screen(edit game: App, columns: Size) {
  scene_width = (columns - sidebar_width - 1).clamp(scene.least_width, widest_scene)
  ui.row(height: :fixed(scene.height), gap: 1, () => {
    ui.canvas(width: :fixed(scene_width), (edit frame) => scene.draw(edit frame, game))
    lines(sidebar.selection(game))
  })

  ui.spacer()
  key_line([("space", "pause"), ("+-", "speed"), ("q", "quit")])
  clock_keys(edit game)
  stall_keys(edit game)
}

// Fills the room that's left with as many of these lines as fit.
fn lines(rows: [List<Run>]) {
  ui.canvas((edit frame) => for y, runs in rows { frame.put_row(0, y, runs) })
}

fn stall_keys(edit game: App) {
  if ui.is_pressed(:left) { game.move_cursor(-1, 0) }
  if ui.is_pressed(:right) { game.move_cursor(1, 0) }
  if ui.is_pressed(:up) { game.move_cursor(0, -1) }
  if ui.is_pressed(:down) { game.move_cursor(0, 1) }
}

fn clock_keys(edit game: App) {
  if game.is_running() and ui.every("tick", tick) { game.tick() }
  if ui.is_pressed(:char(' ')) { game.toggle_pause() }
  if ui.is_pressed(:char('.')) { game.step() }
  if ui.is_pressed(:char('+')) or ui.is_pressed(:char('=')) { game.change_pace(1) }
  if ui.is_pressed(:char('-')) { game.change_pace(-1) }
}

fn key_line(keys: [(Str, Str)]) {
  runs = keys.flat_map(((key, use)) => [run(key, look.strong), run(" {use}  ", look.faint)])
  ui.styled_text(runs, wraps: false)
}
