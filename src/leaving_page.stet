// The page that asks whether to leave. It's needed because q is next to the keys for market days.
import extra/term_ui as ui
import ./app { App }
import ./key_hints
import ./look
import ./saving
import ./village_file { VillageFile }

// This is shown in a window of any size, so its lines wrap.
pub fn show(edit game: App, file: VillageFile?) {
  will_save = file is not none and game.page == :leaving
  ui.spacer()
  if game.page == :leaving_anyway and game.notices.save_failure is some(failure) {
    ui.text("Leave anyway? {failure}", style: look.alarm, align: :center)
  } else if will_save {
    ui.text("Leave the village? It will be saved.", align: :center)
  } else {
    ui.text("Leave the village? It isn't saved.", align: :center)
  }

  ui.spacer()
  key_hints.show([("q", "leave"), ("esc", "stay")], wraps: true)
  if ui.is_pressed(:char('q')) {
    if will_save and not saving.try_to_save(edit game, file) {
      game.turn_to(:leaving_anyway)
    } else {
      ui.quit()
    }
  }
}
