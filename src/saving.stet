// Saves the game in play, and tells the player how that went.
import extra/term_ui as ui
import ./app { App }
import ./village_file { VillageFile }

// Returns whether the game was saved, which it never is if it has no `file`.
pub fn try_to_save(edit game: App, file: VillageFile?) -> Bool {
  claim before VillageFile.save(_, progress) { identical(progress, (old game).progress()) }
  claim result == (VillageFile.save returned _)
  claim identical(game.village, old game.village)

  kept = file else return false
  kept.save(game.progress()) catch trouble {
    game.notices.post(:save_failed(trouble.reason))
    return false
  }

  game.notices.withdraw_save_failure()
  true
}

pub fn save_key(edit game: App, file: VillageFile?) {
  if not ui.is_pressed(:char('s')) { return }
  if file is none {
    game.notices.post(:refused("This village isn't saved."))
  } else if try_to_save(edit game, file) {
    game.notices.post(:saved)
  }
}

// Suspending can block on a hung terminal, so Ctrl-Z saves first. The key is then passed on to the
// library, which suspends the game.
pub fn save_before_suspending(edit game: App, file: VillageFile?) {
  ui.on_event(event => {
    if event is :key(:char('z'), :ctrl) { _ = try_to_save(edit game, file) }
    false
  })
}
