// What the market page says in place of its advice, and for how long.
import extra/term_ui as ui
import extra/tui { Style }
import ./look

const time_on_screen = 4s

pub type Notice = refused(explanation: Text) | saved | save_failed(reason: Text)

pub fn Notice.words(self) -> Text {
  match self {
    :refused(explanation) => explanation
    :saved => "Saved."
    :save_failed(reason) => "Couldn't save: {reason}."
  }
}

pub fn Notice.style(self) -> Style {
  match self {
    :saved => look.gold
    :refused(_) | :save_failed(_) => look.alarm
  }
}

pub type NoticeBoard {
  pub readonly current: Notice? = none,
  // Whether the current notice has been on the screen yet.
  was_shown: Bool = false,
  // This names each notice's timer, so that one with the same words as the last gets its full time.
  posted_count: Size = 0,
  // A failed save's words outlast its notice, until a save works.
  pub readonly save_failure: Text? = none,
}

pub fn NoticeBoard.new() -> NoticeBoard { NoticeBoard {} }

pub fn NoticeBoard.post(edit self, take notice: Notice) {
  if notice is :save_failed(_) { @save_failure = notice.words() }
  @current = notice
  @was_shown = false
  @posted_count += 1
}

pub fn NoticeBoard.withdraw_save_failure(edit self) {
  @save_failure = none
  if @current is some(:save_failed(_)) { @current = none }
}

// A notice waits until it can be seen. It then goes for good when it leaves the screen, when its
// time is up, or at the next key. The view has to call this in every pass.
pub fn NoticeBoard.expire(edit self, is_on_screen: Bool) {
  if @current is none { return }
  if not is_on_screen {
    if @was_shown { @current = none }
    return
  }

  @was_shown = true
  if ui.after("notice {@posted_count}", time_on_screen) { @current = none }

  // The key goes on to do its own job. A character that's typed with Alt doesn't count as a key.
  ui.intercept_keys(event => {
    if not (event is :key(:char(_), mods) and mods.has_alt) { @current = none }
    false
  })
}
