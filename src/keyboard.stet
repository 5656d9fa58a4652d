// Makes sure that only a character is taken as typed with Alt.
//
// A terminal sends Alt as an Esc before the key, and the library reads any key within 50 ms of an
// Esc that way. That would swallow an arrow or a Ctrl-C. Such keys all begin with a control
// character, so they're kept apart from the Esc by a report that the game ignores.
import screen_io { ScreenIo }

const escape = '\x1b'
const focus_report = "\x1b[I"

pub data Keyboard {}

pub Keyboard is ScreenIo {
  forward size, palette, is_full_screen, hold, release, draw, write, wait_for_resize, suspend

  fn read(self, max_bytes: Size) -> ScreenIo.read {
    // This leaves room for a report before every byte.
    match ScreenIo.read(max_bytes / (focus_report.size + 1)) {
      :bytes(typed) => :bytes(keep_apart(typed))
      outcome => outcome
    }
  }
}

pub fn keep_apart(typed: [u8]) -> List<u8> {
  var bytes = List<u8>()
  for i, byte in typed {
    // The previous read may have ended with an Esc.
    may_follow_escape = i == 0 or typed[i - 1] == escape
    if may_follow_escape and (byte < ' ' or byte == '\x7f') { bytes.extend(focus_report) }
    bytes.push(byte)
  }

  bytes
}
