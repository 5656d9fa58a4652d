// Keeps a terminal that has stopped taking output from stopping the whole program.
//
// The terminal library has two kinds of write that a signal can't interrupt: a plain one, and the
// rest of a frame that has been begun. Here they go into a backlog, which is sent with the next
// frame, so the game gets to its save whatever the terminal does.
import screen_io { ScreenIo }
import system { Stdout }
import tasks

// How long a terminal has to catch up after a signal, before it's given up on.
const time_to_catch_up = 2s

pub shared port Backlog = Unsent { is_held, hold, release_if_empty, add, take_all, put_back }

pub type Unsent { bytes: List<u8> = [], holds: Bool = true }

pub fn Unsent.new() -> Unsent { Unsent {} }
fn Unsent.is_held(self) -> Bool { @holds }
fn Unsent.hold(edit self) { @holds = true }
fn Unsent.release_if_empty(edit self) { @holds = not @bytes.is_empty() }
fn Unsent.add(edit self, bytes: [u8]) { @bytes.extend(bytes) }
fn Unsent.take_all(edit self) -> List<u8> { replace(edit @bytes, []) }
fn Unsent.put_back(edit self, bytes: [u8]) { @bytes = concat([bytes, @bytes]) }

// What's still in the backlog when this provider ends is never sent.
pub data Interruptible {}

pub Interruptible is Stdout {
  fn write(self, data: [u8]) {
    if Backlog.is_held() { Backlog.add(data) } else { Stdout.write(data) }
  }

  fn flush(self) -> Stdout.flush {
    if Backlog.is_held() { :done } else { Stdout.flush() }
  }

  fn write_unbuffered(self, data: [u8], _more_ms: Int) -> Stdout.write_unbuffered {
    bytes = concat([Backlog.take_all(), data])
    sent = match Stdout.write_unbuffered(bytes, 0) {
      :torn(count) => count
      :canceled | :timed_out => 0
      outcome => return outcome
    }

    Backlog.put_back(bytes[sent..])
    :done
  }
}

pub data CarefulSuspend {}

pub CarefulSuspend is ScreenIo {
  forward size, palette, is_full_screen, hold, release, draw, write, read, wait_for_resize

  // The screen has to be left before the program stops, which can block. So Ctrl-Z saves first.
  fn suspend(self) -> ScreenIo.suspend {
    if not catch_up() { return :canceled }
    outcome = ScreenIo.suspend()
    Backlog.hold()
    outcome
  }
}

// Lets the terminal be put back, unless it's still hung after a signal. That can block, so
// save the village first.
pub fn finish() {
  if not catch_up() { _ = tasks.uncanceled(time_to_catch_up, catch_up) }
}

// Waits until the terminal has taken the backlog, and then lets plain writes through, which block.
// Returns false if the wait was interrupted.
fn catch_up() -> Bool {
  _ = Stdout.write_unbuffered([], 0)
  Backlog.release_if_empty()
  not Backlog.is_held()
}
