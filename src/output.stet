// Keeps a terminal that has stopped taking output from stopping the whole program.
//
// The terminal library has two kinds of write that a signal can't interrupt: a plain one, and the
// rest of a frame that has been begun. Here they go into a backlog, which is sent with the next
// frame, so the game gets to its save whatever the terminal does.
import screen_io { ScreenIo }
import system { Stdout }
import tasks

// How long a terminal has to catch up after a signal, before it's given up on.
const time_to_catch_up = 2s

// The bytes that the terminal has yet to take.
pub shared port Backlog = BacklogState { is_held, hold, release, is_empty, add, take_all, put_back }

// While the backlog is held, plain writes join it. Once it's released they go to the terminal, and
// can block.
pub type BacklogState { bytes: List<u8> = [], holds: Bool = true }

pub fn BacklogState.new() -> BacklogState { BacklogState {} }
fn BacklogState.is_held(self) -> Bool { @holds }
fn BacklogState.hold(edit self) { @holds = true }
fn BacklogState.release(edit self) { @holds = false }
fn BacklogState.is_empty(self) -> Bool { @bytes.is_empty() }
fn BacklogState.add(edit self, bytes: [u8]) { @bytes.extend(bytes) }
fn BacklogState.take_all(edit self) -> List<u8> { replace(edit @bytes, []) }
fn BacklogState.put_back(edit self, bytes: [u8]) { @bytes = concat([bytes, @bytes]) }

// What's still in the backlog when this provider ends is never sent.
pub data Interruptible {}

pub Interruptible is Stdout {
  fn write(self, data: [u8]) {
    if Backlog.is_held() { Backlog.add(data) } else { Stdout.write(data) }
  }

  fn flush(self) -> Stdout.flush {
    if Backlog.is_held() { :done } else { Stdout.flush() }
  }

  fn write_unbuffered(self, data: [u8], _more_ms: Int) -> Stdout.write_unbuffered {
    Backlog.add(data)
    send_backlog()
  }
}

// Waits for the terminal to take the backlog. If that's interrupted, the rest stays there.
fn send_backlog() -> Stdout.write_unbuffered {
  bytes = Backlog.take_all()
  sent = match Stdout.write_unbuffered(bytes, 0) {
    :torn(count) => count
    :canceled | :timed_out => 0
    outcome => return outcome
  }

  Backlog.put_back(bytes[sent..])
  :done
}

// Returns false if the wait was interrupted, and left something in the backlog.
fn catch_up() -> Bool {
  _ = send_backlog()
  Backlog.is_empty()
}

// The screen has to be left before the program is suspended, so those writes can't wait in the
// backlog, and may block. That's why `saving.save_before_suspending` saves at Ctrl-Z, before the
// library calls `suspend`.
pub data CarefulSuspend {}

pub CarefulSuspend is ScreenIo {
  forward size, palette, is_full_screen, hold, release, draw, write, read, wait_for_resize

  fn suspend(self) -> ScreenIo.suspend {
    if not catch_up() { return :canceled }
    Backlog.release()
    outcome = ScreenIo.suspend()
    Backlog.hold()
    outcome
  }
}

// Lets the terminal be put back, unless it's still hung after a signal. That can block, so
// save the village first.
pub fn finish() {
  if catch_up() or tasks.uncanceled(time_to_catch_up, catch_up) { Backlog.release() }
}
