// The file that a village is kept in. No other module touches the disk.
import file_details
import io
import ./app { Progress }
import ./save { Save }

// How long a save waits for another program that's writing the file.
const time_to_wait = 1s

// Why a file couldn't be opened or saved, in words for the player.
pub data Trouble { reason: Text }

const already_open = Trouble { reason: "it's already open in another game" }
const changed = Trouble { reason: "something else has changed its file" }

pub type VillageFile {
  pub readonly path: Path,
  lock: io.Lock,
  // What the file held when it was opened, if it was there.
  found: List<u8>?,
  sitting: u64,
}

// Returns the village too, if there is one. No other game can open it until the file is dropped.
pub fn open(path: Path, must_be_new: Bool) -> (VillageFile, Progress?) {
  // The file is judged first, so that no lock is left beside one that's refused.
  found = contents_of(path) catch e { fail trouble(e) }
  if must_be_new and found is not none {
    fail Trouble { reason: "it already exists, and --seed starts a new village" }
  }

  var progress: Progress? = none
  if found is some(contents) {
    progress = save.decode(contents).progress catch flaw { fail Trouble { reason: flaw.message } }
  }

  lock = lock_beside(path) catch e {
    fail if e.reason is :busy { already_open } else { trouble(e) }
  }

  // Another game may have saved and left since the file was read.
  if (contents_of(path) catch e { fail trouble(e) }) != found { fail already_open }
  (VillageFile { path, lock, found, sitting: Random.bytes(8).load_le64(0) }, progress)
}

fn contents_of(path: Path) -> List<u8>? {
  file = file_details.open_regular_file(path) catch io.Error { reason: :missing, .. } {
    return none
  }

  // Something that isn't a village may be huge, and its first bytes are enough to refuse it.
  if file.read_exact(0, save.heading.size) is some(start) and start != save.heading.bytes {
    return start
  }

  file.read_all()
}

// A save replaces the file, so the lock needs one of its own. The system frees it after a crash.
fn lock_beside(path: Path) -> io.Lock { io.lock("{file_details.resolve_link(path)}.lock", 0s) }

// Whatever happens, the file holds either the whole of this save or what it held before.
pub fn VillageFile.save(self, take progress: Progress) {
  claim never uses files except [io.update]

  contents = save.encode(Save { sitting: @sitting, progress })
  io.update(@path, wait: time_to_wait, present => {
    @check_replaceable(present)
    copy contents
  }) catch io.Error(e) {
    fail trouble(e)
  }
}

// This doesn't go by which saves succeeded, since one that's cut off may have been written anyway.
fn VillageFile.check_replaceable(self, present: [u8]?) {
  // All that may be replaced is what this game opened, or a whole save from this same sitting.
  claim if succeeds and present is some(held) {
    (@found is some(opened) and held == opened) or any save.decode(decoded) returned earlier {
      decoded == held and earlier.sitting == @sitting
    }
  }

  contents = present else return
  if @found is some(found) and contents == found { return }
  if (save.decode(contents) catch _ { fail changed }).sitting != @sitting { fail changed }
}

fn trouble(failure: io.Error) -> Trouble { Trouble { reason: "{failure.reason}" } }
