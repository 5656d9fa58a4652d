// What a terminal sends for the arrows and other special keys, and for some common runs of keys.
import ../folk { Person }
import ../square { Pitch, well }
import ../village { Village }

pub const up = "\x1b[A"
pub const down = "\x1b[B"
pub const right = "\x1b[C"
pub const left = "\x1b[D"
pub const end_key = "\x1b[F"
pub const esc = "\x1b"
pub const ctrl_c = "\x03"
pub const ctrl_z = "\x1a"

// A terminal sends Alt as an Esc before the key.
pub fn alt(key: Str) -> Text { "{esc}{key}" }

pub fn steps(count: Size) -> Text { ".".repeat(count) }

// The arrows that select this seller, from anywhere in a village whose stalls haven't been moved.
pub fn way_to(seller: Person, seed: Int) -> Text {
  way_to_pitch(Village.new(seed).square.pitch_of(seller))
}

pub const to_the_well: Text = way_to_pitch(well)

// These go to the top left corner first.
fn way_to_pitch(pitch: Pitch) -> Text {
  (up + left).repeat(4) + right.repeat(pitch.column) + down.repeat(pitch.row)
}
