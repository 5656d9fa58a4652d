// The game as the player has it: the village, its clock, and what they're looking at.
import ./folk { Person }
import ./square { Pitch }
import ./village { Village }

// Each phase of a day, and each turn of a market, lasts this many beats.
pub const beats_per_turn = 48

pub table Pace | beats_per_tick: Size {
  slow         | 1
  normal       | 3
  fast         | 8
  fastest      | 24
}

pub type App {
  pub readonly village: Village,
  pub readonly pace: Pace = :normal,
  pub readonly is_paused: Bool = false,
  // How far the clock is toward the village's next step.
  pub readonly beats: Size = 0,
  pub readonly cursor: Pitch,
}

pub fn App.new(seed: Int) -> App {
  town = Village.new(seed)
  App { cursor: town.square.pitch_of(:ada), village: town }
}

pub fn App.is_running(self) -> Bool { not @is_paused }

pub fn App.tick(edit self) {
  @beats += @pace.beats_per_tick
  if @beats >= beats_per_turn { @step() }
}

pub fn App.step(edit self) {
  @beats = 0
  @village.advance()
}

pub fn App.toggle_pause(edit self) { @is_paused = not @is_paused }

pub fn App.change_pace(edit self, change: Int) {
  if Pace.all.get(Int(@pace) + change) is some(pace) { @pace = pace }
}

pub fn App.selected(self) -> Person? { @village.square.seller_at(@cursor) }

pub fn App.move_cursor(edit self, right: Int, down: Int) { @cursor = @cursor.shifted(right, down) }
