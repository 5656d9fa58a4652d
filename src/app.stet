// The game as the player has it: the village, its clock, and what they're looking at.
import ./calendar { Weekday }
import ./folk { Person }
import ./ledger { CoinId }
import ./notice { NoticeBoard }
import ./square { Pitch }
import ./village { Refusal, Village }

// Each phase of a day, and each turn of a market, lasts this many beats.
pub const beats_per_turn = 48

pub table Pace | beats_per_tick: Size {
  slow         | 1
  normal       | 3
  fast         | 8
  fastest      | 24
}

type Beats = Int where 0 <= it < beats_per_turn

// What's kept of a game from one sitting to the next.
pub data Progress { village: Village, beats: Beats, pace: Pace, cursor: Pitch, marked: CoinId }

// Time passes only on the market page. `leaving_anyway` asks again, when the save has failed.
pub type Page = help | market | coins | almanac | leaving | leaving_anyway

pub type App {
  pub readonly village: Village,
  pub readonly page: Page = :help,
  pub readonly pace: Pace = :normal,
  pub readonly is_paused: Bool = false,
  // How far the clock is toward the village's next step.
  pub readonly beats: Beats = 0,
  pub readonly cursor: Pitch,
  // The owner of the stall that has been picked up. It stays where it was until it's put down.
  pub readonly carried: Person? = none,
  pub readonly marked: CoinId = 0,
  // The coin that's selected on the page of coins.
  pub browsed: CoinId = 0,
  pub notices: NoticeBoard = NoticeBoard.new(),
}
  // Only time and the player's orders change the village. Marking and looking don't.
  claim every method except [
    tick,
    step,
    pick_up_or_put_down,
    toggle_market_day,
    book_festival,
    call_off_festival,
    repair,
  ] { identical(@village, old @village) }
  // Only a festival or a repair spends the toll.
  claim every method except [book_festival, repair] { @village.toll() >= (old @village).toll() }

pub fn App.new(seed: Int) -> App {
  town = Village.new(seed)
  App { cursor: town.square.pitch_of(:ada), village: town }
}

pub fn App.progress(self) -> Progress {
  Progress { village: @village, beats: @beats, pace: @pace, cursor: @cursor, marked: @marked }
}

pub fn App.resume(take progress: Progress) -> App {
  Progress { village: town, beats, pace, cursor, marked } = take progress
  App { village: town, page: :market, pace, is_paused: true, beats, cursor, marked }
}

// Coming back gives the very same village, luck included, and a step depends on nothing else.
pub proof fn resumes_as_it_was(game: App) {
  spec back = App.resume(game.progress())
  claim identical(back.village, game.village) and back.beats == game.beats
  claim back.marked == game.marked and back.cursor == game.cursor and back.pace == game.pace
  claim back.page == :market and back.is_paused and back.carried is none
}

pub fn App.is_running(self) -> Bool { @page == :market and not @is_paused and @carried is none }

// Returns whether this ended a season.
pub fn App.tick(edit self) -> Bool {
  claim identical(@village, old @village) or identical(@village, (old @village).advanced())

  @beats = Beats.of(@beats + @pace.beats_per_tick) else return @step()
  false
}

// Returns whether this ended a season, in which case it has turned to the almanac.
pub fn App.step(edit self) -> Bool {
  // What happens next depends on the village alone, and not on what's marked or selected.
  claim identical(@village, (old @village).advanced())

  ends_season =
    @village.phase == :resting and calendar.day_of_season(@village.day) == calendar.season_days
  @beats = 0
  @village.advance()
  if ends_season { @turn_to(:almanac) }
  ends_season
}

pub fn App.turn_to(edit self, page: Page) {
  @page = page
  @browsed = @marked
}

pub fn App.toggle_pause(edit self) { @is_paused = not @is_paused }

pub fn App.change_pace(edit self, change: Int) {
  if Pace.all.get(Int(@pace) + change) is some(pace) { @pace = pace }
}

pub fn App.selected(self) -> Person? { @village.square.seller_at(@cursor) }

pub fn App.move_cursor(edit self, right: Int, down: Int) { @cursor = @cursor.shifted(right, down) }

pub fn App.mark(edit self, id: CoinId) { @marked = id }

fn App.selected_purse(self) -> List<CoinId> {
  if @cursor == square.well { return @village.ledger.purse(:toll_box) }
  owner = @selected() else return []
  @village.ledger.purse(:villager(owner))
}

// Marks the first coin of the selected purse, and each time after that the next one.
pub fn App.mark_here(edit self) {
  purse = @selected_purse()
  if purse.is_empty() {
    @refuse("There's no coin here to mark.")
    return
  }

  @marked = purse[if purse.find(@marked) is some(at) { (at + 1) % purse.size } else { 0 }]
}

pub fn App.pick_up_or_put_down(edit self) {
  // Picking a stall up leaves the village as it was, and so does trying to put it on the well.
  claim if old @carried is some(moved) and old @cursor != square.well {
    @village.square.pitch_of(moved) == old @cursor and @carried is none
  } else {
    identical(@village, old @village) and @carried == (old @carried else (old self).selected())
  }

  owner = @carried else {
    @carried = @selected()
    if @carried is none { @refuse("There's no stall here to move.") }
    return
  }

  if @cursor == square.well {
    @refuse("No stall can stand on the well.")
    return
  }

  @village.move_stall(owner, @cursor)
  @carried = none
}

pub fn App.cancel_move(edit self) { @carried = none }

pub fn App.toggle_market_day(edit self, weekday: Weekday) { @village.toggle_market_day(weekday) }

pub fn App.book_festival(edit self) {
  // An order that spends nothing changes nothing.
  claim @village.toll() < (old @village).toll() or identical(@village, old @village)

  @village.book_festival() catch refusal { @refuse(@explanation(refusal)) }
}

pub fn App.call_off_festival(edit self) {
  claim if (old @village).is_festival_yet_to_open() {
    not @village.is_festival_today_or_later()
  } else {
    identical(@village, old @village)
  }

  @village.call_off_festival() catch refusal { @refuse(@explanation(refusal)) }
}

pub fn App.repair(edit self) {
  // It's the selected stall that's repaired, or else nothing changes.
  claim identical(@village, old @village)
    or (@selected() is some(chosen)
      and (old @village).stall(chosen).condition() != :sound
      and @village.stall(chosen).condition() == :sound)

  owner = @selected() else {
    @refuse("There's no stall here to repair.")
    return
  }

  @village.repair(owner) catch refusal { @refuse(@explanation(refusal)) }
}

fn App.refuse(edit self, take explanation: Text) { @notices.post(:refused(explanation)) }

fn App.explanation(self, refusal: Refusal) -> Text {
  match refusal {
    :costs(price) => "That costs {price}p, and the toll box holds {@village.toll()}p."
    :already_booked => "One festival at a time. The musicians are busy."
    :none_booked => "No festival is booked."
    :too_late => "Too late to call it off."
    :nothing_to_repair => "That stall is sound."
  }
}
