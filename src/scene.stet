// Draws the square, with its stalls, its well and its shoppers.
import extra/tui { Frame, Run, Style }
import ./app { App, beats_per_turn }
import ./folk { Person }
import ./ledger { CoinId, Holder }
import ./look { run }
import ./square { Pitch, well }
import ./stall { Condition, max_stock }
import ./village { Village }

// Each pitch has an alley on its left and a lane below it.
const stall_width = 9
const stall_height = 5
pub const least_width = square.columns * (stall_width + 1) + 1
pub const height = square.rows * (stall_height + 1)

const trail_length = 3

// The top left corner of a pitch's stall. A wider frame has wider alleys.
fn corner(frame: Frame, pitch: Pitch) -> (Int, Int) {
  spacing = (frame.columns - 1) / square.columns
  (pitch.column * spacing + (spacing - stall_width + 1) / 2, pitch.row * (stall_height + 1))
}

pub fn draw(edit frame: Frame, game: App) {
  draw_trail(edit frame, game)
  for pitch in square.all_pitches() {
    (x, y) = corner(frame, pitch)
    for row, runs in picture(game, pitch) { frame.put_row(x, y + row, runs) }
  }

  if game.carried is some(owner) {
    draw_brackets(edit frame, game.village.square.pitch_of(owner), look.faint)
  }

  draw_brackets(
    edit frame,
    game.cursor,
    if game.carried is none { look.strong } else { look.alarm },
  )
  if game.village.phase is :trading(_) { draw_shoppers(edit frame, game) }
}

fn draw_brackets(edit frame: Frame, pitch: Pitch, style: Style) {
  (x, y) = corner(frame, pitch)
  for row, (left, right) in [("┏", "┓"), ("┃", "┃"), ("┃", "┃"), ("┃", "┃"), ("┗", "┛")] {
    frame.put(x - 1, y + row, left, style)
    frame.put(x + stall_width, y + row, right, style)
  }
}

pub fn picture(game: App, pitch: Pitch) -> List<List<Run>> {
  if pitch == well { return well_picture(game) }
  owner = game.village.square.seller_at(pitch)
    else return ["", " .     . ", "", "", " .     . "].map(row => [run(row, look.faint)])

  [
    awning(game.village, owner),
    sign(game.village, owner),
    shelf(game.village, owner),
    cupboard(game.village, owner),
    purse_and_face(game, owner),
  ]
}

fn well_picture(game: App) -> List<List<Run>> {
  stone: List<List<Run>> =
    ["  ▄▄▄▄▄", "  │ ╷ │", "  ▙▄▄▄▟", "toll box"].map(row => [run(row, look.faint)])
  stone + [purse(game, :toll_box, stall_width)]
}

table canvas(condition: Condition) -> Str {
  :sound   => "▟███████▙"
  :leaky   => "▟█▀█ ██▄▙"
  :wrecked => "▗  ▄   ▖ "
}

fn awning(town: Village, owner: Person) -> List<Run> {
  stripes = [look.tint(owner.good), Style { color: :numbered(252) }]
  cloth = canvas(town.stall(owner).condition()).char_list()
  List.filled_by(cloth.size, i => run("{cloth[i]}", stripes[i % 2]))
}

fn sign(town: Village, owner: Person) -> List<Run> {
  [
    run(owner.good.sign.pad_end(stall_width - 2), look.tint(owner.good)),
    run("{town.stall(owner).price}p", look.strong),
  ]
}

fn shelf(town: Village, owner: Person) -> List<Run> {
  shown = town.stall(owner)
  dry_room = shown.condition().dry_room
  [
    run("│", look.faint),
    run("■".repeat(shown.stock), look.tint(owner.good)),
    run("_".repeat(dry_room - shown.stock) + "~".repeat(max_stock - dry_room) + "│", look.faint),
  ]
}

fn cupboard(town: Village, owner: Person) -> List<Run> {
  home = town.household(owner)
  places = home.needs().map(good => match home.kept(good) {
    0 => run("×", look.alarm)
    1 => run("▂", look.tint(good))
    2 => run("▄", look.tint(good))
    else => run("▆", look.tint(good))
  })

  [run(owner.title.pad_end(stall_width - places.size))] + places
}

fn purse_and_face(game: App, owner: Person) -> List<Run> {
  mood = game.village.household(owner).mood()
  face = run(look.face(mood).pad_start(3), look.mood_style(mood))
  purse(game, :villager(owner), stall_width - 3) + [face]
}

// Hoarded coins are hollow. A purse that's too full to draw begins with its count.
fn purse(game: App, holder: Holder, width: Size) -> List<Run> {
  ids = game.village.ledger.purse(holder)
  if ids.size <= width {
    return ids.map(id => coin(game, id)) + [run(" ".repeat(width - ids.size))]
  }

  // The marked coin is never among those that are left out.
  shown = ids.sorted_by(id => id == game.marked)
  [run("{ids.size}".pad_end(3), look.gold)] + shown.last_items(width - 3).map(id => coin(game, id))
}

fn coin(game: App, id: CoinId) -> Run {
  is_hoarded = game.village.is_hoarded(id)
  if id == game.marked {
    return run(if is_hoarded { "◇" } else { "◆" }, look.marked)
  }

  if is_hoarded { run("○", look.faint) } else { run("●", look.gold) }
}

// The marked coin's last few payments, with the newest brightest.
fn draw_trail(edit frame: Frame, game: App) {
  payments = game.village.ledger.coins[game.marked].history.last_items(trail_length)
  for i, payment in payments {
    (from, to) = (pitch_of(game.village, payment.from), pitch_of(game.village, payment.to))
    dot = if i == payments.size - 1 { run("•", look.gold) } else { run("·", look.faint) }
    for (x, y) in route(frame, from, to, stall_width / 2) { frame.put_row(x, y, [dot]) }
  }
}

fn pitch_of(town: Village, holder: Holder) -> Pitch {
  match holder {
    :villager(person) => town.square.pitch_of(person)
    :toll_box => well
  }
}

// The cells from the lane in front of one pitch to the lane in front of another, by way of an
// alley if the lanes differ. `place` is how far along each stall to stand.
fn route(frame: Frame, from: Pitch, to: Pitch, place: Int) -> List<(Int, Int)> {
  (from_x, from_y) = corner(frame, from)
  (to_x, to_y) = corner(frame, to)
  alley = if place > stall_width / 2 { to_x + stall_width } else { to_x - 1 }
  start = (from_x + place, from_y + stall_height)
  end = (to_x + place, to_y + stall_height)
  bends: List<(Int, Int)> = if from.row == to.row {
    [end]
  } else {
    [(alley, start.1), (alley, end.1), end]
  }

  var cells: List<(Int, Int)> = [start], at = start
  for bend in bends {
    while at != bend {
      at = (at.0 + (bend.0 - at.0).sign(), at.1 + (bend.1 - at.1).sign())
      cells.push(at)
    }
  }

  cells
}

// Shoppers are drawn on their way to where the next turn will find them, so that they arrive just
// as their coins change hands.
fn draw_shoppers(edit frame: Frame, game: App) {
  next = game.village.advanced()
  for person in Person.all {
    (from, to) = (game.village.shopper(person).at, next.shopper(person).at)
    cells = route(frame, from, to, Int(person))
    (x, y) = cells[cells.size * game.beats / beats_per_turn]
    is_idle = from == to and game.village.errand(person) is :wait | :done
    style = if game.village.ledger.coins[game.marked].holder == :villager(person) {
      look.marked
    } else if is_idle {
      look.faint
    } else {
      Style { ..look.tint(person.good), reverse: true, bold: true }
    }

    frame.put(x, y, person.title[..1], style)
  }
}
