// The page that the game opens on: what it's about, how to read a stall, and the keys.
import extra/term_ui as ui
import extra/tui { Run }
import ./app { App }
import ./folk { Person }
import ./key_hints
import ./ledger { coin_count }
import ./look { run }
import ./scene
import ./village { festival_cost }

const introduction: List<Text> = [
  "The baker needs eggs, the egg seller needs a basket, and everyone is waiting to be paid. "
    + "The village has only {coin_count} coins, so keep them moving. At the top right, you'll see "
    + "how well the cupboards were stocked in the last week, and how many times the average coin "
    + "was spent.",
  "Shoppers, drawn as letters, have only a few turns to walk the lanes. A market day leaves "
    + "less time for work. Nervous people hoard, and worry their neighbors. Festivals calm them.",
]

const legend = [
  "The awning, which tears with wear and storms",
  "What's sold here, and its price in pennies",
  "The shelf: ■ is for sale, and ~ is too wet to use",
  "The seller's cupboard, where × means that something has run out",
  "Their coins, with ○ hoarded and ◆ marked, and their mood",
]

const keys: List<List<(Str, Text)>> = [
  [("arrows", "select a pitch"), ("m", "mark a coin in this purse")],
  [("enter", "pick up or put down a stall"), ("c", "every coin, and its history")],
  [("1-7", "set the market days"), ("a", "the almanac")],
  [("f", "hold a festival, for {festival_cost}p"), ("space .", "pause, and take one step")],
  [("x", "call it off before it opens"), ("+ -", "faster and slower")],
  [("r", "repair a stall, for 1p or 2p"), ("s", "save now, from the market")],
]

pub fn show(game: App) {
  ui.label("")  // The smallest window has no room for a blank row at the bottom too.
  ui.column(height: :fill, gap: 1, padding: (1, 0), () => {
    for paragraph in introduction { ui.text(paragraph) }
    ui.column(() => {
      for row, picture in scene.picture(game, game.village.square.pitch_of(Person.ada)) {
        ui.styled_text(picture + [run("  {legend[row]}", look.faint)], wraps: false)
      }
    })

    ui.column(() => for pairs in keys { ui.styled_text(key_row(pairs), wraps: false) })
  })

  key_hints.show([("enter", "go to the market"), ("?", "this page"), ("q", "quit")])
}

fn key_row(pairs: [(Str, Text)]) -> List<Run> {
  pairs.flat_map(((key, use)) => [run(key.pad_end(8), look.strong), run(use.pad_end(31))])
}
