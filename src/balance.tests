// These play whole years, to check that the player's choices matter as they're meant to.
import ./almanac { Figures }
import ./calendar { Weekday }
import ./folk { Person }
import ./square { Pitch }
import ./testing/setup { village_with_markets }
import ./village { Village }

type Layout = as_found | huddled | sprawling

data Policy {
  days: List<Weekday>,
  layout: Layout = :as_found,
  repairs: Bool = true,
  festivals: Bool = true,
}

// Each picture has a word for each row, with a villager's initial on their pitch.
table picture(layout: Layout) -> Str {
  :as_found  => ""
  :huddled   => ".AEI. CG.BF .JDH."
  :sprawling => "AB.GH C...I DEF.J"
}

fn set_up(seed: Int, policy: Policy) -> Village {
  var town = village_with_markets(seed, policy.days)
  for row, line in picture(policy.layout).words().list() {
    for column, initial in line.bytes {
      person = Person.all.first_where(person => person.title[0] == initial) else continue
      town.move_stall(person, Pitch { column, row })
    }
  }

  town
}

fn spend_toll(edit town: Village, policy: Policy) {
  for owner in Person.all {
    cost = town.stall(owner).condition().repair_cost
    if policy.repairs and 0 < cost <= town.toll() { town.repair(owner) }
  }

  if policy.festivals
      and town.toll() >= village.festival_cost
      and not town.is_festival_today_or_later() {
    town.book_festival()
  }
}

fn play(edit town: Village, days: Size, policy: Policy) {
  end = town.day + days
  while town.day < end {
    if town.phase == :resting { spend_toll(edit town, policy) }
    town.advance()
  }
}

// The last four weeks of a dozen villages, added up.
fn outcome(days: Size, policy: Policy) -> Figures {
  almanac.total(List.filled_by(12, seed => {
    var town = set_up(seed, policy)
    play(edit town, days, policy)
    town.almanac.last(28)
  }))
}

const three_days: List<Weekday> = [:tuesday, :thursday, :saturday]
const well_tended = Policy { days: three_days, layout: :huddled }

test "a well tended market flourishes" {
  expect outcome(112, well_tended).climate() == :flourishing
}

test "a market freezes if the toll is never spent" {
  expect outcome(112, Policy { ..well_tended, repairs: false, festivals: false }).climate()
    == :frozen
}

test "coins chase too few goods if stalls are never repaired, or nobody has a day to work" {
  expect outcome(112, Policy { ..well_tended, repairs: false }).climate() == :famished
  expect outcome(112, Policy { ..well_tended, days: copy Weekday.all[..] }).climate() == :famished
}

test "stalls that stand close together fill more cupboards" {
  sprawling = outcome(112, Policy { ..well_tended, layout: :sprawling })
  expect outcome(112, well_tended).stocked_percent() >= sprawling.stocked_percent() + 3
}

fn freezes_and_thaws(seed: Int) -> Bool {
  var town = set_up(seed, well_tended)
  play(edit town, 168, Policy { ..well_tended, festivals: false })
  is_frozen = town.almanac.last(28).climate() == :frozen
  has_full_shelves = Person.all.sum(person => town.stall(person).stock) >= 50

  play(edit town, 56, well_tended)
  is_frozen and has_full_shelves and town.almanac.last(28).climate().stars >= 2
}

// About 95% of villages do, so if this fails, suspect the game and not the seeds.
test "a frozen market, with full shelves and bare cupboards, can be thawed" {
  expect List.filled_by(40, seed => seed).count(seed => freezes_and_thaws(seed)) >= 34
}
