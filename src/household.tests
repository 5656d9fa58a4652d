test "the baker needs eggs to work, and never buys bread" {
  baker = Household { person: :ada, cupboard: [0, 0, 1, 1, 1] }
  expect baker.lacks() == [:eggs] and not baker.has_supplies()
  expect baker.offer(:bread, 9) == 0
}

test "each spare is worth less" {
  baker = Household { person: :ada, cupboard: [0, 0, 1, 2, 3] }
  expect baker.needs().map(good => baker.offer(good, 6)) == [6, 3, 2, 0]
}

test "the nervous hoard coins even when the cupboard is bare" {
  var baker = Household { person: :ada, cupboard: [0; good_count] }
  baker.worry(6)
  expect baker.mood() == :nervous and baker.offer(:eggs, 2) == 0 and baker.offer(:eggs, 3) == 1
  baker.reassure(100)
  expect baker.mood() == :calm and baker.offer(:eggs, 2) == 2
}

// How many items the baker gets through in the first twenty days of a season.
fn used_by_baker(good: Good, season: calendar.Season) -> Size {
  first_day = Int(season) * calendar.season_days
  var used = 0
  for day in first_day..first_day + 20 {
    var baker = Household.new(:ada)
    baker.consume(day)
    used += 1 - baker.kept(good)
  }

  used
}

test "supplies and the season's favorite run out sooner" {
  expect used_by_baker(:wood, :summer) == 4 and used_by_baker(:wood, :winter) == 5
  expect used_by_baker(:eggs, :summer) == 7 and used_by_baker(:eggs, :spring) == 10
}

test "the uneasy hoard one coin, the nervous two and the frightened four" {
  (nerves, left) = each((2, 6), (3, 5), (5, 5), (6, 4), (8, 4), (9, 2))
  expect Household { person: :ada, nerves }.spendable(6) == left
}
