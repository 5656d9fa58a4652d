// What wears on stalls and on nerves: poor takings, anxious neighbors, storms and rumors.
part of village

// Each is one chance in this many.
const wear_odds = 7
const storm_odds = 16
const rumor_odds = 14

const storm_damage = 4
const rumor_fright = 6

// The first week is left in peace.
const first_day_of_trouble = week_days

fn Village.neighbors(self, person: Person) -> List<Person> {
  Person.all.filter(other => distance(@square.pitch_of(other), @square.pitch_of(person)) == 1)
}

// After a market, people judge the times by their own takings and by their neighbors' faces.
fn Village.update_nerves(edit self) {
  anxious = Person.all.filter(person => @household(person).mood().is_catching)
  for person in Person.all {
    has_anxious_neighbor = @neighbors(person).any(other => anxious.has(other))
    sold = @stall(person).tally.sold
    had_goods = @stall(person).stock > 0
    edit home = @households[Int(person)]
    if has_anxious_neighbor { home.worry(1) }
    if sold == 0 and had_goods { home.worry(2) }
    if sold >= 2 { home.reassure(1) }
    if sold >= 4 { home.reassure(1) }
  }
}

fn Village.wear_stalls(edit self) {
  for person in Person.all {
    if @rng.below(wear_odds) == 0 { @damage(person, 1) }
  }
}

fn Village.damage(edit self, person: Person, amount: Size) {
  before = @stall(person).condition()
  @stalls[Int(person)].weather(amount)
  after = @stall(person).condition()
  if after != before { @announce(:stall_worn(person, after)) }
}

fn Village.pass_the_night(edit self) {
  // Worries fade a little with each new week.
  if calendar.weekday(@day) == :monday {
    for edit home in @households { home.reassure(1) }
  }

  if @day < first_day_of_trouble { return }
  unlucky = Person.all[@rng.below(person_count)]
  if @rng.below(storm_odds) == 0 {
    @storm(unlucky)
  } else if @rng.below(rumor_odds) == 0 {
    @rumor(unlucky)
  }
}

fn Village.storm(edit self, victim: Person) {
  @announce(:storm(victim))
  @damage(victim, storm_damage)
  @households[Int(victim)].worry(3)
}

// A rumor reaches the stalls next door at half its strength.
fn Village.rumor(edit self, hearer: Person) {
  @announce(:rumor(hearer))
  @households[Int(hearer)].worry(rumor_fright)
  for other in @neighbors(hearer) { @households[Int(other)].worry(rumor_fright / 2) }
}
