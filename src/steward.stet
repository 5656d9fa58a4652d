// The toll, and the two things that the player can spend it on.
part of village

// No toll is taken while the box holds this many coins.
pub const toll_box_room = 8

// Each of this many villagers earns one coin for playing at a festival.
pub const festival_cost = 4

const festival_cheer = 5
const festival_extra_turns = 4

pub type Refusal = costs(Size) | already_booked | nothing_to_repair

pub fn Village.toll(self) -> Size { @ledger.balance(:toll_box) }

// Ties go by lot, so that nobody is favored for their place in the alphabet.
fn Village.poorest_first(edit self) -> List<Person> {
  claim is_permutation(result, Person.all)
  claim every j in 0..result.size {
    every i in 0..j { @coins(result[i]) <= @coins(result[j]) }
  }

  var people = copy Person.all[..]
  @rng.shuffle(edit people)
  people.sorted_by(person => @coins(person))
}

// The fullest purse pays, whether or not it's hoarded, so even a frozen market can be thawed.
fn Village.collect_toll(edit self) {
  claim @toll() == (old self).toll() + Int((old self).toll() < toll_box_room)

  if @toll() >= toll_box_room { return }
  richest = @poorest_first().last() else panic("the village has people in it")

  // The box has only some of the coins, so the fullest purse can't be empty.
  proof ledger.coins_add_up(@ledger)
  prove every person: Person { @coins(person) <= @coins(richest) }
  @ledger.pay(@day, :villager(richest), :toll_box, 1, :toll)
}

// The poorest are hired at once, and the festival is the next day.
pub fn Village.book_festival(edit self) {
  claim succeeds == ((old self).toll() >= festival_cost and not (old self).is_festival_booked())
  claim if succeeds {
    @toll() == (old self).toll() - festival_cost and @is_festival_booked()
  }

  claim if fails { identical(self, old self) }

  if @is_festival_booked() { fail Refusal.already_booked }
  if @toll() < festival_cost { fail Refusal.costs(festival_cost) }
  hired = copy @poorest_first()[..festival_cost]
  for person in hired {
    @ledger.pay(@day, :toll_box, :villager(person), 1, :festival)
  }

  @festival_day = @day + 1
  @announce(:festival_booked(hired))
}

// This stays true until the festival's day is over.
pub fn Village.is_festival_booked(self) -> Bool { @festival_day is some(day) and day >= @day }

pub fn Village.is_festival(self) -> Bool { @festival_day == @day }

fn Village.celebrate(edit self) {
  for edit home in @households { home.reassure(festival_cheer) }
  @announce(:festival)
}

// The poorer woodcutter gets the job.
pub fn Village.repair(edit self, owner: Person) {
  spec cost = (old self).stall(owner).condition().repair_cost
  claim succeeds == (0 < cost <= (old self).toll())
  claim if succeeds {
    @toll() == (old self).toll() - cost and @stall(owner).condition() == :sound
  }

  claim if fails { identical(self, old self) }

  price = Amount.of(@stall(owner).condition().repair_cost) else fail Refusal.nothing_to_repair
  if @toll() < price { fail Refusal.costs(price) }
  carpenter = @poorest_first().first_where(person => person.good == :wood)
    else panic("the village has woodcutters")
  @ledger.pay(@day, :toll_box, :villager(carpenter), price, :repair)
  @stalls[Int(owner)].repair()
  @announce(:repaired(owner, carpenter))
}
