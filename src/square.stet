// The market square: a grid of pitches around a well, and whose stall stands on each.
import bytes { Bytes }
import random { Rng }
import ./folk { Person, person_count }

pub const columns = 5
pub const rows = 3

pub type Column = Int where 0 <= it < columns
pub type Row = Int where 0 <= it < rows
pub data Pitch { column: Column, row: Row }

// Shoppers can walk past the well, but no stall can stand there.
pub const well = Pitch { column: 2, row: 1 }

pub fn all_pitches() -> List<Pitch> {
  List.filled_by(columns * rows, i => Pitch { column: i % columns, row: i / columns })
}

pub fn distance(a: Pitch, b: Pitch) -> Size { (a.column - b.column).abs() + (a.row - b.row).abs() }

// Shoppers follow their own lane first, and then cross to the goal's.
pub fn Pitch.step_toward(self, goal: Pitch) -> Pitch {
  claim distance(result, goal) == max(distance(self, goal) - 1, 0)
  claim distance(result, self) <= 1

  if @column != goal.column { return @shifted((goal.column - @column).sign(), 0) }
  @shifted(0, (goal.row - @row).sign())
}

// Stops at the edge of the square.
pub fn Pitch.shifted(self, right: Int, down: Int) -> Pitch {
  Pitch { column: (@column + right).clamp(0, columns - 1), row: (@row + down).clamp(0, rows - 1) }
}

pub type Square { pitches: [Pitch; person_count] }
  // Every stall has a pitch to itself.
  claim every i in 0..person_count {
    @pitches[i] != well and every j in 0..person_count { i == j or @pitches[i] != @pitches[j] }
  }

pub Square is Bytes

// The stalls start wherever their owners happened to put them down.
pub fn Square.scattered(edit rng: Rng) -> Square {
  var square = Square.in_rows()
  var pitches = all_pitches().filter(pitch => pitch != well)
  rng.shuffle(edit pitches)
  for i, person in Person.all { square.move(person, pitches[i]) }
  square
}

// Fills the top and bottom rows, in the order of `Person.all`.
pub fn Square.in_rows() -> Square {
  var pitches = [Pitch { column: 0, row: 0 }; person_count]
  for i in 0..person_count {
    pitches[i] = Pitch { column: i % columns, row: i / columns * 2 }
  }

  Square { pitches }
}

pub fn Square.pitch_of(self, person: Person) -> Pitch { @pitches[Int(person)] }

pub fn Square.seller_at(self, pitch: Pitch) -> Person? {
  claim every person: Person { (result == some(person)) == (@pitch_of(person) == pitch) }

  Person.all[try @pitches.find(pitch)]
}

// If another stall stands there, the two change places.
pub fn Square.move(edit self, person: Person, to: Pitch) {
  require to != well

  claim @pitch_of(person) == to

  if @pitches.find(to) is some(other) { @pitches[other] = @pitches[Int(person)] }
  @pitches[Int(person)] = to
}

test "a stall moves to a free pitch, or swaps with the one that's there" {
  var square = Square.in_rows()
  square.move(:ada, Pitch { column: 0, row: 1 })
  expect square.seller_at(Pitch { column: 0, row: 0 }) is none
  square.move(:ada, square.pitch_of(:jo))
  expect square.seller_at(Pitch { column: 4, row: 2 }) == :ada
  expect square.seller_at(Pitch { column: 0, row: 1 }) == :jo
}

test "a scattered square has every stall on it" (seed: u32) {
  var rng = random.new(seed)
  square = Square.scattered(edit rng)
  expect all_pitches().filter_map(pitch => square.seller_at(pitch)).size == person_count
}
