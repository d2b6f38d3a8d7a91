// Limits each person's connections, so that nobody can shut the others out, or keep them waiting
// behind many commands at once.
import ./rooms { Name }

// This allows for a few devices, and for dead connections that haven't been noticed yet.
const max_per_person = 8

// Who has each of the connections that are signed in.
pub type Seating { holders: Map<Int, Name> = Map(), last_id: Int = 0 }

pub shared port Seats = Seating { reserve, release }

pub fn Seating.new() -> Seating { Seating {} }

// A seat is given back however its connection ends, even in a panic.
pub unique type Seat { id: Int } cleanup Seats.release(id)

// Returns none if the person has all the seats that they may.
pub fn Seating.reserve(edit self, person: Name) -> Seat? {
  if @holders.count((_, holder) => holder == person) >= max_per_person { return none }
  @last_id += 1
  @holders[@last_id] = person
  Seat { id: @last_id }
}

pub fn Seating.release(edit self, id: Int) { _ = @holders.swap_remove(id) }
