// A right answer to village 1, for other tests to share. Its order is A, C, B, D.
import ./plan { Placement }

pub const bank = Placement { building: :bank, street: 1, lot: 1, first: 0, last: 3 }
pub const flats = Placement { building: :flats, street: 1, lot: 0, first: 0, last: 3 }
pub const shed = Placement { building: :shed, street: 1, lot: 3, first: 0, last: 3 }
pub const theater = Placement { building: :theater, street: 0, lot: 2, first: 0, last: 2 }
pub const works = Placement { building: :works, street: 0, lot: 0, first: 2, last: 3 }

pub fn only_in(piece: Placement, era: Size) -> Placement {
  Placement { ..piece, first: era, last: era }
}
