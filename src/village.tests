// A right answer to village 1, for other tests to share. Its order is A, C, B, D.
import ./app { App }
import ./plan { Placement }
import ./typing { set_out }

pub const bank = Placement { building: :bank, street: 1, lot: 1, first: 0, last: 3 }
pub const flats = Placement { building: :flats, street: 1, lot: 0, first: 0, last: 3 }
pub const shed = Placement { building: :shed, street: 1, lot: 3, first: 0, last: 3 }
pub const theater = Placement { building: :theater, street: 0, lot: 2, first: 0, last: 2 }
pub const works = Placement { building: :works, street: 0, lot: 0, first: 2, last: 3 }

pub fn only_in(piece: Placement, era: Size) -> Placement {
  Placement { ..piece, first: era, last: era }
}

// The shed may be hidden until 2000, so the answer is just as right with this one.
pub const late_shed = only_in(shed, 3)

// Its replay has just begun. The last move stretched the works from 1966 to 2000.
pub fn solved_village_1(with_shed: Placement = shed) -> App {
  app = set_out(:village, 1, "ACBD", [bank, flats, with_shed, theater, works])
  expect app.game.puzzle.is_solved() and app.is_replaying()
  app
}
