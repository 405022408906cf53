// A small history for other tests to share. The inn is seen in 1900, is hidden by the hotel in
// 1933, and is seen again in 1966. The kiln takes its lot in 2000.
import ./plan { Placement, Plan }
import ./puzzle { Puzzle }
import ./shoebox { Shoebox }
import ./skyline

pub const inn = Placement { building: :inn, street: 1, lot: 1, first: 0, last: 2 }
pub const hotel = Placement { building: :hotel, street: 0, lot: 0, first: 1, last: 1 }
pub const kiln = Placement { building: :kiln, street: 1, lot: 1, first: 3, last: 3 }
pub const silo = Placement { building: :silo, street: 2, lot: 4, first: 0, last: 1 }

// Returns the lane's puzzle, with its sketches in the right order and this answer on the plan.
pub fn answered(placements: [Placement]) -> Puzzle {
  history = [inn, hotel, kiln, silo]
  var plan = Plan.new()
  for placement in placements {
    plan.place(placement) catch _ { panic("a test's lots clash") }
  }

  Puzzle {
    shoebox: Shoebox.new(List.filled_by(4, era => skyline.draw(history, era))),
    pieces: history.map(placement => placement.building),
    plan,
  }
}
