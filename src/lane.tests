// A small history for other tests to share. The inn is seen in 1900, is hidden by the hotel in
// 1933, and is seen again in 1966. The kiln takes its lot in 2000.
import ./plan { Placement, Plan }
import ./puzzle { Puzzle }
import ./shoebox { Shoebox }
import ./skyline { Spot, Stroke }

pub const inn = Placement { building: :inn, street: 1, lot: 1, first: 0, last: 2 }
pub const hotel = Placement { building: :hotel, street: 0, lot: 0, first: 1, last: 1 }
pub const kiln = Placement { building: :kiln, street: 1, lot: 1, first: 3, last: 3 }
pub const silo = Placement { building: :silo, street: 2, lot: 4, first: 0, last: 1 }

// Returns the lane's puzzle, with its sketches in the right order and this answer on the plan.
pub fn answered(placements: [Placement]) -> Puzzle {
  history = [inn, hotel, kiln, silo]
  var plan = Plan.new()
  for placement in placements {
    plan.place(placement) catch _ { panic("a test's lots clash") }
  }

  Puzzle {
    shoebox: Shoebox.new(List.filled_by(4, era => skyline.draw(history, era))),
    pieces: history.map(placement => placement.building),
    plan,
  }
}

pub type Retouch = other_glyph | other_building | sky

// Returns the solved lane with one spot of its second sketch changed, or none if that spot is sky
// and would stay so.
pub fn retouched(spot: Spot, retouch: Retouch) -> Puzzle? {
  var puzzle = answered([inn, hotel, kiln, silo])
  var pictures = puzzle.shoebox.sketches.map(sketch => sketch.picture)
  stroke = pictures[1][spot]
  pictures[1][spot] = match retouch {
    :other_glyph => Stroke { ..(try stroke), glyph: '?' }
    :other_building => Stroke { building: :shed, glyph: stroke?.glyph else ' ' }
    :sky if stroke is none => return none
    :sky => none
  }

  puzzle.shoebox = Shoebox.new(pictures)
  puzzle
}
