// Finds the other right answers to a solved box.
//
// In a fair box they all have the same order, and each building on the same lot. So they only
// differ in streets and spans, and whether two placements can be in one answer depends on no third.
import ./buildings { Building }
import ./evidence { Finding }
import ./plan { Era, Placement, Plan, Street, street_count }
import ./puzzle { Puzzle }
import ./search { Candidate, Distance }
import ./shoebox { Sketch }
import ./skyline { Picture, spot_count, stroke_at }

// What an answer is wanted to say of one building.
pub type Wish = on(Street) | standing(Era) | absent(Era)

fn Wish.is_met_by(self, piece: Placement) -> Bool {
  match self {
    :on(street) => piece.street == street
    :standing(era) => piece.stands_in(era)
    :absent(era) => not piece.stands_in(era)
  }
}

fn distance(own: Placement, other: Placement) -> Distance {
  shared = max(min(own.last, other.last) + 1 - max(own.first, other.first), 0)
  years = (own.last + 1 - own.first) + (other.last + 1 - other.first) - 2 * shared
  (if own == other { 0 } else { 1 }, if own.street == other.street { 0 } else { 1 }, years)
}

pub fn buildings_changed(own: Plan, other: Plan) -> Int {
  own.placements.count(piece => other.find(piece.building) != piece)
}

// Returns the buildings that the picture shows where this one would be.
fn shown_in_place_of(picture: Picture, piece: Placement) -> List<Building> {
  var shown = List<Building>()
  for spot in 0..spot_count {
    if picture[spot] is some(stroke) and stroke_at(piece.building, piece.lot, spot) is not none {
      shown.push_unique(stroke.building)
    }
  }

  shown
}

// Returns true if the span has every year in which the building is seen, and none in which it's
// absent.
fn suits(found: [Finding], first: Era, last: Era) -> Bool {
  for era, finding in found {
    if finding == if first <= era <= last { Finding.absent } else { Finding.seen } { return false }
  }

  true
}

// Returns each street and span that the building could have if no other were in its way.
fn candidates(sketches: [Sketch], own: Placement) -> List<Candidate> {
  found = evidence.findings(sketches, own.building)
  shown = sketches.map(sketch => shown_in_place_of(sketch.picture, own))
  var row = List<Candidate>()
  for last in 0..sketches.size {
    for first in 0..last + 1 {
      if not suits(found, first, last) { continue }
      hidden_by = Building.all.filter(other => shown[first..last + 1].any(each => each.has(other)))
      for street in 0..street_count {
        piece = Placement { ..own, street, first, last }
        row.push(Candidate { piece, hidden_by, distance: distance(own, piece) })
      }
    }
  }

  row
}

// It has a row for each building of the player's answer.
pub type Rivals { rows: List<List<Candidate>> }

// The puzzle has to be solved.
pub fn Rivals.new(puzzle: Puzzle) -> Rivals {
  Rivals { rows: puzzle.plan.placements.map(own => candidates(puzzle.shoebox.sketches, own)) }
}

// Of the right answers that meet the wish, returns the one that's nearest to the player's.
pub fn Rivals.nearest(self, building: Building, wish: Wish) -> Plan? {
  wanted = @rows.map(row => {
    row.filter(each => each.piece.building != building or wish.is_met_by(each.piece))
  })

  pick = try search.nearest(wanted)
  Plan.of(pick.map(each => each.piece))
}
