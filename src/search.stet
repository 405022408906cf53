// Picks a placement for each building, so that they all fit together and change the least.
import ./buildings { Building }
import ./plan { Placement }

// How many buildings change, how many of those move, and how many years are added or dropped. An
// earlier count outweighs any later one.
pub type Distance = (Int, Int, Int)

// `hidden_by` has the buildings that the sketches show where this one would be. `distance` is from
// the player's own placement.
pub data Candidate { piece: Placement, hidden_by: List<Building>, distance: Distance }

fn Candidate.would_cover(self, other: Candidate) -> Bool {
  @piece.street <= other.piece.street and @hidden_by.has(other.piece.building)
}

// Returns true if one answer can have both.
fn Candidate.goes_with(self, other: Candidate) -> Bool {
  if @piece.building == other.piece.building { return self == other }
  not (@piece.clashes_with(other.piece) or @would_cover(other) or other.would_cover(self))
}

fn total(pick: [Candidate]) -> Distance {
  (
    pick.sum(each => each.distance.0),
    pick.sum(each => each.distance.1),
    pick.sum(each => each.distance.2),
  )
}

// Returns each row's nearest candidate, or none if a row is empty.
fn nearest_of_each(rows: [List<Candidate>]) -> List<Candidate>? {
  var pick = List<Candidate>()
  for row in rows { pick.push(try row.min_by(each => each.distance)) }
  pick
}

// Picks a candidate from each row, so that they go together and their total is least. Returns none
// if there's no such pick that's under the limit.
//
// A box can have too many right answers to list. So this starts from the best that each building
// could do alone, and only tries other candidates where two of those conflict.
pub fn nearest(rows: [List<Candidate>], limit: Distance? = none) -> List<Candidate>? {
  ideal = try nearest_of_each(rows)
  if limit is some(least) and total(ideal) >= least { return none }
  disputed =
    ideal.first_where(each => ideal.any(other => not each.goes_with(other))) else return ideal

  keeping = nearest(rows.map(row => row.filter(each => each.goes_with(disputed))), limit)
  to_beat = keeping.map(pick => total(pick)) else limit
  nearest(rows.map(row => row.filter(each => each != disputed)), to_beat) else keeping
}
