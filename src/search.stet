// Picks a placement for each building, so that they all fit together and change the least.
part proofs/search

import ./buildings { Building }
import ./plan { Placement }

// How many buildings change, how many of those move, and how many years are added or dropped. An
// earlier count outweighs any later one.
pub type Distance = (Int, Int, Int)

// `hidden_by` has the buildings that the sketches show where this one would be. `distance` is from
// the player's own placement.
pub data Candidate { piece: Placement, hidden_by: List<Building>, distance: Distance }

fn Candidate.would_cover(self, other: Candidate) -> Bool {
  @piece.street <= other.piece.street and @hidden_by.has(other.piece.building)
}

// Returns true if one answer can have both.
pub fn Candidate.goes_with(self, other: Candidate) -> Bool {
  if @piece.building == other.piece.building { return self == other }
  not (@piece.clashes_with(other.piece) or @would_cover(other) or other.would_cover(self))
}

// It has a candidate from each row, and they all go together.
pub spec fn is_pick(pick: [Candidate], rows: [List<Candidate>]) -> Bool {
  pick.size == rows.size
    and every at in 0..rows.size { rows[at].has(pick[at]) }
    and every one in pick {
      every other in pick { one.goes_with(other) }
    }
}

pub spec fn exact_total(pick: [Candidate]) -> (Int, Int, Int) {
  (
    pick.sum(each => each.distance.0),
    pick.sum(each => each.distance.1),
    pick.sum(each => each.distance.2),
  )
}

fn total(pick: [Candidate]) -> Distance {
  claim result == exact_total(pick)

  (
    pick.sum(each => each.distance.0),
    pick.sum(each => each.distance.1),
    pick.sum(each => each.distance.2),
  )
}

// Returns each row's nearest candidate, or none if a row is empty.
fn nearest_of_each(rows: [List<Candidate>]) -> List<Candidate>? {
  claim (result is none) == any row in rows { row.is_empty() }
  claim if result is some(pick) {
    pick.size == rows.size and every at in 0..rows.size {
      rows[at].has(pick[at]) and every other in rows[at] { pick[at].distance <= other.distance }
    }
  }

  var pick = List<Candidate>()
  for row in rows { pick.push(try row.min_by(each => each.distance)) }
  pick
}

pub spec fn is_under(pick: [Candidate], limit: Distance?) -> Bool {
  if limit is some(least) { exact_total(pick) < least }
}

// Picks a candidate from each row, so that they go together and their total is least. Returns none
// if there's no such pick that's under the limit.
//
// A box can have too many right answers to list. So this starts from the best that each building
// could do alone, and only tries other candidates where two of those conflict.
pub fn nearest(rows: [List<Candidate>], limit: Distance? = none) -> List<Candidate>? {
  claim if result is some(found) { is_pick(found, rows) and is_under(found, limit) }
  claim every pick: List<Candidate> {
    if is_pick(pick, rows) and is_under(pick, limit) {
      result is some(found) and exact_total(found) <= exact_total(pick)
    }
  }

  ideal = try nearest_of_each(rows)
  prove every pick: List<Candidate> {
    if is_pick(pick, rows) { exact_total(ideal) <= exact_total(pick) }
  } by {
    nearer_in_each_row(ideal, pick)
  }

  if limit is some(least) and total(ideal) >= least { return none }
  disputed =
    ideal.first_where(each => ideal.any(other => not each.goes_with(other))) else return ideal

  with_it = rows.map(row => row.filter(each => each.goes_with(disputed)))
  without_it = rows.map(row => row.filter(each => each != disputed))
  prove every pick: List<Candidate> {
    is_pick(pick, rows) == (is_pick(pick, with_it) or is_pick(pick, without_it))
  } by {
    cases pick.has(disputed)
  }

  keeping = nearest(with_it, limit)
  to_beat = keeping.map(pick => total(pick)) else limit
  nearest(without_it, to_beat) else keeping
}
