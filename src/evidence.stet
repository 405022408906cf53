// What the sketches say about one building, whatever order they're in.
import ./buildings { Building }
import ./plan { Era, Lot, Placement, Plan, lots_per_street }
import ./puzzle { reproduces }
import ./shoebox { Sketch }
import ./skyline { Picture, fills, seen_at, spot_count, stroke_at }

// Only open sky shows that a building is absent. Not seeing it leaves that unknown.
pub type Finding = seen | absent | unknown

// Returns true if all that the picture shows of the building agrees with its being on this lot.
fn lines_up(picture: Picture, building: Building, lot: Lot) -> Bool {
  claim result == every spot in 0..spot_count {
    picture[spot]?.building != building or picture[spot] == stroke_at(building, lot, spot)
  }

  for spot in 0..spot_count {
    if picture[spot]?.building == building and picture[spot] != stroke_at(building, lot, spot) {
      return false
    }
  }

  true
}

// Returns true if the picture has open sky where some of the building would be.
fn sky_rules_out(picture: Picture, building: Building, lot: Lot) -> Bool {
  claim result == any spot in 0..spot_count {
    picture[spot] is none and stroke_at(building, lot, spot) is not none
  }

  for spot in 0..spot_count {
    if picture[spot] is none and stroke_at(building, lot, spot) is not none { return true }
  }

  false
}

const all_lots: List<Lot> = List.filled_by(lots_per_street, lot => lot)

// There can be several, if little of the building is ever seen.
pub fn possible_lots(sketches: [Sketch], building: Building) -> List<Lot> {
  claim every lot in 0..=lots_per_street - building.lots {
    result.has(lot) == every sketch in sketches { lines_up(sketch.picture, building, lot) }
  }

  all_lots.filter(lot => {
    lot + building.lots <= lots_per_street
      and sketches.all(sketch => lines_up(sketch.picture, building, lot))
  })
}

// Returns what each sketch says about the building.
pub fn findings(sketches: [Sketch], building: Building) -> List<Finding> {
  claim result.size == sketches.size
  claim every at in 0..sketches.size {
    if result[at] is :absent {
      every lot in possible_lots(sketches, building) {
        sky_rules_out(sketches[at].picture, building, lot)
      }
    }
  }

  lots = possible_lots(sketches, building)
  sketches.map(sketch => {
    if skyline.shows(sketch.picture, building) {
      Finding.seen
    } else if lots.all(lot => sky_rules_out(sketch.picture, building, lot)) {
      Finding.absent
    } else {
      Finding.unknown
    }
  })
}

// Three sketches that can't be in this order, since the building would have to go up twice.
pub data Gap { before: Size, absent: Size, after: Size }

pub fn find_gap(found: [Finding]) -> Gap? {
  claim if result is some(gap) {
    gap.before < gap.absent < gap.after < found.size
      and found[gap.before] is :seen
      and found[gap.absent] is :absent
      and found[gap.after] is :seen
  }

  before = try found.find(:seen)
  after = try found.find_last_where(finding => finding is :seen)
  for absent in before..after {
    if found[absent] is :absent { return Gap { before, absent, after } }
  }

  none
}

// Take any answer that reproduces the sketches, where `eras` says which era it gives to each. No
// building is called absent from a sketch in which that answer has it standing.
pub proof fn hidden_is_never_absent(
  sketches: [Sketch],
  eras: [Era],
  answer: Plan,
  piece: Placement,
) {
  require eras.size == sketches.size and answer.placements.has(piece)
  require every at in 0..sketches.size {
    reproduces(answer.placements, eras[at], sketches[at].picture)
  }

  claim every at in 0..sketches.size {
    if piece.stands_in(eras[at]) { findings(sketches, piece.building)[at] is not :absent }
  }

  // The piece's own lot is one of the possible ones, and no sky is where it stands.
  prove every at in 0..sketches.size {
    lines_up(sketches[at].picture, piece.building, piece.lot)
      and (not piece.stands_in(eras[at])
        or not sky_rules_out(sketches[at].picture, piece.building, piece.lot))
  }
}
