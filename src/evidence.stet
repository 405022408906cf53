// What the sketches say about one building, whatever order they're in.
import ./buildings { Building }
import ./plan { Era, Lot, Placement, Plan, lots_per_street }
import ./puzzle { is_right_answer, reproduces }
import ./shoebox { Sketch, is_moved, is_order }
import ./skyline { Picture, spot_count, stroke_at }

// Only open sky shows that a building is absent. Not seeing it leaves that unknown.
pub type Finding = seen | absent | unknown

// Returns true if all that the picture shows of the building agrees with its being on this lot.
fn lines_up(picture: Picture, building: Building, lot: Lot) -> Bool {
  claim result == every spot in 0..spot_count {
    picture[spot]?.building != building or picture[spot] == stroke_at(building, lot, spot)
  }

  for spot in 0..spot_count {
    if picture[spot]?.building == building and picture[spot] != stroke_at(building, lot, spot) {
      return false
    }
  }

  true
}

// Returns true if the picture has open sky where some of the building would be.
fn sky_rules_out(picture: Picture, building: Building, lot: Lot) -> Bool {
  claim result == any spot in 0..spot_count {
    picture[spot] is none and stroke_at(building, lot, spot) is not none
  }

  for spot in 0..spot_count {
    if picture[spot] is none and stroke_at(building, lot, spot) is not none { return true }
  }

  false
}

const all_lots: List<Lot> = List.filled_by(lots_per_street, lot => lot)

// There can be several, if little of the building is ever seen.
pub fn possible_lots(sketches: [Sketch], building: Building) -> List<Lot> {
  claim every lot in 0..=lots_per_street - building.lots {
    result.has(lot) == every sketch in sketches { lines_up(sketch.picture, building, lot) }
  }

  claim every lot in result { lot + building.lots <= lots_per_street }

  all_lots.filter(lot => {
    lot + building.lots <= lots_per_street
      and sketches.all(sketch => lines_up(sketch.picture, building, lot))
  })
}

spec fn could_be_on_lot(sketches: [Sketch], building: Building, lot: Int) -> Bool {
  0 <= lot <= lots_per_street - building.lots
    and every sketch in sketches { lines_up(sketch.picture, building, lot) }
}

pub spec fn is_ever_seen(sketches: [Sketch], building: Building) -> Bool {
  any sketch in sketches { skyline.shows(sketch.picture, building) }
}

// Some sketch shows the building, and together they leave it one lot at most.
pub spec fn has_one_lot(sketches: [Sketch], building: Building) -> Bool {
  is_ever_seen(sketches, building) and every lot in 0..lots_per_street {
    every other in 0..lot {
      not (could_be_on_lot(sketches, building, lot) and could_be_on_lot(sketches, building, other))
    }
  }
}

// Wherever the sketches allow the building to be, this picture has open sky in its way.
spec fn has_no_room(sketches: [Sketch], picture: Picture, building: Building) -> Bool {
  every lot in 0..lots_per_street {
    if could_be_on_lot(sketches, building, lot) { sky_rules_out(picture, building, lot) }
  }
}

// Returns what each sketch says about the building.
pub fn findings(sketches: [Sketch], building: Building) -> List<Finding> {
  claim result.size == sketches.size
  claim every at in 0..sketches.size {
    (result[at] is :seen) == skyline.shows(sketches[at].picture, building)
  }

  claim every at in 0..sketches.size {
    result[at] is :seen
      or (result[at] is :absent) == has_no_room(sketches, sketches[at].picture, building)
  }

  lots = possible_lots(sketches, building)
  sketches.map(sketch => {
    if skyline.shows(sketch.picture, building) {
      Finding.seen
    } else if lots.all(lot => sky_rules_out(sketch.picture, building, lot)) {
      Finding.absent
    } else {
      Finding.unknown
    }
  })
}

// Three sketches that can't be in this order, since the building would have to go up twice.
pub data Gap { before: Size, absent: Size, after: Size }

pub spec fn has_gap(found: [Finding]) -> Bool {
  any before in 0..found.size {
    any absent in before..found.size {
      any after in absent..found.size {
        found[before] is :seen and found[absent] is :absent and found[after] is :seen
      }
    }
  }
}

pub fn find_gap(found: [Finding]) -> Gap? {
  claim (result is not none) == has_gap(found)
  claim if result is some(gap) {
    gap.before < gap.absent < gap.after < found.size
      and found[gap.before] is :seen
      and found[gap.absent] is :absent
      and found[gap.after] is :seen
  }

  before = try found.find(:seen)
  after = try found.find_last_where(finding => finding is :seen)
  for absent in before..after {
    if found[absent] is :absent { return Gap { before, absent, after } }
  }

  none
}

// Take any answer that reproduces the sketches, where `eras` says which era it gives to each. No
// building is called absent from a sketch in which that answer has it standing.
pub proof fn hidden_is_never_absent(
  sketches: [Sketch],
  eras: [Era],
  answer: Plan,
  piece: Placement,
) {
  require eras.size == sketches.size and answer.placements.has(piece)
  require every at in 0..sketches.size {
    reproduces(answer.placements, eras[at], sketches[at].picture)
  }

  claim every at in 0..sketches.size {
    if piece.stands_in(eras[at]) { findings(sketches, piece.building)[at] is not :absent }
  }

  // The piece's own lot is one of the possible ones, and no sky is where it stands.
  prove every at in 0..sketches.size {
    lines_up(sketches[at].picture, piece.building, piece.lot)
      and (not piece.stands_in(eras[at])
        or not sky_rules_out(sketches[at].picture, piece.building, piece.lot))
  }
}

// What one sketch shows of a plan that reproduces it.
proof fn sketch_agrees(picture: Picture, era: Era, answer: Plan, building: Building) {
  require reproduces(answer.placements, era, picture)
  claim if skyline.shows(picture, building) { answer.has_standing(building, era) }
  claim if answer.find(building) is some(piece) {
    lines_up(picture, building, piece.lot)
      and not (piece.stands_in(era) and sky_rules_out(picture, building, piece.lot))
  }
}

// A right answer has each of its buildings on a lot that the sketches allow.
pub proof fn right_lots_are_possible(
  sketches: [Sketch],
  order: [Int],
  answer: Plan,
  building: Building,
) {
  require is_right_answer(sketches, order, answer)
  claim if answer.find(building) is some(piece) { possible_lots(sketches, building).has(piece.lot) }

  if answer.find(building) is some(piece) {
    prove every at in 0..sketches.size { lines_up(sketches[at].picture, building, piece.lot) }
  }
}

// What a sketch is found to say of a building is true of every right answer.
pub proof fn findings_are_true(
  sketches: [Sketch],
  order: [Int],
  answer: Plan,
  building: Building,
  era: Era,
) {
  require is_right_answer(sketches, order, answer) and era < sketches.size
  claim match findings(sketches, building)[order[era]] {
    :seen => answer.has_standing(building, era)
    :absent => not answer.has_standing(building, era)
    :unknown => true
  }

  sketch_agrees(sketches[order[era]].picture, era, answer, building)
  right_lots_are_possible(sketches, order, answer, building)
}

// In this order, the building would have to go up twice.
pub spec fn leaves_gap(found: [Finding], order: [Int]) -> Bool {
  is_order(order, found.size) and any before in 0..found.size {
    any absent in before..found.size {
      any after in absent..found.size {
        found[order[before]] is :seen
          and found[order[absent]] is :absent
          and found[order[after]] is :seen
      }
    }
  }
}

// So a player who rules out the orders with gaps never rules out a right answer.
pub proof fn right_answers_leave_no_gap(
  sketches: [Sketch],
  order: [Int],
  answer: Plan,
  building: Building,
) {
  require is_right_answer(sketches, order, answer)
  claim not leaves_gap(findings(sketches, building), order)

  spec found = findings(sketches, building)
  prove every era in 0..sketches.size {
    found[order[era]] is :unknown
      or (found[order[era]] is :seen) == answer.has_standing(building, era)
  } by {
    findings_are_true(sketches, order, answer, building, era)
  }
}

// The evidence doesn't depend on how the player has sorted the sketches.
pub proof fn order_changes_no_finding(
  before: [Sketch],
  after: [Sketch],
  order: [Int],
  building: Building,
) {
  require is_moved(before, after, order)
  claim every era in 0..after.size {
    findings(after, building)[era] == findings(before, building)[order[era]]
  }

  claim has_one_lot(after, building) == has_one_lot(before, building)

  prove every lot in 0..lots_per_street {
    could_be_on_lot(after, building, lot) == could_be_on_lot(before, building, lot)
  }
}

// A building that's never seen could be on any lot, so one with a single lot has been seen.
pub proof fn one_possible_lot(sketches: [Sketch], building: Building) {
  require possible_lots(sketches, building).size <= 1
  claim has_one_lot(sketches, building)

  prove every lot in 0..lots_per_street {
    could_be_on_lot(sketches, building, lot) == possible_lots(sketches, building).has(lot)
  }
}

// So where the sketches leave a building one lot, every right answer has it, and has it there.
pub proof fn one_lot_is_the_right_one(
  sketches: [Sketch],
  order: [Int],
  answer: Plan,
  building: Building,
  lot: Lot,
) {
  require is_right_answer(sketches, order, answer), has_one_lot(sketches, building)
  claim answer.find(building) is some(piece)
    and possible_lots(sketches, building).has(lot) == (lot == piece.lot)

  right_lots_are_possible(sketches, order, answer, building)

  prove every at in 0..sketches.size {
    if skyline.shows(sketches[at].picture, building) { answer.find(building) is not none }
  }

  prove every other in 0..lots_per_street {
    could_be_on_lot(sketches, building, other) == possible_lots(sketches, building).has(other)
  }
}
