// Finds the other right answers to a solved box.
//
// In a fair box they all have the same order, and each building on the same lot. So they only
// differ in streets and spans, and whether two placements can be in one answer depends on no third.
part proofs/rivals

import ./buildings { Building }
import ./evidence { Finding }
import ./fairness { can_be_given, is_in_play }
import ./plan { Era, Placement, Plan, Street, street_count }
import ./puzzle { Puzzle, is_right_answer, reproduces_all, unmoved }
import ./search { Candidate, Distance, exact_total, is_pick }
import ./shoebox { Sketch }
import ./skyline { Picture, Spot, fills, seen_at, spot_count, stroke_at }

// A fair box, with a right answer on its plan.
pub spec fn is_won(puzzle: Puzzle) -> Bool { is_in_play(puzzle) and puzzle.is_solved() }

// The player could put this answer on the plan, and the box would be solved.
pub spec fn is_rival(puzzle: Puzzle, answer: Plan) -> Bool {
  can_be_given(answer, puzzle.pieces, puzzle.shoebox.sketches.size)
    and reproduces_all(answer, puzzle.shoebox.sketches)
}

// Sorting the sketches another way gives no more right answers.
pub proof fn every_right_answer_is_a_rival(puzzle: Puzzle, order: List<Int>, answer: Plan) {
  require is_won(puzzle), is_right_answer(puzzle.shoebox.sketches, order, answer)
  require can_be_given(answer, puzzle.pieces, puzzle.shoebox.sketches.size)
  claim is_rival(puzzle, answer)

  fairness.right_answers_agree_on_the_order(
    puzzle.shoebox.sketches,
    puzzle.pieces,
    order,
    answer,
    unmoved(puzzle),
    puzzle.plan,
  )
}

// What an answer is wanted to say of one building.
pub type Wish = on(Street) | standing(Era) | absent(Era)

fn Wish.is_met_by(self, piece: Placement) -> Bool {
  match self {
    :on(street) => piece.street == street
    :standing(era) => piece.stands_in(era)
    :absent(era) => not piece.stands_in(era)
  }
}

pub spec fn meets(answer: Plan, building: Building, wish: Wish) -> Bool {
  answer.find(building) is some(piece) and wish.is_met_by(piece)
}

// Of the first `eras` years, how many one placement has and the other doesn't.
spec fn years_that_differ(a: Placement, b: Placement, eras: Int) -> Int {
  if eras <= 0 { return 0 }
  era = eras - 1
  years_that_differ(a, b, era)
    + if (a.first <= era <= a.last) == (b.first <= era <= b.last) { 0 } else { 1 }
}

fn distance(own: Placement, other: Placement) -> Distance {
  claim result.2 == years_that_differ(own, other, max(own.last, other.last) + 1)

  proof spans_overlap_by(own, other, max(own.last, other.last) + 1)
  shared = max(min(own.last, other.last) + 1 - max(own.first, other.first), 0)
  years = (own.last + 1 - own.first) + (other.last + 1 - other.first) - 2 * shared
  (if own == other { 0 } else { 1 }, if own.street == other.street { 0 } else { 1 }, years)
}

pub spec fn distance_between(own: Plan, other: Plan) -> (Int, Int, Int) {
  (
    own.placements.sum(piece => distance(piece, other.find(piece.building) else piece).0),
    own.placements.sum(piece => distance(piece, other.find(piece.building) else piece).1),
    own.placements.sum(piece => distance(piece, other.find(piece.building) else piece).2),
  )
}

pub fn buildings_changed(own: Plan, other: Plan) -> Int {
  own.placements.count(piece => other.find(piece.building) != piece)
}

// Returns the buildings that the picture shows where this one would be.
fn shown_in_place_of(picture: Picture, piece: Placement) -> List<Building> {
  claim every other: Building { result.has(other) == is_in_place_of(picture, other, piece) }

  var shown = List<Building>()
  for spot in 0..spot_count {
    if picture[spot] is some(stroke) and stroke_at(piece.building, piece.lot, spot) is not none {
      shown.push_unique(stroke.building)
    }
  }

  shown
}

fn in_any_year(shown: [List<Building>], first: Era, last: Era) -> List<Building> {
  require first <= last < shown.size
  claim every other: Building {
    result.has(other) == any era in first..=last { shown[era].has(other) }
  }

  Building.all.filter(other => shown[first..last + 1].any(each => each.has(other)))
}

// Returns true if the span has every year in which the building is seen, and none in which it's
// absent.
fn suits(found: [Finding], first: Era, last: Era) -> Bool {
  claim result == is_suited(found, first, last)

  for era, finding in found {
    if finding == if first <= era <= last { Finding.absent } else { Finding.seen } { return false }
  }

  true
}

// Returns each street and span that the building could have if no other were in its way.
fn candidates(sketches: [Sketch], own: Placement) -> List<Candidate> {
  claim is_row_for(result, sketches, own)

  found = evidence.findings(sketches, own.building)
  shown = sketches.map(sketch => shown_in_place_of(sketch.picture, own))
  prove every era in 0..sketches.size {
    every other: Building {
      shown[era].has(other) == is_in_place_of(sketches[era].picture, other, own)
    }
  }

  var row = List<Candidate>()
  for last in 0..sketches.size {
    invariant is_row_up_to(row, sketches, own, (last, 0, 0))

    for first in 0..last + 1 {
      invariant is_row_up_to(row, sketches, own, (last, first, 0))

      if not suits(found, first, last) { continue }
      hidden_by = in_any_year(shown, first, last)
      prove every other: Building {
        hidden_by.has(other) == is_hidden_by(sketches, Placement { ..own, first, last }, other)
      }

      for street in 0..street_count {
        invariant is_row_up_to(row, sketches, own, (last, first, street))

        piece = Placement { ..own, street, first, last }
        row.push(Candidate { piece, hidden_by, distance: distance(own, piece) })
      }
    }
  }

  row
}

// It has a row for each building of the player's answer.
pub type Rivals { pub readonly puzzle: ProofOnly<Puzzle>, rows: List<List<Candidate>> }
  claim are_rows_for(@rows, @puzzle)

// The puzzle has to be solved.
pub fn Rivals.new(puzzle: Puzzle) -> Rivals {
  claim result.puzzle == puzzle

  Rivals {
    puzzle: proof_only(puzzle),
    rows: puzzle.plan.placements.map(own => candidates(puzzle.shoebox.sketches, own)),
  }
}

// Of the right answers that meet the wish, returns the one that's nearest to the player's.
pub fn Rivals.nearest(self, building: Building, wish: Wish) -> Plan? {
  spec own = @puzzle.plan
  spec is_asked_fairly = is_won(@puzzle) and @puzzle.pieces.has(building)
  claim if is_asked_fairly and result is some(found) {
    is_rival(@puzzle, found) and meets(found, building, wish)
  }

  // It misses none.
  claim every answer: Plan {
    if is_asked_fairly and is_rival(@puzzle, answer) and meets(answer, building, wish) {
      result is some(found) and distance_between(own, found) <= distance_between(own, answer)
    }
  }

  claim if can_be_given(own, @puzzle.pieces, @puzzle.shoebox.sketches.size)
      and result is some(found) {
    can_be_given(found, @puzzle.pieces, @puzzle.shoebox.sketches.size)
  }

  wanted = @rows.map(row => {
    row.filter(each => each.piece.building != building or wish.is_met_by(each.piece))
  })

  prove every answer: Plan {
    if is_asked_fairly and is_rival(@puzzle, answer) and meets(answer, building, wish) {
      is_pick(pick_of(answer, @rows), wanted)
        and exact_total(pick_of(answer, @rows)) == distance_between(own, answer)
    }
  } by {
    a_rival_is_a_pick(@puzzle, @rows, answer)
    totals_are_distances(@puzzle, @rows, pick_of(answer, @rows), answer)
  }

  pick = try search.nearest(wanted)
  rival = Plan.of(pick.map(each => each.piece))
  prove is_pick(pick, @rows)
  proof totals_are_distances(@puzzle, @rows, pick, rival)
  prove if is_asked_fairly { is_rival(@puzzle, rival) and meets(rival, building, wish) } by {
    a_pick_is_a_rival(@puzzle, @rows, pick, rival)
    has_every_piece(@puzzle, rival, building)
  }

  rival
}
