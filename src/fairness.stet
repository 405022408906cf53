// What it means for a box to be solvable without guessing. Nothing here runs.
import ./buildings { Building }
import ./evidence { findings, has_one_lot, leaves_gap }
import ./plan { Placement, Plan }
import ./puzzle { Puzzle, is_right_answer }
import ./shoebox { Sketch, is_moved, is_order }
import ./skyline { Spot }

// The answer uses only these pieces, and only the years of the sketches, so a player can give it.
pub spec fn can_be_given(answer: Plan, pieces: [Building], sketch_count: Int) -> Bool {
  every piece in answer.placements { pieces.has(piece.building) and piece.last < sketch_count }
}

pub spec fn can_be_solved(sketches: [Sketch], pieces: [Building]) -> Bool {
  opaque
  any order: List<Int> {
    any answer: Plan {
      is_right_answer(sketches, order, answer) and can_be_given(answer, pieces, sketches.size)
    }
  }
}

// In this order, none of the pieces has to go up twice.
pub spec fn has_no_gaps(sketches: [Sketch], pieces: [Building], order: [Int]) -> Bool {
  is_order(order, sketches.size)
    and every building in pieces { not leaves_gap(findings(sketches, building), order) }
}

pub spec fn has_one_order(sketches: [Sketch], pieces: [Building]) -> Bool {
  opaque
  every order: List<Int> {
    every other: List<Int> {
      if has_no_gaps(sketches, pieces, order) and has_no_gaps(sketches, pieces, other) {
        order == other
      }
    }
  }
}

pub spec fn is_fair(sketches: [Sketch], pieces: [Building]) -> Bool {
  can_be_solved(sketches, pieces)
    and has_one_order(sketches, pieces)
    and every building in pieces { has_one_lot(sketches, building) }
}

// A fair box, with an answer that's made of its own pieces and years.
pub spec fn is_in_play(puzzle: Puzzle) -> Bool {
  is_fair(puzzle.shoebox.sketches, puzzle.pieces)
    and can_be_given(puzzle.plan, puzzle.pieces, puzzle.shoebox.sketches.size)
}

// The harm that this rules out: two players who both solve a box never disagree about its order.
pub proof fn right_answers_agree_on_the_order(
  sketches: [Sketch],
  pieces: [Building],
  order: List<Int>,
  answer: Plan,
  other_order: List<Int>,
  other_answer: Plan,
) {
  require is_fair(sketches, pieces)
  require is_right_answer(sketches, order, answer),
    is_right_answer(sketches, other_order, other_answer)
  claim order == other_order

  // Neither order has a gap, and only one order is like that.
  right_answers_have_no_gaps(sketches, pieces, order, answer)
  right_answers_have_no_gaps(sketches, pieces, other_order, other_answer)
}

pub proof fn right_answers_have_no_gaps(
  sketches: [Sketch],
  pieces: [Building],
  order: [Int],
  answer: Plan,
) {
  require is_right_answer(sketches, order, answer)
  claim has_no_gaps(sketches, pieces, order)

  prove every building in pieces { not leaves_gap(findings(sketches, building), order) } by {
    evidence.right_answers_leave_no_gap(sketches, order, answer, building)
  }
}

// A box stays fair however its undated sketches are shuffled or sorted.
pub proof fn moving_sketches_keeps_it_fair(
  before: [Sketch],
  after: [Sketch],
  moves: List<Int>,
  pieces: [Building],
) {
  require is_moved(before, after, moves), is_fair(before, pieces)
  claim is_fair(after, pieces)

  prove every building in pieces { has_one_lot(after, building) } by {
    evidence.order_changes_no_finding(before, after, moves, building)
  }

  prove every order: List<Int> {
    every other: List<Int> {
      if has_no_gaps(after, pieces, order) and has_no_gaps(after, pieces, other) { order == other }
    }
  } by {
    no_gaps_before(before, after, moves, pieces, order)
    no_gaps_before(before, after, moves, pieces, other)
  }

  prove every order: List<Int> {
    every answer: Plan {
      if is_right_answer(before, order, answer) and can_be_given(answer, pieces, before.size) {
        can_be_solved(after, pieces)
      }
    }
  } by {
    inverse_is_an_order(moves, before.size)
    composed_is_an_order(inverse(moves), order, before.size)
    solved_by(after, pieces, composed(inverse(moves), order), answer)
  }
}

pub proof fn a_swap_is_as_fair(
  before: [Sketch],
  after: [Sketch],
  a: Int,
  b: Int,
  pieces: [Building],
) {
  require 0 < a < before.size, 0 < b < before.size, after == before.swapped(a, b)
  claim is_fair(after, pieces) == is_fair(before, pieces)

  spec moves = range_list(0, before.size).swapped(a, b)

  if is_fair(before, pieces) { moving_sketches_keeps_it_fair(before, after, moves, pieces) }
  if is_fair(after, pieces) { moving_sketches_keeps_it_fair(after, before, moves, pieces) }
}

// No sketch shows a building that the player doesn't have.
pub proof fn what_is_seen_is_a_piece(
  sketches: [Sketch],
  pieces: [Building],
  at: Size,
  building: Building,
) {
  require can_be_solved(sketches, pieces),
    at < sketches.size,
    skyline.shows(sketches[at].picture, building)
  claim pieces.has(building)
}

// Open sky anywhere over a piece's lot is enough for it to be found absent.
pub proof fn open_sky_means_absent(
  sketches: [Sketch],
  pieces: [Building],
  at: Size,
  piece: Placement,
  spot: Spot,
) {
  require is_fair(sketches, pieces), pieces.has(piece.building), at < sketches.size
  require evidence.possible_lots(sketches, piece.building).has(piece.lot)
  require sketches[at].picture[spot] is none,
    skyline.stroke_at(piece.building, piece.lot, spot) is not none
  claim findings(sketches, piece.building)[at] is :absent

  prove every order: List<Int> {
    every answer: Plan {
      if is_right_answer(sketches, order, answer) {
        findings(sketches, piece.building)[at] is :absent
      }
    }
  } by {
    evidence.one_lot_is_the_right_one(sketches, order, answer, piece.building, piece.lot)
    spec era = order.find(at) else 0
    prove order[era] == at
    evidence.findings_are_true(sketches, order, answer, piece.building, era)
    prove not answer.has_standing(piece.building, era)
  }
}

// It doesn't matter how the pieces are listed.
pub proof fn same_pieces_are_as_fair(sketches: [Sketch], pieces: [Building], listed: [Building]) {
  require is_fair(sketches, pieces),
    every building: Building { pieces.has(building) == listed.has(building) }
  claim is_fair(sketches, listed)

  prove every order: List<Int> {
    has_no_gaps(sketches, pieces, order) == has_no_gaps(sketches, listed, order)
  }

  prove every answer: Plan {
    can_be_given(answer, pieces, sketches.size) == can_be_given(answer, listed, sketches.size)
  }
}

pub proof fn solved_by(sketches: [Sketch], pieces: [Building], order: List<Int>, answer: Plan) {
  require is_right_answer(sketches, order, answer), can_be_given(answer, pieces, sketches.size)
  claim can_be_solved(sketches, pieces)
}

pub spec fn composed(moves: [Int], order: [Int]) -> [Int] { order.map(at => moves.get(at) else 0) }

spec fn inverse(moves: [Int]) -> [Int] {
  range_list(0, moves.size).map(at => moves.find(at) else 0)
}

proof fn composed_is_an_order(moves: [Int], order: [Int], count: Int) {
  require is_order(moves, count), is_order(order, count)
  claim is_order(composed(moves, order), count)
  claim every era in 0..count { composed(moves, order)[era] == moves[order[era]] }
}

proof fn inverse_is_an_order(moves: [Int], count: Int) {
  require is_order(moves, count)
  claim is_order(inverse(moves), count)
  claim every at in 0..count { moves[inverse(moves)[at]] == at }

  prove every at in 0..count { inverse(moves).has(at) } by { prove inverse(moves)[moves[at]] == at }
}

pub proof fn no_gaps_before(
  before: [Sketch],
  after: [Sketch],
  moves: [Int],
  pieces: [Building],
  order: [Int],
) {
  require is_moved(before, after, moves), has_no_gaps(after, pieces, order)
  claim has_no_gaps(before, pieces, composed(moves, order))

  composed_is_an_order(moves, order, before.size)
  prove every building in pieces {
    not leaves_gap(findings(before, building), composed(moves, order))
  } by {
    evidence.order_changes_no_finding(before, after, moves, building)
  }
}
