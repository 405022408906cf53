// Why the picks of candidates that go together are just the right answers.
part of rivals

spec fn is_in_place_of(picture: Picture, other: Building, piece: Placement) -> Bool {
  any spot in 0..spot_count {
    picture[spot]?.building == other and stroke_at(piece.building, piece.lot, spot) is not none
  }
}

spec fn is_hidden_by(sketches: [Sketch], piece: Placement, other: Building) -> Bool {
  any era in 0..sketches.size {
    piece.stands_in(era) and is_in_place_of(sketches[era].picture, other, piece)
  }
}

spec fn is_suited(found: [Finding], first: Int, last: Int) -> Bool {
  every era in 0..found.size {
    if first <= era <= last { found[era] is not :absent } else { found[era] is not :seen }
  }
}

spec fn could_replace(piece: Placement, sketches: [Sketch], own: Placement) -> Bool {
  piece.building == own.building
    and piece.lot == own.lot
    and piece.last < sketches.size
    and is_suited(evidence.findings(sketches, own.building), piece.first, piece.last)
}

spec fn is_candidate(each: Candidate, sketches: [Sketch], own: Placement) -> Bool {
  could_replace(each.piece, sketches, own)
    and each.distance == distance(own, each.piece)
    and every other: Building {
      each.hidden_by.has(other) == is_hidden_by(sketches, each.piece, other)
    }
}

// The row has only candidates, and has all that come before this last year, first year and street.
spec fn is_row_up_to(
  row: [Candidate],
  sketches: [Sketch],
  own: Placement,
  next: (Int, Int, Int),
) -> Bool {
  every each in row { is_candidate(each, sketches, own) } and every piece: Placement {
    if could_replace(piece, sketches, own) and (piece.last, piece.first, piece.street) < next {
      any each in row { each.piece == piece }
    }
  }
}

spec fn is_row_for(row: [Candidate], sketches: [Sketch], own: Placement) -> Bool {
  every each in row { is_candidate(each, sketches, own) } and every piece: Placement {
    if could_replace(piece, sketches, own) {
      any each in row { each.piece == piece }
    }
  }
}

spec fn are_rows_for(rows: [List<Candidate>], puzzle: Puzzle) -> Bool {
  rows.size == puzzle.plan.placements.size and every at in 0..rows.size {
    is_row_for(rows[at], puzzle.shoebox.sketches, puzzle.plan.placements[at])
  }
}

spec fn years_within(first: Int, last: Int, eras: Int) -> Int {
  max(min(last + 1, eras) - first, 0)
}

proof fn spans_overlap_by(a: Placement, b: Placement, eras: Int) {
  claim years_that_differ(a, b, eras)
    == years_within(a.first, a.last, eras)
      + years_within(b.first, b.last, eras)
      - 2 * years_within(max(a.first, b.first), min(a.last, b.last), eras)
}

// A right answer has every piece, on the player's lot, and with a span that suits the sketches.
proof fn has_every_piece(puzzle: Puzzle, answer: Plan, building: Building) {
  require is_won(puzzle), is_rival(puzzle, answer), puzzle.pieces.has(building)
  claim puzzle.plan.find(building) is some(own)
    and answer.find(building) is some(piece)
    and could_replace(piece, puzzle.shoebox.sketches, own)

  spec sketches = puzzle.shoebox.sketches
  prove is_right_answer(sketches, unmoved(puzzle), puzzle.plan)
  evidence.one_lot_is_the_right_one(sketches, unmoved(puzzle), answer, building, 0)
  if answer.find(building) is some(piece) {
    // The sketches allow one lot, and both answers have the building there.
    evidence.one_lot_is_the_right_one(sketches, unmoved(puzzle), answer, building, piece.lot)
    evidence.one_lot_is_the_right_one(sketches, unmoved(puzzle), puzzle.plan, building, piece.lot)
    prove every era in 0..sketches.size {
      evidence.findings(sketches, building)[era] is :unknown
        or (evidence.findings(sketches, building)[era] is :seen) == piece.stands_in(era)
    } by {
      evidence.findings_are_true(sketches, unmoved(puzzle), answer, building, era)
    }
  }
}

// If the sketches show one building in the place of another, it's on a nearer street.
proof fn what_hides_is_nearer(puzzle: Puzzle, answer: Plan, far: Placement, near: Placement) {
  require is_rival(puzzle, answer), answer.placements.has(far), answer.placements.has(near)
  require far != near, is_hidden_by(puzzle.shoebox.sketches, far, near.building)
  claim near.street < far.street
}

// `pick_of` has to give something for a row that has none of an answer's placements.
const stand_in = Candidate {
  piece: Placement { building: :shed, street: 0, lot: 0, first: 0, last: 0 },
  hidden_by: [],
  distance: (0, 0, 0),
}

spec fn chosen_by(answer: Plan, row: [Candidate]) -> Candidate {
  row.first_where(each => answer.placements.has(each.piece)) else stand_in
}

spec fn pick_of(answer: Plan, rows: [List<Candidate>]) -> [Candidate] {
  rows.map(row => chosen_by(answer, row))
}

proof fn a_rival_is_a_pick(puzzle: Puzzle, rows: [List<Candidate>], answer: Plan) {
  require is_won(puzzle), are_rows_for(rows, puzzle), is_rival(puzzle, answer)
  claim is_pick(pick_of(answer, rows), rows)
  claim every each in pick_of(answer, rows) { answer.placements.has(each.piece) }

  spec pick = pick_of(answer, rows)
  prove every at in 0..rows.size {
    rows[at].has(pick[at]) and answer.placements.has(pick[at].piece)
  } by {
    has_every_piece(puzzle, answer, puzzle.plan.placements[at].building)
  }

  prove every at in 0..rows.size {
    is_candidate(pick[at], puzzle.shoebox.sketches, puzzle.plan.placements[at])
  }

  prove every far in 0..rows.size {
    every near in 0..rows.size {
      if far != near and pick[far].hidden_by.has(pick[near].piece.building) {
        pick[near].piece.street < pick[far].piece.street
      }
    }
  } by {
    what_hides_is_nearer(puzzle, answer, pick[far].piece, pick[near].piece)
  }
}

proof fn totals_are_distances(
  puzzle: Puzzle,
  rows: [List<Candidate>],
  pick: [Candidate],
  answer: Plan,
) {
  require are_rows_for(rows, puzzle), is_pick(pick, rows)
  require every each in pick { answer.placements.has(each.piece) }
  claim exact_total(pick) == distance_between(puzzle.plan, answer)

  spec own = puzzle.plan.placements
  prove every at in 0..own.size {
    pick[at].distance == distance(own[at], answer.find(own[at].building) else own[at])
  }
}

// Where a span suits the sketches, the building covers none of their sky.
proof fn covers_no_sky(puzzle: Puzzle, own: Placement, piece: Placement, era: Era, spot: Spot) {
  require is_won(puzzle), puzzle.plan.placements.has(own), era < puzzle.shoebox.sketches.size
  require could_replace(piece, puzzle.shoebox.sketches, own), fills(piece, era, spot)
  claim puzzle.shoebox.sketches[era].picture[spot] is not none

  spec sketches = puzzle.shoebox.sketches
  evidence.findings_are_true(sketches, unmoved(puzzle), puzzle.plan, own.building, era)
  prove every lot in evidence.possible_lots(sketches, own.building) { lot == own.lot } by {
    evidence.one_lot_is_the_right_one(sketches, unmoved(puzzle), puzzle.plan, own.building, lot)
  }
}

// Where a sketch shows a building, any span that suits the sketches has it there.
proof fn shows_what_is_seen(
  puzzle: Puzzle,
  own: Placement,
  piece: Placement,
  era: Era,
  spot: Spot,
) {
  require is_won(puzzle), puzzle.plan.placements.has(own), era < puzzle.shoebox.sketches.size
  require could_replace(piece, puzzle.shoebox.sketches, own)
  require puzzle.shoebox.sketches[era].picture[spot]?.building == own.building
  claim fills(piece, era, spot)
  claim puzzle.shoebox.sketches[era].picture[spot] == stroke_at(piece.building, piece.lot, spot)
}

spec fn is_plan_of(answer: Plan, pick: [Candidate]) -> Bool {
  answer.placements.size == pick.size
    and every at in 0..pick.size { answer.placements[at] == pick[at].piece }
}

proof fn a_pick_draws_the_spot(
  puzzle: Puzzle,
  rows: [List<Candidate>],
  pick: [Candidate],
  answer: Plan,
  era: Era,
  spot: Spot,
) {
  require is_won(puzzle), are_rows_for(rows, puzzle), is_pick(pick, rows), is_plan_of(answer, pick)
  require era < puzzle.shoebox.sketches.size
  claim seen_at(answer.placements, era, spot) == puzzle.shoebox.sketches[era].picture[spot]

  spec sketches = puzzle.shoebox.sketches
  spec own = puzzle.plan.placements
  prove every at in 0..own.size { is_candidate(pick[at], sketches, own[at]) }
  prove seen_at(own, era, spot) == sketches[era].picture[spot]
  if sketches[era].picture[spot] is some(stroke) {
    if own.find_where(piece => piece.building == stroke.building) is some(shown) {
      shows_what_is_seen(puzzle, own[shown], pick[shown].piece, era, spot)

      // Any other building there is hidden by this one, so it only goes with it if it's behind.
      prove every at in 0..own.size {
        if fills(pick[at].piece, era, spot) { pick[shown].piece.street <= pick[at].piece.street }
      } by {
        prove is_in_place_of(sketches[era].picture, stroke.building, pick[at].piece)
        prove pick[at].hidden_by.has(stroke.building)
        prove pick[at].goes_with(pick[shown])
      }

      skyline.only_the_nearer_hide(answer, pick[shown].piece, era, spot)
    }
  } else {
    prove every at in 0..own.size { not fills(pick[at].piece, era, spot) } by {
      if fills(pick[at].piece, era, spot) {
        covers_no_sky(puzzle, own[at], pick[at].piece, era, spot)
      }
    }
  }
}

proof fn a_pick_is_a_rival(
  puzzle: Puzzle,
  rows: [List<Candidate>],
  pick: [Candidate],
  answer: Plan,
) {
  require is_won(puzzle), are_rows_for(rows, puzzle), is_pick(pick, rows), is_plan_of(answer, pick)
  claim is_rival(puzzle, answer)

  prove every era in 0..puzzle.shoebox.sketches.size {
    every spot in 0..spot_count {
      seen_at(answer.placements, era, spot) == puzzle.shoebox.sketches[era].picture[spot]
    }
  } by {
    a_pick_draws_the_spot(puzzle, rows, pick, answer, era, spot)
  }
}

// A right answer meets just one of the two wishes about a year.
pub proof fn stands_or_is_absent(puzzle: Puzzle, building: Building, era: Era) {
  claim every answer: Plan {
    if is_won(puzzle) and puzzle.pieces.has(building) and is_rival(puzzle, answer) {
      meets(answer, building, :standing(era)) == answer.has_standing(building, era)
        and meets(answer, building, :absent(era)) != answer.has_standing(building, era)
    }
  } by {
    has_every_piece(puzzle, answer, building)
  }
}
