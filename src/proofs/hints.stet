// Why a hint is true of every right answer.
part of hints

spec fn is_in_order(puzzle: Puzzle) -> Bool {
  has_no_gaps(puzzle.shoebox.sketches, puzzle.pieces, unmoved(puzzle))
}

// Going around from the current era, this many steps lead to another.
spec fn steps_to(era: Int, current: Int, count: Int) -> Int {
  claim if current >= 0 and 0 <= era < count {
    0 <= result < count and (current + result) % count == era
  }

  if count <= 0 { return 0 }
  start = current % count
  if era >= start { era - start } else { era + count - start }
}

proof fn a_solved_box_has_no_gaps(puzzle: Puzzle) {
  claim if puzzle.is_solved() { is_in_order(puzzle) }

  if puzzle.is_solved() {
    fairness.right_answers_have_no_gaps(
      puzzle.shoebox.sketches,
      puzzle.pieces,
      unmoved(puzzle),
      puzzle.plan,
    )
  }
}

proof fn gaps_are_true(puzzle: Puzzle, building: Building, gap: Gap) {
  require evidence.find_gap(evidence.findings(puzzle.shoebox.sketches, building)) == gap

  spec hint = Hint { building, era: gap.absent, mistake: :out_of_order(gap) }
  claim hint.is_true(puzzle)

  prove every order: List<Int> {
    every answer: Plan {
      if is_right_answer(puzzle.shoebox.sketches, order, answer) {
        hint.holds_of(puzzle, order, answer)
      }
    }
  } by {
    prove every at in 0..order.size {
      (if order[at] == gap.before or order[at] == gap.after { answer.has_standing(building, at) })
        and (if order[at] == gap.absent { not answer.has_standing(building, at) })
    } by {
      evidence.findings_are_true(puzzle.shoebox.sketches, order, answer, building, at)
    }
  }
}

// The player's plan draws something else at this spot.
spec fn differs(puzzle: Puzzle, era: Era, spot: Spot) -> Bool {
  era < puzzle.shoebox.sketches.size
    and skyline.seen_at(puzzle.plan.placements, era, spot)
      != puzzle.shoebox.sketches[era].picture[spot]
}

// A right answer has every piece, on the one lot that the sketches allow.
proof fn lots_are_known(puzzle: Puzzle, answer: Plan, building: Building) {
  require is_in_play(puzzle), is_right_answer(puzzle.shoebox.sketches, unmoved(puzzle), answer)
  claim if puzzle.plan.find(building) is some(piece) {
    answer.find(building) is some(right)
      and is_on_wrong_lot(puzzle, building) == (piece.lot != right.lot)
  }

  if puzzle.plan.find(building) is some(piece) {
    evidence.one_lot_is_the_right_one(
      puzzle.shoebox.sketches,
      unmoved(puzzle),
      answer,
      building,
      piece.lot,
    )
  }
}

proof fn spot_hint_holds(puzzle: Puzzle, era: Era, spot: Spot, answer: Plan) {
  require is_in_play(puzzle),
    differs(puzzle, era, spot),
    is_right_answer(puzzle.shoebox.sketches, unmoved(puzzle), answer)
  claim spot_hint(puzzle, era, spot).holds_of(puzzle, unmoved(puzzle), answer)

  spec sketch = puzzle.shoebox.sketches[era].picture
  prove skyline.seen_at(answer.placements, era, spot) == sketch[spot]
  if sketch[spot] is some(wanted) { lots_are_known(puzzle, answer, wanted.building) }

  if skyline.seen_at(puzzle.plan.placements, era, spot) is some(drawn) {
    evidence.findings_are_true(
      puzzle.shoebox.sketches,
      unmoved(puzzle),
      answer,
      drawn.building,
      era,
    )
    if sketch[spot] is some(wanted) {
      skyline.the_rest_are_behind(answer, era, spot, wanted.building, drawn.building)
      skyline.the_rest_are_behind(puzzle.plan, era, spot, drawn.building, wanted.building)
    }
  }
}

proof fn spot_hints_are_true(puzzle: Puzzle, era: Era, spot: Spot) {
  require is_in_order(puzzle), differs(puzzle, era, spot)
  claim if is_in_play(puzzle) { spot_hint(puzzle, era, spot).is_true(puzzle) }
  claim if is_in_play(puzzle) {
    spot_hint(puzzle, era, spot).era == era
      and puzzle.pieces.has(spot_hint(puzzle, era, spot).building)
  }

  if is_in_play(puzzle) {
    spec sketches = puzzle.shoebox.sketches
    prove every order: List<Int> {
      every answer: Plan {
        if is_right_answer(sketches, order, answer) {
          spot_hint(puzzle, era, spot).holds_of(puzzle, order, answer)
        }
      }
    } by {
      fairness.right_answers_have_no_gaps(sketches, puzzle.pieces, order, answer)

      // A fair box has one order without gaps, and the player has found it.
      prove order == unmoved(puzzle)
      spot_hint_holds(puzzle, era, spot, answer)
    }

    if sketches[era].picture[spot] is some(wanted) {
      fairness.what_is_seen_is_a_piece(sketches, puzzle.pieces, era, wanted.building)
    }
  }
}

proof fn spot_hints_agree_with_captions(puzzle: Puzzle, era: Era, spot: Spot) {
  require differs(puzzle, era, spot)
  claim if is_in_play(puzzle) { spot_hint(puzzle, era, spot).agrees_with_caption(puzzle) }

  spec sketches = puzzle.shoebox.sketches
  if is_in_play(puzzle)
      and sketches[era].picture[spot] is none
      and skyline.seen_at(puzzle.plan.placements, era, spot) is some(drawn)
      and puzzle.plan.find(drawn.building) is some(piece)
      and not is_on_wrong_lot(puzzle, drawn.building) {
    fairness.open_sky_means_absent(sketches, puzzle.pieces, era, piece, spot)
  }
}
