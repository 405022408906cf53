// Why a history with no flaws makes a fair box.
part of deal

proof fn the_history_is_a_right_answer(history: Plan, level: Level) {
  claim puzzle.is_right_answer(sketches_of(history, level), range_list(0, level.sketches), history)

  prove every era in 0..level.sketches {
    puzzle.reproduces(history.placements, era, sketches_of(history, level)[era].picture)
  }
}

proof fn a_flawless_history_is_fair(history: Plan, pieces: [Building], level: Level) {
  require can_be_given(history, pieces, level.sketches)
  require has_one_order(sketches_of(history, level), pieces)
  require every building in pieces { evidence.has_one_lot(sketches_of(history, level), building) }
  claim is_fair(sketches_of(history, level), pieces_of(history))

  spec sketches = sketches_of(history, level)

  // The history itself solves the box.
  the_history_is_a_right_answer(history, level)
  fairness.solved_by(sketches, pieces, range_list(0, level.sketches), history)

  // Each piece is seen, so each has a place in the history.
  prove every building in pieces { history.find(building) is not none }

  prove every building: Building {
    pieces_of(history).has(building) == (history.find(building) is not none)
  }

  fairness.same_pieces_are_as_fair(sketches, pieces, pieces_of(history))
}

proof fn a_shuffled_order(before: [Int], after: [Int], count: Int) {
  require is_order(before, count), after.size == count, after[0] == before[0]
  require is_permutation(after[1..], before[1..])
  claim is_order(after, count)
}

proof fn a_shuffle_leaves_a_gap(history: Plan, level: Level, dealt: [Sketch], order: List<Int>) {
  require is_fair(sketches_of(history, level), pieces_of(history))
  require is_moved(sketches_of(history, level), dealt, order), not order.is_sorted()
  claim not has_no_gaps(dealt, pieces_of(history), range_list(0, level.sketches))

  spec sketches = sketches_of(history, level)
  spec unmoved = range_list(0, level.sketches)
  the_history_is_a_right_answer(history, level)
  fairness.right_answers_have_no_gaps(sketches, pieces_of(history), unmoved, history)
  if has_no_gaps(dealt, pieces_of(history), unmoved) {
    fairness.no_gaps_before(sketches, dealt, order, pieces_of(history), unmoved)
  }
}
