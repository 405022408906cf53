// The move that fits a building's years to the sketches, in their present order.
part of game

// Gives the selected building its `fitted` years.
pub fn Game.fit_years(edit self) {
  spec before = old @puzzle
  spec building = (old self).building()

  // It's only refused if the building isn't on the plan, or for the reason that `fit_refusal`
  // gives.
  claim if before.plan.find(building) is some(piece) {
    wanted = fitted(before.shoebox.sketches, piece)
    if fit_refusal(before, wanted) is some(reason) {
      fails reason
    } else {
      succeeds and @puzzle.plan.find(building) == wanted
    }
  } else {
    fails :not_on_plan(building)
  }

  // Nothing else changes, and if its years don't, there's no move to undo.
  claim @puzzle == Puzzle { ..before, plan: @puzzle.plan }
    and (@era, @selected, @held) == (old @era, old @selected, old @held)
  claim every other: Placement {
    other.building == building
      or @puzzle.plan.placements.has(other) == before.plan.placements.has(other)
  }

  claim if @puzzle.plan.find(building) == before.plan.find(building) { self == old self }

  // It never spoils a right answer, though it drops years in which the building may be hidden.
  claim if before.is_solved() { @puzzle.is_solved() }

  piece = @puzzle.plan.find(@building()) else fail Refusal.not_on_plan(@building())
  wanted = fitted(@puzzle.shoebox.sketches, piece)
  if wanted == piece { return }
  if fit_refusal(@puzzle, wanted) is some(reason) { fail reason }
  @place(wanted)
  proof a_fit_keeps_it_solved(before, @puzzle.plan, piece, wanted)
}

// Has a piece stand from the first sketch that shows it to the last. A span is never broken, so
// that includes any years between in which it's unseen.
fn fitted(sketches: [Sketch], piece: Placement) -> Placement {
  claim (result.building, result.street, result.lot) == (piece.building, piece.street, piece.lot)

  // It stands in every year whose sketch shows it, and its span begins and ends with such a year.
  claim every era in 0..sketches.size {
    if skyline.shows(sketches[era].picture, piece.building) { result.stands_in(era) }
  }

  claim skyline.shows(sketches[result.first].picture, piece.building)
    and skyline.shows(sketches[result.last].picture, piece.building)

  // Once the order is right, it has no year that a right answer doesn't.
  claim every answer: Plan {
    if reproduces_all(answer, sketches) {
      every era in 0..sketches.size {
        if result.stands_in(era) { answer.has_standing(piece.building, era) }
      }
    }
  }

  (first, last) =
    first_and_last_seen(sketches, piece.building) else panic("every piece shows in some sketch")
  Placement { ..piece, first, last }
}

// Returns why a piece can't have these fitted years, if they'd make it share a lot.
fn fit_refusal(puzzle: Puzzle, wanted: Placement) -> Refusal? {
  spec sketches = puzzle.shoebox.sketches

  proved require is_fitted_piece(puzzle, wanted)
  claim (result is none) == (puzzle.plan.obstacle(wanted) is none)

  // It blames the other building's years just when no sketch up to that year shows it, or none from
  // that year on.
  claim if result is some(:needs_trimming(other, era)) {
    not is_between_sightings(sketches, other, era)
  }

  claim if result is some(:lot_taken(other, era)) { is_between_sightings(sketches, other, era) }

  // So once the order and every place are right, a refusal never makes a place look wrong.
  claim if has_right_places(puzzle) { result is none | some(:needs_trimming(_, _)) }

  proof right_places_only_clash_unseen(puzzle, wanted)
  occupant = try puzzle.plan.obstacle(wanted)
  era = max(wanted.first, occupant.first)
  if fitted(puzzle.shoebox.sketches, occupant).stands_in(era) {
    :lot_taken(occupant.building, era)
  } else {
    :needs_trimming(occupant.building, era)
  }
}

// Returns the positions of the first and the last sketch that show the building, if any does.
fn first_and_last_seen(sketches: [Sketch], building: Building) -> (Era, Era)? {
  claim (result is not none) == evidence.is_ever_seen(sketches, building)
  claim if result is some((first, last)) {
    first <= last < sketches.size
      and skyline.shows(sketches[first].picture, building)
      and skyline.shows(sketches[last].picture, building)
      and every era in 0..sketches.size {
        if skyline.shows(sketches[era].picture, building) { first <= era <= last }
      }
  }

  first = try sketches.find_where(sketch => skyline.shows(sketch.picture, building))
  last = try sketches.find_last_where(sketch => skyline.shows(sketch.picture, building))
  (first, last)
}

spec fn is_between_sightings(sketches: [Sketch], building: Building, era: Era) -> Bool {
  any before in 0..sketches.size {
    any after in 0..sketches.size {
      before <= era <= after
        and skyline.shows(sketches[before].picture, building)
        and skyline.shows(sketches[after].picture, building)
    }
  }
}

// It's one of the player's pieces, in the same place, from its first sighting to its last.
spec fn is_fitted_piece(puzzle: Puzzle, wanted: Placement) -> Bool {
  puzzle.plan.find(wanted.building) is some(piece)
    and (wanted.street, wanted.lot) == (piece.street, piece.lot)
    and first_and_last_seen(puzzle.shoebox.sketches, wanted.building) == (wanted.first, wanted.last)
}

// `answer` is right in the player's order, and has each of the player's pieces in the same place.
spec fn has_places_of(puzzle: Puzzle, answer: Plan) -> Bool {
  reproduces_all(answer, puzzle.shoebox.sketches) and every piece in puzzle.plan.placements {
    answer.find(piece.building) is some(right)
      and (right.street, right.lot) == (piece.street, piece.lot)
  }
}

// Only the years can be wrong.
spec fn has_right_places(puzzle: Puzzle) -> Bool {
  opaque
  any answer: Plan { has_places_of(puzzle, answer) }
}
