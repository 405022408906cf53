// Why a fit never spoils a right answer, and never makes a right place look wrong.
part of game

// A right answer stays right if one building's span is cut down to its first and last sightings.
proof fn a_fit_keeps_it_solved(before: Puzzle, after: Plan, was: Placement, now: Placement) {
  spec sketches = before.shoebox.sketches

  require before.plan.placements.has(was), after.placements.has(now)
  require (now.building, now.street, now.lot) == (was.building, was.street, was.lot)
  require every other: Placement {
    other.building == was.building
      or before.plan.placements.has(other) == after.placements.has(other)
  }

  require first_and_last_seen(sketches, was.building) == (now.first, now.last)

  claim if before.is_solved() { Puzzle { ..before, plan: after }.is_solved() }

  if before.is_solved() {
    prove was.first <= now.first and now.last <= was.last
    prove every era in 0..sketches.size {
      every spot in 0..spot_count {
        seen_at(after.placements, era, spot) == seen_at(before.plan.placements, era, spot)
      }
    } by {
      skyline.unseen_years_can_go(before.plan, after, was, now, era, spot)
    }
  }
}

// A right answer has a building standing between any two of its sightings. So two buildings that it
// puts on one lot are never both between sightings in the same year.
proof fn right_places_only_clash_unseen(puzzle: Puzzle, now: Placement) {
  spec sketches = puzzle.shoebox.sketches

  require is_fitted_piece(puzzle, now)

  claim if has_right_places(puzzle) and puzzle.plan.obstacle(now) is some(other) {
    not is_between_sightings(sketches, other.building, max(now.first, other.first))
  }

  if puzzle.plan.obstacle(now) is some(other) {
    spec era = max(now.first, other.first)
    prove every answer: Plan {
      if has_places_of(puzzle, answer) { not is_between_sightings(sketches, other.building, era) }
    } by {
      stands_between_sightings(sketches, answer, now.building, era)
      stands_between_sightings(sketches, answer, other.building, era)
    }
  }
}

proof fn stands_between_sightings(sketches: [Sketch], answer: Plan, building: Building, era: Era) {
  require reproduces_all(answer, sketches)
  claim if is_between_sightings(sketches, building, era) { answer.has_standing(building, era) }
}
