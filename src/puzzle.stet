// Judging an answer. A puzzle doesn't keep the history that it was made from, so the sketches are
// all that an answer can be judged by.
import ./buildings { Building }
import ./plan { Era, Placement, Plan }
import ./shoebox { Shoebox, Sketch, is_moved, is_order }
import ./skyline { Picture, Spot, seen_at, spot_count }

// The player's answer is the order of `shoebox`, and `plan`.
pub data Puzzle { shoebox: Shoebox, pieces: List<Building>, plan: Plan }

// Returns the spots at which two pictures differ.
pub fn differences(sketch: Picture, drawn: Picture) -> List<Spot> {
  claim every spot in 0..spot_count { result.has(spot) == (sketch[spot] != drawn[spot]) }
  claim result.is_empty() == (sketch == drawn)

  var spots = List<Spot>()
  for spot in 0..spot_count {
    if sketch[spot] != drawn[spot] { spots.push(spot) }
  }

  spots
}

pub spec fn reproduces(placements: [Placement], era: Era, sketch: Picture) -> Bool {
  every spot in 0..spot_count { seen_at(placements, era, spot) == sketch[spot] }
}

// The plan is right for the sketches in the order that they're in.
pub spec fn reproduces_all(answer: Plan, sketches: [Sketch]) -> Bool {
  every era in 0..sketches.size { reproduces(answer.placements, era, sketches[era].picture) }
}

// The order that leaves each sketch where the player has it.
pub spec fn unmoved(puzzle: Puzzle) -> [Int] { range_list(0, puzzle.shoebox.sketches.size) }

// Putting the sketches in this order, with this plan, would solve the puzzle.
pub spec fn is_right_answer(sketches: [Sketch], order: [Int], answer: Plan) -> Bool {
  is_order(order, sketches.size) and every era in 0..sketches.size {
    reproduces(answer.placements, era, sketches[order[era]].picture)
  }
}

pub fn Puzzle.matches(self, era: Era) -> Bool {
  require era < @shoebox.sketches.size
  claim result == reproduces(@plan.placements, era, @shoebox.sketches[era].picture)

  skyline.draw(@plan.placements, era) == @shoebox.sketches[era].picture
}

pub fn Puzzle.is_solved(self) -> Bool {
  claim result == reproduces_all(@plan, @shoebox.sketches)

  for era in 0..@shoebox.sketches.size {
    if not @matches(era) { return false }
  }

  true
}

// So what's proved of right answers is proved of just the answers that the game accepts.
pub proof fn right_answers_are_accepted(dealt: [Sketch], order: [Int], played: Puzzle) {
  require is_moved(dealt, played.shoebox.sketches, order)
  claim played.is_solved() == is_right_answer(dealt, order, played.plan)
}
