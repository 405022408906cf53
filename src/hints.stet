// Points at one thing that's wrong with an answer. A hint only says what the sketches show, so it
// never steers the player toward one history when others would do.
import ./buildings { Building }
import ./evidence { Gap }
import ./plan { Era }
import ./puzzle { Puzzle, differences }
import ./skyline { Spot }

pub type Mistake =
  // A sketch from which the building is absent is between two that show it.
  | out_of_order(Gap)
  | wrong_lot
  // The sketch shows the building, and the answer doesn't have it standing.
  | left_out
  | over_open_sky
  // The building hides another that the sketch shows there. If the sketch shows both, it has to go
  // behind. Otherwise it may have been behind, or absent.
  | in_front_of(Building)
  | in_place_of(Building)

pub data Hint { building: Building, era: Era, mistake: Mistake }

// The order comes first, since spans depend on it. After that, the era that the player is looking
// at comes before the others. Returns none if the answer is right.
pub fn find(puzzle: Puzzle, current: Era) -> Hint? {
  if order_hint(puzzle) is some(hint) { return hint }
  sketches = puzzle.shoebox.sketches
  for offset in 0..sketches.size {
    era = (current + offset) % sketches.size
    drawn = skyline.draw(puzzle.plan.placements, era)
    if differences(sketches[era].picture, drawn).first() is some(spot) {
      return spot_hint(puzzle, era, spot)
    }
  }

  none
}

fn order_hint(puzzle: Puzzle) -> Hint? {
  for building in puzzle.pieces {
    gap = evidence.find_gap(evidence.findings(puzzle.shoebox.sketches, building)) else continue
    return Hint { building, era: gap.absent, mistake: :out_of_order(gap) }
  }

  none
}

fn is_on_wrong_lot(puzzle: Puzzle, building: Building) -> Bool {
  puzzle.plan.find(building) is some(piece)
    and not evidence.possible_lots(puzzle.shoebox.sketches, building).has(piece.lot)
}

// Explains a spot at which the answer differs from the sketch.
fn spot_hint(puzzle: Puzzle, era: Era, spot: Spot) -> Hint {
  sketch = puzzle.shoebox.sketches[era].picture
  wanted = sketch[spot]?.building
  if wanted is some(building) {
    if is_on_wrong_lot(puzzle, building) { return Hint { building, era, mistake: :wrong_lot } }
    is_standing = puzzle.plan.find(building) is some(piece) and piece.stands_in(era)
    if not is_standing { return Hint { building, era, mistake: :left_out } }
  }

  building = skyline.seen_at(puzzle.plan.placements, era, spot)?.building
    else panic("the sketch has sky or a building that's in place, so something else is drawn there")
  mistake: Mistake = match wanted {
    _ if is_on_wrong_lot(puzzle, building) => :wrong_lot
    none => :over_open_sky
    some(hidden) if skyline.shows(sketch, building) => :in_front_of(hidden)
    some(hidden) => :in_place_of(hidden)
  }

  Hint { building, era, mistake }
}
