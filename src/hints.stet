// Points at one thing that's wrong with an answer. A hint only says what the sketches show, so it
// never steers the player toward one history when others would do.
part proofs/hints

import ./buildings { Building }
import ./evidence { Gap }
import ./fairness { has_no_gaps, is_in_play }
import ./plan { Era, Plan }
import ./puzzle { Puzzle, differences, is_right_answer, unmoved }
import ./skyline { Spot }

pub type Mistake =
  // A sketch from which the building is absent is between two that show it.
  | out_of_order(Gap)
  | wrong_lot
  // The sketch shows the building, and the answer doesn't have it standing.
  | left_out
  | over_open_sky
  // The building hides another that the sketch shows there. If the sketch shows both, it has to go
  // behind. If it may be hidden, it was either behind or absent.
  | in_front_of(Building)
  | in_place_of(Building)

pub data Hint { building: Building, era: Era, mistake: Mistake }

spec fn is_behind(town: Plan, far: Building, near: Building, era: Era) -> Bool {
  town.find(far) is some(back)
    and town.find(near) is some(front)
    and back.stands_in(era)
    and front.stands_in(era)
    and front.street < back.street
}

// The hint holds of another answer, which puts the player's sketches in `order`, and it doesn't
// hold of the player's own.
pub spec fn Hint.holds_of(self, puzzle: Puzzle, order: [Int], answer: Plan) -> Bool {
  (building, era, own) = (@building, @era, puzzle.plan)
  is_sorted = order == unmoved(puzzle)
  match @mistake {
    :out_of_order(gap) => era == gap.absent
      and gap.before < era < gap.after < order.size
      and every at in 0..order.size {
        (if order[at] == gap.before or order[at] == gap.after { answer.has_standing(building, at) })
          and (if order[at] == gap.absent { not answer.has_standing(building, at) })
      }
    :wrong_lot => is_sorted
      and own.find(building) is some(piece)
      and answer.find(building) is some(right)
      and piece.lot != right.lot
    :left_out =>
      is_sorted and answer.has_standing(building, era) and not own.has_standing(building, era)
    :over_open_sky =>
      is_sorted and not answer.has_standing(building, era) and own.has_standing(building, era)
    :in_front_of(other) =>
      is_sorted and is_behind(answer, building, other, era) and is_behind(own, other, building, era)
    :in_place_of(other) => is_sorted
      and (is_behind(answer, building, other, era) or not answer.has_standing(building, era))
      and is_behind(own, other, building, era)
  }
}

pub spec fn Hint.is_true(self, puzzle: Puzzle) -> Bool {
  opaque
  every order: List<Int> {
    every answer: Plan {
      if is_right_answer(puzzle.shoebox.sketches, order, answer) {
        @holds_of(puzzle, order, answer)
      }
    }
  }
}

// The hint says the same as the caption for its building and sketch, so it offers no choice that
// the caption rules out. A building's lot is the same in every sketch, whatever that one shows.
pub spec fn Hint.agrees_with_caption(self, puzzle: Puzzle) -> Bool {
  found = evidence.findings(puzzle.shoebox.sketches, @building).get(@era)
  match @mistake {
    :out_of_order(_) | :over_open_sky => found is some(:absent)
    :left_out | :in_front_of(_) => found is some(:seen)
    :in_place_of(_) => found is some(:unknown)
    :wrong_lot => true
  }
}

// The order comes first, since spans depend on it. After that, the era that the player is looking
// at comes before the others. Returns none if the answer is right.
pub fn find(puzzle: Puzzle, current: Era) -> Hint? {
  claim (result is none) == puzzle.is_solved()
  claim if is_in_play(puzzle) and result is some(hint) { hint.is_true(puzzle) }
  claim if is_in_play(puzzle) and result is some(hint) { hint.agrees_with_caption(puzzle) }
  claim if is_in_play(puzzle) and result is some(hint) {
    hint.era < puzzle.shoebox.sketches.size and puzzle.pieces.has(hint.building)
  }

  proof a_solved_box_has_no_gaps(puzzle)
  if order_hint(puzzle) is some(hint) { return hint }
  sketches = puzzle.shoebox.sketches
  for offset in 0..sketches.size {
    invariant every done in 0..sketches.size {
      if steps_to(done, current, sketches.size) < offset { puzzle.matches(done) }
    }

    era = (current + offset) % sketches.size
    drawn = skyline.draw(puzzle.plan.placements, era)
    if differences(sketches[era].picture, drawn).first() is some(spot) {
      proof spot_hints_are_true(puzzle, era, spot)
      proof spot_hints_agree_with_captions(puzzle, era, spot)
      return spot_hint(puzzle, era, spot)
    }
  }

  none
}

fn order_hint(puzzle: Puzzle) -> Hint? {
  claim (result is none) == is_in_order(puzzle)
  claim if result is some(hint) {
    hint.is_true(puzzle)
      and hint.agrees_with_caption(puzzle)
      and hint.era < puzzle.shoebox.sketches.size
      and puzzle.pieces.has(hint.building)
  }

  for building in puzzle.pieces {
    gap = evidence.find_gap(evidence.findings(puzzle.shoebox.sketches, building)) else continue
    proof gaps_are_true(puzzle, building, gap)
    return Hint { building, era: gap.absent, mistake: :out_of_order(gap) }
  }

  none
}

fn is_on_wrong_lot(puzzle: Puzzle, building: Building) -> Bool {
  puzzle.plan.find(building) is some(piece)
    and not evidence.possible_lots(puzzle.shoebox.sketches, building).has(piece.lot)
}

// Explains a spot at which the answer differs from the sketch.
fn spot_hint(puzzle: Puzzle, era: Era, spot: Spot) -> Hint {
  wanted = puzzle.shoebox.sketches[era].picture[spot]?.building
  if wanted is some(building) {
    if is_on_wrong_lot(puzzle, building) { return Hint { building, era, mistake: :wrong_lot } }
    is_standing = puzzle.plan.find(building) is some(piece) and piece.stands_in(era)
    if not is_standing { return Hint { building, era, mistake: :left_out } }
  }

  building = skyline.seen_at(puzzle.plan.placements, era, spot)?.building
    else panic("the sketch has sky or a building that's in place, so something else is drawn there")
  finding = evidence.findings(puzzle.shoebox.sketches, building)[era]
  mistake: Mistake = match (wanted, finding) {
    _ if is_on_wrong_lot(puzzle, building) => :wrong_lot
    (none, _) | (_, :absent) => :over_open_sky
    (some(hidden), :seen) => :in_front_of(hidden)
    (some(hidden), :unknown) => :in_place_of(hidden)
  }

  Hint { building, era, mistake }
}
