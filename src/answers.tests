// Finds every right answer to a box by trial, for other tests to share. It doesn't use the evidence
// module, so it can check what the game says.
import ./buildings { Building }
import ./deal { BoxNumber, Level }
import ./lane
import ./permutations { all_orders }
import ./plan { Placement, Plan }
import ./puzzle { Puzzle }
import ./shoebox { Shoebox }
import ./skyline { Picture }

// `puzzle` has its sketches in the right order, and an empty plan.
pub data Solved { puzzle: Puzzle, answers: List<Plan> }

// The piece is all that the picture shows of its building, and covers none of the picture's sky.
fn agrees(piece: Placement, era: Size, picture: Picture) -> Bool {
  for spot, wanted in picture {
    if wanted is some(stroke) and stroke.building != piece.building { continue }
    drawn = if piece.stands_in(era) {
      skyline.stroke_at(piece.building, piece.lot, spot)
    } else {
      none
    }

    if drawn != wanted { return false }
  }

  true
}

fn candidates(building: Building, pictures: [Picture]) -> List<Placement> {
  var found = List<Placement>()
  for lot in 0..=5 - building.lots {
    for last in 0..pictures.size {
      for first in 0..=last {
        piece = Placement { building, street: 0, lot, first, last }
        if List.filled_by(pictures.size, era => era).all(era => agrees(piece, era, pictures[era])) {
          for street in 0..3 { found.push(Placement { ..piece, street }) }
        }
      }
    }
  }

  found
}

// Adding more pieces would never uncover what's hidden.
fn hides_too_much(plan: Plan, added: Placement, pictures: [Picture]) -> Bool {
  for era in added.first..=added.last {
    for spot, wanted in pictures[era] {
      shown = plan.find(wanted?.building else continue) else continue
      if skyline.stroke_at(added.building, added.lot, spot) is none { continue }
      if skyline.seen_at(plan.placements, era, spot)?.building != shown.building { return true }
    }
  }

  false
}

fn right_plans(puzzle: Puzzle) -> List<Plan> {
  pictures = puzzle.shoebox.sketches.map(sketch => sketch.picture)
  if puzzle.pieces.any(building => candidates(building, pictures).is_empty()) { return [] }
  var plans: List<Plan> = [Plan.new()]
  for building in puzzle.pieces {
    var longer = List<Plan>()
    for piece in candidates(building, pictures) {
      for plan in plans {
        var next = copy plan
        next.place(piece) catch _ { continue }
        if not hides_too_much(next, piece, pictures) { longer.push(next) }
      }
    }

    plans = longer
  }

  plans.filter(plan => Puzzle { ..puzzle, plan }.is_solved())
}

// Each sketch keeps its letter.
pub fn rearranged(shoebox: Shoebox, order: [Int]) -> Shoebox {
  var moved = copy shoebox
  for era in 1..order.size {
    at = moved.sketches.find(shoebox.sketches[order[era]]) else panic("a sketch was lost")
    expect moved.swap(era, at)
  }

  moved
}

// Tries every plan in every order.
pub fn solve(level: Level, number: BoxNumber) -> Solved {
  dealt = deal.new_puzzle(level, number)
  solved = all_orders(level.sketches).filter_map(order => {
    shoebox = rearranged(dealt.shoebox, order)
    puzzle = Puzzle { ..dealt, shoebox }
    answers = right_plans(puzzle)
    if answers.is_empty() { none } else { Solved { puzzle, answers } }
  })

  expect solved.size == 1
  solved[0]
}

// The silo can be on any street, and the hotel is before the inn in 3 ways. With those, the kiln
// has 9 places if the inn has gone by then, and 5 if it hides the inn.
test "the lane has all the answers that were counted by hand" {
  plans = right_plans(lane.answered([]))
  expect plans.size == 3 * (9 + 5)
  expect plans.any(plan => plan.placements == [lane.inn, lane.hotel, lane.kiln, lane.silo])
}

test "the right answers to a dealt box all have one order" {
  expect not solve(each(Level.village, :town, :city), each(1..=3)).answers.is_empty()
}
