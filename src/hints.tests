import ./deal
import ./lane { answered, hotel, inn, kiln, silo }
import ./permutations
import ./plan { Lot, Placement, Street }
import ./shoebox

fn hint_for(placements: [Placement]) -> Hint? { find(answered(placements), 0) }

test "a right answer gets no hint, even if it isn't the true history" {
  expect hint_for([inn, hotel, kiln, Placement { ..silo, street: each(0, 2) }]) is none
}

test "a wrong order is pointed out first" {
  var puzzle = answered([])
  expect puzzle.shoebox.swap(1, 2)
  gap = Gap { before: 0, absent: 1, after: 2 }
  expect find(puzzle, 0) == Hint { building: :silo, era: 1, mistake: :out_of_order(gap) }
}

test "each kind of mistake on the plan has its hint" {
  expect hint_for([inn, hotel, silo]) == Hint { building: :kiln, era: 3, mistake: :left_out }
  expect hint_for([Placement { ..inn, lot: each(0, 2) }, kiln, silo])?.mistake == :wrong_lot
  expect hint_for([inn, hotel, kiln, Placement { ..silo, last: 2 }])
    == Hint { building: :silo, era: 2, mistake: :over_open_sky }
  expect hint_for([inn, Placement { ..hotel, street: 2 }, kiln, silo])
    == Hint { building: :inn, era: 1, mistake: :in_place_of(:hotel) }
}

test "a building is only said to be behind another if the sketch shows both" {
  clock = Placement { building: :clock, street: 2, lot: 1, first: 0, last: 0 }
  var puzzle = answered([inn, Placement { ..clock, street: 0 }])
  puzzle.shoebox = shoebox.Shoebox.new([skyline.draw([inn, clock], 0), skyline.draw([inn], 1)])
  expect find(puzzle, 0) == Hint { building: :clock, era: 0, mistake: :in_front_of(:inn) }
}

test "the era that the player is looking at comes first" { expect find(answered([]), 2)?.era == 2 }

test "any answer to a dealt box gets a hint just if it's wrong" (
  moves: List<(u8, Street, Lot, u8, u8)>,
) {
  var puzzle = sorted_town()
  for (which, street, lot, a, b) in moves.first_items(20) {
    building = puzzle.pieces[which % puzzle.pieces.size]
    (first, last) = (min(a % 5, b % 5), max(a % 5, b % 5))
    wanted = Placement { building, street, lot: min(lot, 5 - building.lots), first, last }
    puzzle.plan.place(wanted) catch _ {}
    expect (find(puzzle, last) is none) == puzzle.is_solved()
  }
}

// Returns a dealt town, with its sketches in the one order that draws no hint.
fn sorted_town() -> Puzzle {
  var puzzle = deal.new_puzzle(:town, 1)
  dealt = copy puzzle.shoebox.sketches
  for order in permutations.all_orders(dealt.size) {
    puzzle.shoebox = shoebox.Shoebox.new(order.map(at => dealt[at].picture))
    if order_hint(puzzle) is none { return puzzle }
  }

  panic("every box has an order")
}
