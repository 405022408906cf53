import ./answers { Solved, solve }
import ./deal { BoxNumber, Level }
import ./lane { answered, hotel, inn, kiln, silo }

fn nearest_in_lane(placements: [Placement], building: Building, wish: Wish) -> List<Placement>? {
  Rivals.new(answered(placements)).nearest(building, wish)?.placements
}

test "an answer that already meets the wish is its own nearest" {
  history = [inn, hotel, kiln, silo]
  expect nearest_in_lane(history, :inn, each(Wish.on(1), :standing(1), :absent(3))) == history
}

test "a building makes way for another, by a year if that will do, or else by a street" {
  history = [inn, hotel, kiln, silo]
  (back_inn, back_kiln) = (Placement { ..inn, street: 2 }, Placement { ..kiln, street: 2 })
  expect nearest_in_lane(history, :hotel, :on(1))
    == [back_inn, Placement { ..hotel, street: 1 }, kiln, silo]
  expect nearest_in_lane([Placement { ..back_inn, last: 3 }, hotel, kiln, silo], :kiln, :on(2))
    == [back_inn, hotel, back_kiln, silo]
}

test "no answer shows what's hidden, breaks a span or covers the sky" {
  (building, wish) = each((Building.inn, Wish.on(0)), (:inn, :absent(1)), (:silo, :standing(2)))
  expect nearest_in_lane([inn, hotel, kiln, silo], building, wish) is none
}

// Counts a year at a time, so that it doesn't depend on `distance`.
fn changes(own: Plan, other: Plan, eras: Size) -> (Int, Int, Int) {
  var changed = 0, moved = 0, years = 0
  for before in own.placements {
    after = other.find(before.building) else panic("a right answer has every piece")
    if after != before { changed += 1 }
    if (after.street, after.lot) != (before.street, before.lot) { moved += 1 }
    for era in 0..eras {
      if (after.first <= era <= after.last) != (before.first <= era <= before.last) { years += 1 }
    }
  }

  (changed, moved, years)
}

fn check_every_wish(solved: Solved, own: Plan) {
  eras = solved.puzzle.shoebox.sketches.size
  rivals = Rivals.new(Puzzle { ..solved.puzzle, plan: own })
  ranked = solved.answers.sorted_by(answer => changes(own, answer, eras))
  for position, building in solved.puzzle.pieces {
    var wishes: List<Wish> = [:on(0), :on(1), :on(2)]
    for era in 0..eras { wishes += [:standing(era), :absent(era)] }
    for wish in wishes {
      best = ranked.first_where(answer => wish.is_met_by(answer.placements[position]))
      found = rivals.nearest(building, wish)
      expect found.map(plan => changes(own, plan, eras))
        == best.map(plan => changes(own, plan, eras))
      if found is some(plan) {
        expect solved.answers.has(plan) and wish.is_met_by(plan.placements[position])
      }
    }
  }
}

test "each wish gets the nearest of the right answers that are found by trial, if any meets it" {
  set_time_limit(120s)
  solved = solve(each(Level.village, :town, :city), each(1..=4))
  for at in 0..solved.answers.size by solved.answers.size.ceil_div(8) {
    check_every_wish(solved, solved.answers[at])
  }
}

test "so it does from any answer to any small box" (number: BoxNumber, choice: Size) {
  set_time_limit(120s)
  solved = solve(:village, number)
  check_every_wish(solved, solved.answers[choice % solved.answers.size])
}
