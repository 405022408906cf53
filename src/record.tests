import ./answers { Solved, solve }
import ./deal { BoxNumber, Level }
import ./plan { Plan }

fn truth_by_trial(solved: Solved, building: Building, era: Era) -> Truth {
  standing = solved.answers.count(answer => {
    answer.placements.any(piece => piece.building == building and piece.first <= era <= piece.last)
  })

  if standing == solved.answers.size {
    :stood
  } else if standing == 0 {
    :absent
  } else {
    :unsettled
  }
}

fn check_record(solved: Solved, own: Plan) {
  puzzle = Puzzle { ..solved.puzzle, plan: own }
  for building in puzzle.pieces {
    streets = Set.of(solved.answers.filter_map(answer => answer.find(building)?.street))
    expect possible_streets(Rivals.new(puzzle), building) == streets.keys().sorted()

    piece = own.find(building) else panic("a right answer has every piece")
    in_turn = streets.keys().sorted()
    next = in_turn.first_where(street => street > piece.street) else in_turn[0]
    expect on_next_street(puzzle, piece)?.find(building)?.street
      == if streets.size > 1 { some(next) } else { none }

    for era in 0..puzzle.shoebox.sketches.size {
      wanted = truth_by_trial(solved, building, era)
      expect truth(puzzle, building, era) == wanted
      expect the_other_way(puzzle, piece, era)?.find(building)?.stands_in(era)
        == if wanted is :unsettled { some(not piece.stands_in(era)) } else { none }
    }
  }
}

test "the record agrees with the right answers that are found by trial, whichever is mine" {
  set_time_limit(120s)
  solved = solve(each(Level.village, :town, :city), each(5..=7))
  for at in 0..solved.answers.size by solved.answers.size.ceil_div(4) {
    check_record(solved, solved.answers[at])
  }
}

test "so it does for any answer to any small box" (number: BoxNumber, choice: Size) {
  set_time_limit(120s)
  solved = solve(:village, number)
  check_record(solved, solved.answers[choice % solved.answers.size])
}
