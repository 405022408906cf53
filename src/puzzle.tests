import ./lane { answered, hotel, inn, kiln, silo }

test "the true history is accepted" { expect answered([inn, hotel, kiln, silo]).is_solved() }

test "so is any other that gives the same sketches" {
  // Nothing ever overlaps the silo, so no sketch says which street it's on.
  expect answered([inn, hotel, kiln, Placement { ..silo, street: each(0, 1) }]).is_solved()
}

test "a building that no sketch shows may have stood where it was hidden" {
  shed = Placement { building: :shed, street: 2, lot: 0, first: 1, last: 1 }
  expect answered([inn, hotel, kiln, silo, shed]).is_solved()
  expect not answered([inn, hotel, kiln, silo, Placement { ..shed, last: 2 }]).is_solved()
}

test "a missing building, a wrong span or a wrong street is refused" {
  expect not answered([inn, hotel, silo]).is_solved()
  expect not answered([inn, hotel, kiln, Placement { ..silo, last: 2 }]).is_solved()

  puzzle = answered([inn, Placement { ..hotel, street: 2 }, kiln, silo])
  expect List.filled_by(4, era => puzzle.matches(era)) == [true, false, true, true]
}

test "a wrong order is refused" {
  var puzzle = answered([inn, hotel, kiln, silo])
  expect puzzle.shoebox.swap(2, 3) and not puzzle.is_solved()
}

test "the differences are the spots of what's missing" {
  spots = differences(skyline.draw([inn, silo], 0), skyline.draw([silo], 0))
  expect spots == [5, 6, 7, 8, 9, 30, 31, 32, 33, 34, 56, 57, 58]
}
