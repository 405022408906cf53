import ./lane { answered, hotel, inn, kiln, silo }

// The pieces are the inn, the hotel, the kiln and the silo, in that order.
fn game_with(placements: [Placement]) -> Game { Game.new(answered(placements)) }

test "a piece is carried to its lot, and its span is stretched to a later era" {
  var game = game_with([hotel, kiln, silo])
  game.pick_up()
  game.carry(1, 1)
  expect game.preview().size == 4 and game.puzzle.plan.find(:inn) is none
  game.put_down()
  game.go_to_era(2)
  game.toggle_era()
  expect game.puzzle.plan.find(:inn) == inn and game.puzzle.is_solved()
}

test "a wide piece stops at the plan's edges" {
  var game = game_with([])
  game.select(1)
  game.pick_up()
  for _ in 0..9 {
    game.carry(1, 0)
    game.carry(0, 1)
  }

  expect game.held == Placement { building: :hotel, street: 2, lot: 3, first: 0, last: 0 }
}

test "a piece can't be put down on a lot that's taken in any era of its span" {
  var game = game_with([inn, hotel])
  game.pick_up()
  game.carry(-1, 0)
  expect game.put_down() fails :lot_taken(:hotel, 1)
  expect game.held is not none and not game.has_moves()
  game.put_back()
  expect game.preview() == [inn, hotel]
}

test "a span can't grow into another's, or be broken" {
  var game = game_with([inn, kiln])
  game.go_to_era(3)
  expect game.toggle_era() fails :lot_taken(:kiln, 3)
  game.go_to_era(1)
  expect game.toggle_era() fails :span_would_break(:inn)
  expect game.preview() == [inn, kiln]
}

test "picking up a piece turns to an era in which it stands, and ending that era removes it" {
  var game = game_with([kiln])
  game.select(-2)
  game.pick_up()
  game.put_down()
  expect game.era == 3 and not game.has_moves()
  game.toggle_era()
  expect game.preview().is_empty()
}

test "a sketch is followed as it moves, and the dated one doesn't move" {
  var game = game_with([])
  expect game.move_sketch(each(-1, 1)) fails :dated_sketch_stays
  game.go_to_era(1)
  expect game.move_sketch(-1) fails :dated_sketch_stays
  for _ in 0..5 { game.move_sketch(1) }
  expect game.era == 3 and game.sketch().letter == 'B'
}

test "undo takes back one move at a time" {
  var game = game_with([inn])
  game.remove()
  game.go_to_era(1)
  game.move_sketch(1)
  game.undo()
  expect game.era == 1 and game.sketch().letter == 'B' and game.preview().is_empty()
  game.undo()
  expect game.preview() == [inn]
  expect game.undo() fails :nothing_to_undo
}
