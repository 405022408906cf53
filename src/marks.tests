// Reads each year's ✓, ✗ or ! off the screen.
import ./app { App }
import ./crowding { has_crowded_lot }
import ./deal
import ./lane { Retouch, answered, hotel, inn, kiln, silo }
import ./panels { panel_stride }
import ./plan { Placement }
import ./shoebox
import ./skyline
import ./typing { app_with, down, escape, lane_app, left, right, type_keys, up }

test "one stroke's difference shows in the score, the skyline and the timeline" {
  puzzle = lane.retouched(each(0, 24, 133), each(Retouch.all)) else panic("a building is there")
  var app = app_with(puzzle)
  screen = type_keys(edit app, right)
  expect screen.contains("3 of 4 match") and not screen.contains("Solved")
  expect screen.contains("Your skyline ✗ differs") and screen.contains("A ✓  B ✗  C ✓  D ✓")
}

// Between the two, either wing of the station fills the same spots.
test "the wrong wing of the right building doesn't match" {
  offices = Placement { building: :offices, street: 0, lot: 0, first: 0, last: 0 }
  near_hotel = Placement { ..offices, building: :hotel, lot: 3 }
  station = Placement { ..offices, building: :station, street: 1 }
  drawn = skyline.draw([offices, near_hotel, Placement { ..station, lot: 2 }], 0)
  var puzzle = answered([offices, near_hotel, station])
  puzzle.pieces = [:offices, :hotel, :station]
  puzzle.shoebox = shoebox.Shoebox.new([drawn, skyline.draw([], 1)])
  var app = app_with(puzzle)
  screen = type_keys(edit app, "")
  expect screen.contains("1 of 2 match") and screen.contains("A ✗  B ✓")
}

// In 1900, all that shows of the silo is a corner of its roof, just where the theater's is behind
// it. This answer leaves the silo out of that year.
test "without color, a skyline that's refused doesn't look just like its sketch" {
  var puzzle = deal.new_puzzle(:village, 2567)
  expect puzzle.shoebox.swap(1, 3)
  for piece in [
    Placement { building: :chapel, street: 0, lot: 2, first: 0, last: 1 },
    Placement { building: :clock, street: 0, lot: 2, first: 2, last: 2 },
    Placement { building: :silo, street: 1, lot: 2, first: 1, last: 3 },
    Placement { building: :theater, street: 2, lot: 1, first: 0, last: 2 },
    Placement { building: :inn, street: 2, lot: 1, first: 3, last: 3 },
  ] {
    puzzle.plan.place(piece)
  }

  var app = app_with(puzzle)
  screen = type_keys(edit app, "")
  expect screen.contains("A ✗  D ✓  C ✓  B ✓")
  rows = screen.lines()[2..2 + skyline.height].map(line => line.char_list())
  expect rows.any(row => row[..skyline.width] != row[panel_stride..panel_stride + skyline.width])
}

test "the marks follow a piece in hand, and the score waits until it's put down" {
  var app = lane_app([inn, hotel, kiln, silo])
  screen = type_keys(edit app, "\r{right}")
  expect screen.contains("A ✗  B ✗  C ✗  D ✓") and screen.contains("4 of 4 match")
  expect type_keys(edit app, "\r").contains("1 of 4 match")
}

// Village 1 in its right order, with every building right but the flats, which are at back 5. They
// are selected, in 2000.
fn village_with_flats_astray() -> App {
  var app = App.new(:village, 1)
  for keys in [
    "{right}>",
    "{left}{left}\r{up}{right}\r{right.repeat(3)} ",         // the bank
    "{down}\r{up}{up}{right.repeat(4)}\r{left.repeat(3)} ",  // the flats
    "{down}{right.repeat(3)}\r{up}{right.repeat(3)}\r",      // the shed
    "{down}{left}\r{right}{right}\r{left}{left} ",           // the theater
    "{down}{right}{right}\r\r{right} ",                      // the works
    up.repeat(3),
  ] {
    _ = type_keys(edit app, keys)
  }

  app
}

fn carry_flats_to_front_1(edit app: App) -> Text {
  type_keys(edit app, "\r{down}{down}{left.repeat(4)}")
}

test "a piece that would look right on a taken lot gets ! in those years, and ✓ one street back" {
  var app = village_with_flats_astray()
  taken = carry_flats_to_front_1(edit app)
  expect taken.contains("A ✓  C ✓  B !  D !") and taken.contains("Your skyline ! lot taken")
  expect taken.contains("0 of 4 match")
  expect type_keys(edit app, "\r").contains("You have the Works on that lot in 1966.")
  expect app.notice is some(:refused(_))

  free = type_keys(edit app, up)
  expect free.contains("A ✓  C ✓  B ✓  D ✓") and free.contains("Your skyline ✓ matches")
  expect type_keys(edit app, "\r").contains("Solved! 4 of 4 match")
}

test "the title only says that the lot is taken in a year when it is" {
  var app = village_with_flats_astray()
  _ = type_keys(edit app, left.repeat(3))
  screen = carry_flats_to_front_1(edit app)
  expect screen.contains("A ✓  C ✓  B !  D !") and screen.contains("Your skyline ✓ matches")
  expect type_keys(edit app, escape).contains("A ✗  C ✗  B ✗  D ✗")
}

test "a taken lot gets ! even if the pictures differ, and a piece's own place isn't taken" {
  var app = App.new(:village, 1)
  expect type_keys(edit app, "\r\r{down}\r").contains("A !  B ✗  C ✗  D ✗")
  expect type_keys(edit app, "{escape}{up}\r").contains("A ✗  B ✗  C ✗  D ✗")
  expect app.game.held?.building == :bank
}

test "any piece in hand, with any span and over any lot, gets the right mark in each year" {
  set_time_limit(120s)
  history = [inn, hotel, kiln, silo]
  (position, first) = (each(0..4), each(0..4))
  piece = Placement { ..history[position], street: 2, lot: 0, first, last: each(first..4) }
  others = history.filter(other => other.building != piece.building)
  for street in 0..3 {
    for lot in 0..=5 - piece.building.lots {
      var app = lane_app(others + [piece])
      _ = type_keys(
        edit app,
        "{down.repeat(position)}\r{down.repeat(2 - street)}{right.repeat(lot)}",
      )
      town = others + [Placement { ..piece, street, lot }]
      for era, sketch in copy app.game.puzzle.shoebox.sketches {
        (mark, verdict) = if has_crowded_lot(town, era) {
          ("!", "lot taken")
        } else if skyline.draw(town, era) == sketch.picture {
          ("✓", "matches")
        } else {
          ("✗", "differs")
        }

        app.game.go_to_era(era)
        screen = type_keys(edit app, "")
        expect screen.contains("{sketch.letter} {mark}")
        expect screen.contains("Your skyline {mark} {verdict}")
      }
    }
  }
}
