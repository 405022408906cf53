// Fits buildings to the sketches with f, from the keyboard.
import ./app { App }
import ./buildings { Building }
import ./plan { Placement }
import ./typing { go_to, press_at, set_out, status, type_keys }

// Village 1's buildings. Its right order is A, C, B, D.
const bank = Placement { building: :bank, street: 1, lot: 1, first: 0, last: 3 }
const flats = Placement { building: :flats, street: 1, lot: 0, first: 0, last: 3 }
const shed = Placement { building: :shed, street: 1, lot: 3, first: 0, last: 3 }
const theater = Placement { building: :theater, street: 0, lot: 2, first: 0, last: 2 }
const works = Placement { building: :works, street: 0, lot: 0, first: 2, last: 3 }

fn only_in(piece: Placement, era: Size) -> Placement {
  Placement { ..piece, first: era, last: era }
}

fn placed(app: App, building: Building) -> Placement? { app.game.puzzle.plan.find(building) }

test "a building that isn't on the plan is refused, and that's no move" {
  var app = App.new(:village, 1)
  expect status(press_at(edit app, :flats, 1900, "f")) == "Put the Flats on the plan first."
  expect status(type_keys(edit app, "u")) == "There's nothing to undo."
  _ = type_keys(edit app, "q")
  expect app.has_quit
}

test "a fit is one move, and a second fit is none" {
  var app = set_out(:village, 1, "ABCD", [only_in(flats, 0)])
  screen = type_keys(edit app, "f")
  expect placed(app, :flats) == flats and screen.contains("Your plan for 1900")
  expect status(screen) == "Your Flats: already up in 1900, still standing in 2000."
  expect type_keys(edit app, "f") == screen
  _ = type_keys(edit app, "u")
  expect placed(app, :flats) == only_in(flats, 0)
  _ = type_keys(edit app, "u")
  expect placed(app, :flats) is none
}

test "the desk stays on a year that the building loses" {
  var app = set_out(:village, 1, "ABCD", [only_in(theater, 3)])
  screen = type_keys(edit app, "f")
  expect placed(app, :theater) == theater and screen.contains("Your plan for 2000")
  expect status(screen) == "Your Theater: already up in 1900, torn down 1966-2000."
}

test "a fit keeps a wrong lot, and follows the order that the sketches have when f is pressed" {
  mill = Placement { building: :mill, street: 2, lot: 0, first: 0, last: 0 }
  var app = set_out(:village, 3, "ABCD", [mill])
  _ = type_keys(edit app, "f")
  expect placed(app, :mill) == only_in(mill, 1)
  expect press_at(edit app, :mill, 1933, ">").contains("A ✗  C ✗  B ✗  D ✗")
  expect placed(app, :mill) == only_in(mill, 1)
  _ = type_keys(edit app, "f")
  expect placed(app, :mill) == only_in(mill, 2)
}

test "f does nothing with a piece in hand, or in the gallery" {
  var app = set_out(:village, 1, "ABCD", [only_in(flats, 0)])
  holding = type_keys(edit app, "\r")
  expect type_keys(edit app, "f") == holding
  gallery = type_keys(edit app, "\r\t")
  expect type_keys(edit app, "f") == gallery and app.screen is :gallery
  _ = type_keys(edit app, "\t")
  expect placed(app, :flats) == only_in(flats, 0)
  _ = type_keys(edit app, "u")
  expect placed(app, :flats) is none
}

fn village_1_but_for_the_works() -> App {
  set_out(:village, 1, "ACBD", [bank, flats, shed, theater, only_in(works, 2)])
}

test "a fit that solves the box says so, and starts the replay" {
  var app = village_1_but_for_the_works()
  expect status(type_keys(edit app, "f"))
    == "Your answer reproduces every sketch. r opens the record, n a new box."
  expect placed(app, :works) == works and app.is_replaying() and app.game.era == 0
}

test "f does nothing in the record" {
  var app = village_1_but_for_the_works()
  _ = type_keys(edit app, "fr")
  record = go_to(edit app, :shed, 1900)
  expect type_keys(edit app, "f") == record and app.screen is :record
  _ = type_keys(edit app, "r")
  expect placed(app, :shed) == shed
  _ = type_keys(edit app, "u")
  expect placed(app, :works) == only_in(works, 2) and not app.game.puzzle.is_solved()
}

test "a building that's hidden between two sightings stands all the way through" {
  var app = set_out(:village, 1, "ACBD", [only_in(bank, each(0..4))])
  _ = type_keys(edit app, "f")
  expect placed(app, :bank) == bank
  expect go_to(edit app, :bank, 1966).contains("may be hidden")
}

test "so does one with open sky between them, in a wrong order, and that year doesn't match" {
  var app = set_out(:village, 1, "ABCD", [bank, flats, shed, theater, only_in(works, 3)])
  expect type_keys(edit app, "f").contains("A ✓  B ✓  C ✗  D ✓")
  expect placed(app, :works) == Placement { ..works, first: 1 }
}

test "a building loses the hidden years outside its sightings, and isn't said to have been absent" {
  var app = set_out(:village, 1, "ACBD", [bank, flats, theater, works, shed])
  screen = press_at(edit app, :shed, 1966, "f")
  expect placed(app, :shed) == only_in(shed, 3) and screen.contains("may be hidden")
  expect status(screen) == "Your Shed: built 1966-2000 (or hidden?), still standing in 2000."
  expect app.game.puzzle.is_solved() and not app.is_replaying()
}

test "a fit that would share a lot is refused, even in a year when the building is hidden" {
  (era, year) = each((2, 1966), (3, 2000))
  in_the_way = only_in(Placement { ..shed, lot: 2 }, era)
  var app = set_out(:village, 1, "ACBD", [in_the_way, only_in(bank, 0)])
  before = copy app.game
  expect status(type_keys(edit app, "f")) == "You have the Shed on that lot in {year}."
  expect app.game == before
}
