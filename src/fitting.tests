// Fits buildings to the sketches with f, from the keyboard.
import random
import ./answers { rearranged, solve }
import ./app { App }
import ./buildings { Building }
import ./crowding { has_crowded_lot }
import ./deal { BoxNumber, Level }
import ./plan { Placement, Plan }
import ./puzzle { Puzzle }
import ./typing { app_with, go_to, press_at, right, set_out, status, type_keys, up }
import ./village { bank, flats, only_in, shed, solved_village_1, theater, works }
import ./words

const trimming = "Its years may need trimming."

fn placed(app: App, building: Building) -> Placement? { app.game.puzzle.plan.find(building) }

test "a building that isn't on the plan is refused, and that's no move" {
  var app = App.new(:village, 1)
  expect status(press_at(edit app, :flats, 1900, "f")) == "Put the Flats on the plan first."
  expect status(type_keys(edit app, "u")) == "There's nothing to undo."
  _ = type_keys(edit app, "q")
  expect app.has_quit
}

test "a fit is one move, and a second fit is none" {
  var app = set_out(:village, 1, "ABCD", [only_in(flats, 0)])
  screen = type_keys(edit app, "f")
  expect placed(app, :flats) == flats and screen.contains("Your plan for 1900")
  expect status(screen) == "Your Flats: already up in 1900, still standing in 2000."
  expect type_keys(edit app, "f") == screen
  _ = type_keys(edit app, "u")
  expect placed(app, :flats) == only_in(flats, 0)
  _ = type_keys(edit app, "u")
  expect placed(app, :flats) is none
}

test "the desk stays on a year that the building loses" {
  var app = set_out(:village, 1, "ABCD", [only_in(theater, 3)])
  screen = type_keys(edit app, "f")
  expect placed(app, :theater) == theater and screen.contains("Your plan for 2000")
  expect status(screen) == "Your Theater: already up in 1900, torn down 1966-2000."
}

test "a fit keeps a wrong lot, and follows the order that the sketches have when f is pressed" {
  mill = Placement { building: :mill, street: 2, lot: 0, first: 0, last: 0 }
  var app = set_out(:village, 3, "ABCD", [mill])
  _ = type_keys(edit app, "f")
  expect placed(app, :mill) == only_in(mill, 1)
  expect press_at(edit app, :mill, 1933, ">").contains("A ✗  C ✗  B ✗  D ✗")
  expect placed(app, :mill) == only_in(mill, 1)
  _ = type_keys(edit app, "f")
  expect placed(app, :mill) == only_in(mill, 2)
}

test "f does nothing with a piece in hand, or in the gallery" {
  var app = set_out(:village, 1, "ABCD", [only_in(flats, 0)])
  holding = type_keys(edit app, "\r")
  expect type_keys(edit app, "f") == holding
  gallery = type_keys(edit app, "\r\t")
  expect type_keys(edit app, "f") == gallery and app.screen is :gallery
  _ = type_keys(edit app, "\t")
  expect placed(app, :flats) == only_in(flats, 0)
  _ = type_keys(edit app, "u")
  expect placed(app, :flats) is none
}

fn village_1_but_for_the_works() -> App {
  set_out(:village, 1, "ACBD", [bank, flats, shed, theater, only_in(works, 2)])
}

test "a fit that solves the box says so, and starts the replay" {
  var app = village_1_but_for_the_works()
  expect status(type_keys(edit app, "f"))
    == "Your answer reproduces every sketch. r opens the record, n a new box."
  expect placed(app, :works) == works and app.is_replaying() and app.game.era == 0
}

test "f does nothing in the record" {
  var app = village_1_but_for_the_works()
  _ = type_keys(edit app, "fr")
  record = go_to(edit app, :shed, 1900)
  expect type_keys(edit app, "f") == record and app.screen is :record
  _ = type_keys(edit app, "r")
  expect placed(app, :shed) == shed
  _ = type_keys(edit app, "u")
  expect placed(app, :works) == only_in(works, 2) and not app.game.puzzle.is_solved()
}

test "a building that's hidden between two sightings stands all the way through" {
  var app = set_out(:village, 1, "ACBD", [only_in(bank, each(0..4))])
  _ = type_keys(edit app, "f")
  expect placed(app, :bank) == bank
  expect go_to(edit app, :bank, 1966).contains("may be hidden")
}

test "so does one with open sky between them, in a wrong order, and that year doesn't match" {
  var app = set_out(:village, 1, "ABCD", [bank, flats, shed, theater, only_in(works, 3)])
  expect type_keys(edit app, "f").contains("A ✓  B ✓  C ✗  D ✓")
  expect placed(app, :works) == Placement { ..works, first: 1 }
}

test "a building loses the hidden years outside its sightings, and isn't said to have been absent" {
  var app = solved_village_1()
  screen = press_at(edit app, :shed, 1966, "f")
  expect placed(app, :shed) == only_in(shed, 3) and screen.contains("may be hidden")
  expect status(screen) == "Your Shed: built 1966-2000 (or hidden?), still standing in 2000."
  expect app.game.puzzle.is_solved() and not app.is_replaying()
}

test "a fit that would share a lot is refused, even in a year when the building is hidden" {
  (era, ending) = each((2, "1966. {trimming}"), (3, "2000."))
  in_the_way = only_in(Placement { ..shed, lot: 2 }, era)
  var app = set_out(:village, 1, "ACBD", [in_the_way, only_in(bank, 0)])
  before = copy app.game
  expect status(type_keys(edit app, "f")) == "You have the Shed on that lot in {ending}"
  expect app.game == before
}

// Each building is placed and fitted, and only then are the sketches sorted. That leaves the order
// and every place right, and the bank and the offices with each other's years.
fn village_31_fitted_too_soon() -> App {
  var app = App.new(:village, 31)
  for (building, street, lot, year) in [
    (Building.bank, 0, 2, 1933),
    (Building.inn, 0, 0, 1900),
    (Building.market, 1, 3, 1900),
    (Building.offices, 0, 3, 1966),
    (Building.works, 2, 2, 1966),
  ] {
    _ = press_at(edit app, building, year, "\r{up.repeat(street)}{right.repeat(lot)}\rf")
  }

  _ = press_at(edit app, :inn, 2000, "<<")
  _ = press_at(edit app, :inn, 2000, "<f")
  expect press_at(edit app, :market, 1900, "f").contains("A ✓  D ✗  C ✓  B ✗")
  app
}

test "fits that block each other say that the years may need trimming, and trimming solves it" {
  var app = village_31_fitted_too_soon()
  before = copy app.game.puzzle
  expect status(press_at(edit app, :bank, 1900, "f"))
    == "You have the Offices on that lot in 2000. Its years may need trimming."
  expect status(press_at(edit app, :offices, 1900, "f"))
    == "You have the Bank on that lot in 1933. Its years may need trimming."
  expect app.game.puzzle == before

  _ = press_at(edit app, :offices, 2000, " ")
  _ = press_at(edit app, :bank, 2000, "f")
  expect press_at(edit app, :offices, 2000, "f").contains("Solved!")
}

test "Space and Enter say nothing of trimming" {
  var app = village_31_fitted_too_soon()
  expect status(press_at(edit app, :offices, 1933, " ")) == "You have the Bank on that lot in 1933."
  expect status(press_at(edit app, :inn, 1900, "\r{right}{right}\r"))
    == "You have the Bank on that lot in 1933."
}

test "nor does a fit, if that year's sketch shows the other building" {
  var app =
    set_out(:village, 1, "ABCD", [only_in(works, 1), Placement { ..only_in(flats, 0), street: 0 }])
  expect status(type_keys(edit app, "f")) == "You have the Works on that lot in 1933."
}

test "nor if the other building is hidden that year, between two sketches that show it" {
  var app =
    set_out(:village, 1, "ACBD", [only_in(bank, 2), Placement { ..only_in(flats, 0), lot: 1 }])
  expect status(type_keys(edit app, "f")) == "You have the Bank on that lot in 1966."
}

// The years whose sketches show a building, with those that keep its span unbroken.
fn years_wanted(puzzle: Puzzle, building: Building) -> List<Int> {
  shown = puzzle.shoebox.sketches.map(sketch => {
    sketch.picture.any(stroke => stroke?.building == building)
  })

  List
    .filled_by(shown.size, era => era)
    .filter(era => shown[..era + 1].has(true) and shown[era..].has(true))
}

fn years_of(piece: Placement) -> List<Int> {
  List.filled_by(piece.last - piece.first + 1, at => piece.first + at)
}

// All that could be said of a fit that gives a piece these years: one sentence for each building in
// its way, in each year that they'd share.
fn refusals_allowed(puzzle: Puzzle, piece: Placement, years: [Int]) -> List<Text> {
  var sentences = List<Text>()
  for other in puzzle.plan.placements.filter(other => other.building != piece.building) {
    for era in years.filter(era => has_crowded_lot([other, only_in(piece, era)], era)) {
      advice = if years_wanted(puzzle, other.building).has(era) { "" } else { " {trimming}" }
      year = puzzle.shoebox.year(era)
      sentences.push("You have the {other.building.title} on that lot in {year}.{advice}")
    }
  }

  sentences
}

fn refusal_of(app: App) -> Text? {
  some(:refused(reason)) = app.notice else return none
  words.refusal(app.game, reason)
}

// Presses f, and compares what happens with that model.
fn check_fit(edit app: App) {
  before = copy app.game
  building = before.building()
  others = before.puzzle.plan.placements.filter(other => other.building != building)
  wanted = years_wanted(before.puzzle, building)
  app.press(:char('f'))

  piece = before.puzzle.plan.find(building) else {
    expect app.notice == some(:refused(:not_on_plan(building))) and app.game == before
    return
  }

  refusals = refusals_allowed(before.puzzle, piece, wanted)
  if not refusals.is_empty() {
    expect refusal_of(app) is some(said) and refusals.has(said) and app.game == before
  } else if years_of(piece) == wanted {
    expect app.notice is none and app.game == before
  } else {
    fitted = placed(app, building) else panic("a fit leaves it on the plan")
    expect years_of(fitted) == wanted and (fitted.street, fitted.lot) == (piece.street, piece.lot)
    expect app.game.puzzle.plan.placements.filter(other => other != fitted) == others
    expect app.game.puzzle.shoebox == before.puzzle.shoebox and app.game.selected == before.selected
    expect app.game.era == before.era or app.notice is some(:solved)

    var undone = copy app.game
    undone.undo()
    expect undone == before
  }
}

test "fits agree with a plain model, in any order and on any plan" {
  set_time_limit(120s)
  dealt = deal.new_puzzle(each(Level.all), 1)
  count = dealt.shoebox.sketches.size
  var rng = random.new(count)
  for _ in 0..40 {
    var order = List.filled_by(count, era => era), town = Plan.new()
    rng.shuffle(edit order[1..])
    for building in dealt.pieces {
      (street, lot, first) = (rng.below(3), rng.between(0, 5 - building.lots), rng.below(count))
      last = rng.between(first, count - 1)
      town.place(Placement { building, street, lot, first, last }) catch _ {}
    }

    puzzle = Puzzle { ..dealt, shoebox: rearranged(dealt.shoebox, order), plan: town }
    var app = app_with(puzzle)
    for _ in dealt.pieces {
      app.game.go_to_era(rng.below(count))
      check_fit(edit app)
      app.press(:down)
    }
  }
}

test "a box is solved by putting each piece in a right place for one year, and fitting it" (
  number: BoxNumber,
  seed: Int,
) {
  set_time_limit(120s)
  solved = solve(:village, number)
  var rng = random.new(seed), town = Plan.new()
  for piece in solved.answers[rng.below(solved.answers.size)].placements {
    town.place(only_in(piece, rng.between(piece.first, piece.last)))
  }

  var app = app_with(Puzzle { ..solved.puzzle, plan: town })
  for _ in solved.puzzle.pieces {
    check_fit(edit app)
    app.press(:down)
  }

  expect app.game.puzzle.is_solved()
}

test "with the order and every place right, a fit is only ever refused for years to trim" {
  set_time_limit(120s)
  var rng = random.new(1), refused = 0
  for level in [Level.village, :town, :city] {
    for number in 1..=4 {
      solved = solve(level, number)
      count = solved.puzzle.shoebox.sketches.size
      for _ in 0..10 {
        // A piece whose years clash with another's is left off, which only takes away refusals.
        var town = Plan.new()
        for piece in solved.answers[rng.below(solved.answers.size)].placements {
          first = rng.below(count)
          town.place(Placement { ..piece, first, last: rng.between(first, count - 1) }) catch _ {}
        }

        var app = app_with(Puzzle { ..solved.puzzle, plan: town })
        for building in solved.puzzle.pieces {
          app.press(:char('f'))
          if town.find(building) is not none and refusal_of(app) is some(said) {
            expect said.ends_with(trimming)
            refused += 1
          }

          app.press(:down)
        }
      }
    }
  }

  expect refused >= 20
}
