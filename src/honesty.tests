// Reads what the game says off the screen, as a player would, and checks it against every right
// answer. The proofs stop at a hint or a finding, and these tests cover the words.
import random { Rng }
import ./answers { Solved, rearranged, solve }
import ./app { App }
import ./buildings { Building }
import ./deal { Level }
import ./plan { Placement, Plan }
import ./puzzle { Puzzle }
import ./shoebox { Shoebox }
import ./skyline { Picture }
import ./typing { app_with, press_at, set_out, status, status_row, type_keys }
import ./village { bank, flats, only_in, solved_village_1, theater, works }

const punctuation = ascii_set(",.")

// A sentence with its names taken out. Each sketch is given as the era that it really shows.
data Sentence {
  form: Text = "",
  buildings: List<Building> = [],
  eras: List<Size> = [],
  years: List<Int> = [],
}

fn read_sentence(line: Str, played: Puzzle, order: [Int]) -> Sentence {
  var sentence = Sentence {}, words = List<Text>()
  for word in line.words() {
    name = word.trim_chars(punctuation)
    if Building.all.first_where(building => building.title == name) is some(building) {
      sentence.buildings.push(building)
      words.push(word.replace(name, "BUILDING"))
    } else if played.shoebox.sketches.find_where(sketch => "{sketch.letter}" == name) is some(at) {
      sentence.eras.push(order[at])
      words.push(word.replace(name, "X"))
    } else if name.to_int() is some(year) {
      sentence.years.push(year)
      words.push(word.replace(name, "YEAR"))
    } else {
      words.push(word)
    }
  }

  sentence.form = words.join(" ")
  sentence
}

fn standing(plan: Plan, building: Building, era: Size) -> Placement? {
  plan.placements.first_where(
    piece => piece.building == building and piece.first <= era <= piece.last
  )
}

fn is_behind(plan: Plan, far: Building, near: Building, era: Size) -> Bool {
  standing(plan, far, era) is some(back)
    and standing(plan, near, era) is some(front)
    and back.street > front.street
}

// What each sentence means, in English. If you reword a hint, say here what the new words mean.
fn is_true(said: Sentence, sorted: Shoebox, own: Plan, answer: Plan) -> Bool {
  (building, eras) = (said.buildings[0], said.eras)
  shown_in = eras.map(era => skyline.shows(sorted.sketches[era].picture, building))
  match said.form[..] {
    "X and X show the BUILDING. X has open sky there, so it can't be between them." => shown_in
        == [true, true, false]
      and standing(answer, building, eras[2]) is none
      and not (min(eras[0], eras[1]) < eras[2] < max(eras[0], eras[1]))
    "The sketches show the BUILDING on a different lot." => own.find(building) is some(piece)
      and answer.find(building) is some(right)
      and piece.lot != right.lot
    "Sketch X shows the BUILDING, so it stood in YEAR." => shown_in[0]
      and said.years[0] == sorted.year(eras[0])
      and standing(answer, building, eras[0]) is not none
    "Sketch X has open sky where you have the BUILDING." =>
      standing(own, building, eras[0]) is not none and standing(answer, building, eras[0]) is none
    "Sketch X shows the BUILDING behind the BUILDING." =>
      shown_in[0] and is_behind(answer, building, said.buildings[1], eras[0])
    "In sketch X, the BUILDING stood behind the BUILDING, or not at all." => standing(
      answer,
      building,
      eras[0],
    ) is none or is_behind(answer, building, said.buildings[1], eras[0])
    else => panic("what does this mean? {said.form}")
  }
}

// The captions that leave room for all that a sentence says or offers of its building.
fn captions_that_allow(said: Sentence) -> List<Str> {
  if said.form.contains("or not at all") { return ["may be hidden"] }
  if said.form.contains("open sky") { return ["not there"] }
  if said.form.starts_with("Sketch X shows") { return ["in view"] }
  ["in view", "not there", "may be hidden"]
}

// Returns a right answer with a few changes, since most kinds of hint need one that's nearly right.
fn nearly_right(edit rng: Rng, solved: Solved) -> Plan {
  var plan = solved.answers[rng.below(solved.answers.size)]
  for _ in 0..rng.between(1, 3) {
    piece = plan.placements[rng.below(plan.placements.size)]
    (street, era) = (rng.below(3), rng.below(solved.puzzle.shoebox.sketches.size))
    changed = match rng.below(4) {
      0 => Placement { ..piece, street }
      1 => Placement { ..piece, lot: rng.between(0, 5 - piece.building.lots) }
      2 => piece.toggled(era) else piece
      else => {
        plan.remove(piece.building)
        continue
      }
    }

    plan.place(changed) catch _ {}
  }

  plan
}

// Asks for hints about many answers to a box, and returns the forms of those that it got.
fn check_hints(solved: Solved, seed: Int, trials: Size) -> Set<Text> {
  var rng = random.new(seed), forms = Set<Text>()
  sorted = solved.puzzle.shoebox
  for _ in 0..trials {
    var order = List.filled_by(sorted.sketches.size, era => era)
    if rng.below(5) == 0 { rng.shuffle(edit order[1..]) }
    shoebox = rearranged(sorted, order)
    played = Puzzle { ..solved.puzzle, shoebox, plan: nearly_right(edit rng, solved) }
    var app = app_with(played, rng.below(order.size))
    screen = type_keys(edit app, "h")
    line = screen.lines()[status_row]
    if played.is_solved() {
      expect line.starts_with("Your ")
      continue
    }

    said = read_sentence(line, played, order)
    expect solved.answers.all(answer => is_true(said, sorted, played.plan, answer))
    expect said.form.contains("between") == not order.is_sorted()
    expect app.game.building() == said.buildings[0]
    expect captions_that_allow(said)
      .any(caption => screen.lines()[status_row - 1].contains(caption))
    forms.add(said.form)
  }

  forms
}

test "each kind of hint is true of every right answer" {
  set_time_limit(120s)
  var forms = Set<Text>()
  for level in [Level.village, :town, :city] {
    for number in 1..=3 { forms.add_all(check_hints(solve(level, number), number, 50)) }
  }

  expect forms.size == 6
}

test "so are the hints for any small box" (number: deal.BoxNumber, seed: Int) {
  set_time_limit(120s)
  _ = check_hints(solve(:village, number), seed, 8)
}

test "a building that's not there is said to be over open sky, even where it hides another" {
  var app = solved_village_1()
  screen = type_keys(edit app, "  h")
  expect status(screen) == "Sketch A has open sky where you have the Works."
  expect screen.contains("not there") and (app.game.building(), app.game.era) == (:works, 0)
}

test "a building that may be hidden is still offered a farther street" {
  streets = [(flats, 2), (works, 1), (theater, 1), (bank, 0)]
  town = streets.map(((piece, street)) => Placement { ..only_in(piece, 2), street })
  var app = set_out(:village, 1, "ACBD", town)
  screen = press_at(edit app, :bank, 1966, "h")
  expect status(screen) == "In sketch B, the Bank stood behind the Works, or not at all."
  expect screen.contains("may be hidden")
}

// Returns what the desk and the gallery each say of the selected building in the current sketch.
fn captions(edit app: App) -> List<Text> {
  desk = type_keys(edit app, "")
  expect desk.lines()[status_row - 2].contains("In sketch {app.game.sketch().letter}:")
  gallery = type_keys(edit app, "\t")
  _ = type_keys(edit app, "\t")
  top = gallery.lines().find_where(line => line.contains("► Sketch")) else panic("none is current")
  note = gallery.lines()[top + 9].split(':').list()[app.game.era % 3 + 1]
  [Text(desk.lines()[status_row - 1]), Text(note)].map(text => {
    ["in view", "not there", "may be hidden"].filter(caption => text.contains(caption)).join("")
  })
}

fn could_have_stood(solved: Solved, building: Building, era: Size) -> Bool {
  solved.answers.any(answer => standing(answer, building, era) is not none)
}

fn has_sky_in_its_place(picture: Picture, piece: Placement) -> Bool {
  for spot, stroke in picture {
    if stroke is none and skyline.stroke_at(piece.building, piece.lot, spot) is not none {
      return true
    }
  }

  false
}

test "a building is only called not there if no right answer has it standing" {
  set_time_limit(120s)
  (level, number) = each((Level.village, 1), (Level.town, 1), (Level.city, 1), (Level.capital, 1))
  solved = solve(level, number)
  for era, sketch in solved.puzzle.shoebox.sketches {
    for position, building in solved.puzzle.pieces {
      var app = app_with(solved.puzzle, era)
      app.game.select(position)
      piece = solved.answers[0].find(building) else panic("a right answer has every piece")
      said = captions(edit app)
      if skyline.shows(sketch.picture, building) {
        expect said == ["in view", "in view"]
      } else if has_sky_in_its_place(sketch.picture, piece) {
        expect said == ["not there", "not there"] and not could_have_stood(solved, building, era)
      } else {
        expect said == ["may be hidden", "may be hidden"]
      }
    }
  }
}

test "a building's story admits doubt wherever another right answer has it standing longer" {
  set_time_limit(120s)

  // These boxes have buildings that may have gone up unseen, and ones that may have come down
  // unseen.
  solved = solve(each(Level.village, :town), each(1, 6, 10, 16))
  for plan in solved.answers.first_items(5) + solved.answers.last_items(5) {
    for position, building in solved.puzzle.pieces {
      var app = app_with(Puzzle { ..solved.puzzle, plan }, 0)
      app.game.select(position)
      line = Text(type_keys(edit app, "").lines()[status_row])
      (start, some(end)) = line.cut(',') else panic("a story has two halves")
      piece = plan.find(building) else panic("a right answer has every piece")
      if piece.first > 0 and could_have_stood(solved, building, piece.first - 1) {
        expect start.contains("(or hidden?)")
      }

      if could_have_stood(solved, building, piece.last + 1) { expect end.contains("(or hidden?)") }
    }
  }
}
