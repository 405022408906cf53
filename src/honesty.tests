// Reads what the game says off the screen, as a player would, and checks it against every right
// answer. The proofs stop at a hint or a finding, and these tests cover the words.
import random { Rng }
import ./answers { Solved, rearranged, solve }
import ./app { App }
import ./buildings { Building }
import ./deal { Level }
import ./game { Game }
import ./plan { Placement, Plan }
import ./puzzle { Puzzle }
import ./shoebox { Shoebox }
import ./skyline
import ./typing { type_keys }

const status_row = 22
const punctuation = ascii_set(",.")

fn open(puzzle: Puzzle, era: Int) -> App {
  var game = Game.new(puzzle)
  game.go_to_era(era)
  App { level: :village, number: 1, game }
}

// A sentence with its names taken out. Each sketch is given as the era that it really shows.
data Sentence {
  form: Text = "",
  buildings: List<Building> = [],
  eras: List<Size> = [],
  years: List<Int> = [],
}

fn read_sentence(line: Str, played: Puzzle, order: [Int]) -> Sentence {
  var sentence = Sentence {}, words = List<Text>()
  for word in line.words() {
    name = word.trim_chars(punctuation)
    if Building.all.first_where(building => building.title == name) is some(building) {
      sentence.buildings.push(building)
      words.push(word.replace(name, "BUILDING"))
    } else if played.shoebox.sketches.find_where(sketch => "{sketch.letter}" == name) is some(at) {
      sentence.eras.push(order[at])
      words.push(word.replace(name, "X"))
    } else if name.to_int() is some(year) {
      sentence.years.push(year)
      words.push(word.replace(name, "YEAR"))
    } else {
      words.push(word)
    }
  }

  sentence.form = words.join(" ")
  sentence
}

fn standing(plan: Plan, building: Building, era: Size) -> Placement? {
  plan.placements.first_where(
    piece => piece.building == building and piece.first <= era <= piece.last
  )
}

fn is_behind(plan: Plan, far: Building, near: Building, era: Size) -> Bool {
  standing(plan, far, era) is some(back)
    and standing(plan, near, era) is some(front)
    and back.street > front.street
}

// What each sentence means, in English. If you reword a hint, say here what the new words mean.
fn is_true(said: Sentence, sorted: Shoebox, own: Plan, answer: Plan) -> Bool {
  (building, eras) = (said.buildings[0], said.eras)
  shown_in = eras.map(era => skyline.shows(sorted.sketches[era].picture, building))
  match said.form[..] {
    "X and X show the BUILDING. X has open sky there, so it can't be between them." => shown_in
        == [true, true, false]
      and standing(answer, building, eras[2]) is none
      and not (min(eras[0], eras[1]) < eras[2] < max(eras[0], eras[1]))
    "The sketches show the BUILDING on a different lot." => own.find(building) is some(piece)
      and answer.find(building) is some(right)
      and piece.lot != right.lot
    "Sketch X shows the BUILDING, so it stood in YEAR." => shown_in[0]
      and said.years[0] == sorted.year(eras[0])
      and standing(answer, building, eras[0]) is not none
    "Sketch X has open sky where you have the BUILDING." =>
      standing(own, building, eras[0]) is not none and standing(answer, building, eras[0]) is none
    "Sketch X shows the BUILDING behind the BUILDING." =>
      shown_in[0] and is_behind(answer, building, said.buildings[1], eras[0])
    "In sketch X, the BUILDING stood behind the BUILDING, or not at all." => standing(
      answer,
      building,
      eras[0],
    ) is none or is_behind(answer, building, said.buildings[1], eras[0])
    else => panic("what does this mean? {said.form}")
  }
}

// Returns a right answer with a few changes, since most kinds of hint need one that's nearly right.
fn nearly_right(edit rng: Rng, solved: Solved) -> Plan {
  var plan = solved.answers[rng.below(solved.answers.size)]
  for _ in 0..rng.between(1, 3) {
    piece = plan.placements[rng.below(plan.placements.size)]
    (street, era) = (rng.below(3), rng.below(solved.puzzle.shoebox.sketches.size))
    changed = match rng.below(4) {
      0 => Placement { ..piece, street }
      1 => Placement { ..piece, lot: rng.between(0, 5 - piece.building.lots) }
      2 => piece.toggled(era) else piece
      else => {
        plan.remove(piece.building)
        continue
      }
    }

    plan.place(changed) catch _ {}
  }

  plan
}

// Asks for hints about many answers to a box, and returns the forms of those that it got.
fn check_hints(solved: Solved, seed: Int, trials: Size) -> Set<Text> {
  var rng = random.new(seed), forms = Set<Text>()
  sorted = solved.puzzle.shoebox
  for _ in 0..trials {
    var order = List.filled_by(sorted.sketches.size, era => era)
    if rng.below(5) == 0 { rng.shuffle(edit order[1..]) }
    shoebox = rearranged(sorted, order)
    played = Puzzle { ..solved.puzzle, shoebox, plan: nearly_right(edit rng, solved) }
    var app = open(played, rng.below(order.size))
    line = Text(type_keys(edit app, "h").lines()[status_row])
    if played.is_solved() {
      expect line.starts_with("Your ")
      continue
    }

    said = read_sentence(line, played, order)
    expect solved.answers.all(answer => is_true(said, sorted, played.plan, answer))
    expect said.form.contains("between") == not order.is_sorted()
    expect app.game.building() == said.buildings[0]
    forms.add(said.form)
  }

  forms
}

test "each kind of hint is true of every right answer" {
  set_time_limit(120s)
  var forms = Set<Text>()
  for level in [Level.village, :town, :city] {
    for number in 1..=3 { forms.add_all(check_hints(solve(level, number), number, 50)) }
  }

  expect forms.size == 6
}

test "so are the hints for any small box" (number: deal.BoxNumber, seed: Int) {
  set_time_limit(120s)
  _ = check_hints(solve(:village, number), seed, 8)
}
