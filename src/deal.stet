// Makes puzzles. A random history is changed a building at a time until it has no flaws.
import random { Rng }
import ./buildings { Building }
import ./evidence { Finding }
import ./orders
import ./plan { Placement, Plan, lots_per_street, street_count }
import ./puzzle { Puzzle }
import ./shoebox { Shoebox }
import ./skyline { Picture }

// `comebacks` is how many buildings at least are seen, then wholly hidden, and then seen again.
pub table Level | title: Str | sketches: Size | pieces: Size | comebacks: Size {
  village       | "Village"  | 4              | 5            | 1
  town          | "Town"     | 5              | 7            | 1
  city          | "City"     | 6              | 9            | 2
  capital       | "Capital"  | 8              | 12           | 3
}

// A level and a number always deal the same puzzle.
pub type BoxNumber = Int where it >= 1

// A search that takes longer than this is probably stuck, so it starts over with other buildings.
const changes_per_search = 600

// A sketch with fewer buildings than this is dull to look at.
const min_buildings_in_sight = 2

fn random_placement(edit rng: Rng, building: Building, level: Level) -> Placement {
  // Drawing from a wider range makes it common to stand at the century's start or at its end.
  a = rng.between(-1, level.sketches).clamp(0, level.sketches - 1)
  b = rng.between(-1, level.sketches).clamp(0, level.sketches - 1)
  Placement {
    building,
    street: rng.below(street_count),
    lot: rng.between(0, lots_per_street - building.lots),
    first: min(a, b),
    last: max(a, b),
  }
}

fn sketch_all(history: Plan, level: Level) -> List<Picture> {
  List.filled_by(level.sketches, era => skyline.draw(history.placements, era))
}

fn comes_back(found: [Finding]) -> Bool {
  first = found.find(:seen) else return false
  last = found.find_last_where(finding => finding is :seen) else return false
  found[first..last].has(:unknown)
}

fn reuses_a_lot(history: Plan) -> Bool {
  history.placements.any(earlier => {
    history.placements.any(later => {
      earlier.last < later.first and earlier.covers(later.street, later.lot)
    })
  })
}

// Returns how far a history is from making a good puzzle, which is 0 if it makes one.
fn flaws(history: Plan, pieces: [Building], level: Level) -> Int {
  sketches = Shoebox.new(sketch_all(history, level)).sketches
  findings = pieces.map(building => evidence.findings(sketches, building))

  other_orders = orders.count_without_gaps(level.sketches, findings) - 1
  never_seen = findings.count(found => not found.has(:seen))
  missing_comebacks = max(level.comebacks - findings.count(found => comes_back(found)), 0)
  bare_sketches = List
    .filled_by(level.sketches, era => findings.count(found => found[era] is :seen))
    .count(in_sight => in_sight < min_buildings_in_sight)
  no_reuse = if reuses_a_lot(history) { 0 } else { 1 }
  other_orders + 3 * (never_seen + missing_comebacks + bare_sketches + no_reuse)
}

fn search(edit rng: Rng, level: Level) -> Plan? {
  pieces = rng.sample(Building.all, level.pieces)
  var history = Plan.new(), fewest = flaws(history, pieces, level)
  for change in 0..changes_per_search {
    var changed = copy history
    changed.place(random_placement(edit rng, pieces[change % pieces.size], level)) catch _ {
      continue
    }

    count = flaws(changed, pieces, level)
    if count == 0 { return changed }
    if count <= fewest { (history, fewest) = (changed, count) }
  }

  none
}

fn invent_history(edit rng: Rng, level: Level) -> Plan {
  loop {
    if search(edit rng, level) is some(history) { return history }
  }
}

fn generator(level: Level, number: BoxNumber) -> Rng { random.stream(number, Int(level)) }

pub fn new_puzzle(level: Level, number: BoxNumber) -> Puzzle {
  var rng = generator(level, number)
  history = invent_history(edit rng, level)
  in_order = sketch_all(history, level)

  // The sketches all differ, or they'd have a second order, so a shuffle soon changes them.
  var pictures = copy in_order
  while pictures == in_order { rng.shuffle(edit pictures[1..]) }

  Puzzle {
    shoebox: Shoebox.new(pictures),
    pieces: history.placements.map(placement => placement.building).sorted_by(piece => piece.title),
    plan: Plan.new(),
  }
}
