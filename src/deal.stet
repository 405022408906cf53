// Makes puzzles. A random history is changed a building at a time until it has no flaws.
part proofs/deal

import random { Rng }
import ./buildings { Building }
import ./evidence { Finding }
import ./fairness { can_be_given, has_no_gaps, has_one_order, is_fair }
import ./orders
import ./plan { Placement, Plan, lots_per_street, street_count }
import ./puzzle { Puzzle }
import ./shoebox { Shoebox, Sketch, is_moved, is_order }
import ./skyline { Picture }

// At least `comebacks` buildings are seen, then wholly hidden, and then seen again. At least
// `overlaps` pairs are seen one behind the other.
pub table Level | title: Str | sketches: Size | pieces: Size | comebacks: Size | overlaps: Size {
  village       | "Village"  | 4              | 5            | 1               | 2
  town          | "Town"     | 5              | 7            | 1               | 4
  city          | "City"     | 6              | 9            | 2               | 6
  capital       | "Capital"  | 8              | 12           | 3               | 9
}

// A level and a number always deal the same puzzle.
pub type BoxNumber = Int where it >= 1

// A search that takes longer than this is probably stuck, so it starts over with other buildings.
const changes_per_search = 600

// A sketch with fewer buildings than this is dull to look at.
const min_buildings_in_sight = 2

fn random_placement(edit rng: Rng, building: Building, level: Level) -> Placement {
  claim result.building == building and result.last < level.sketches

  // Drawing from a wider range makes it common to stand at the century's start or at its end.
  a = rng.between(-1, level.sketches).clamp(0, level.sketches - 1)
  b = rng.between(-1, level.sketches).clamp(0, level.sketches - 1)
  Placement {
    building,
    street: rng.below(street_count),
    lot: rng.between(0, lots_per_street - building.lots),
    first: min(a, b),
    last: max(a, b),
  }
}

fn sketch_all(history: Plan, level: Level) -> List<Picture> {
  List.filled_by(level.sketches, era => skyline.draw(history.placements, era))
}

fn sketches_of(history: Plan, level: Level) -> List<Sketch> {
  Shoebox.new(sketch_all(history, level)).sketches
}

fn pieces_of(history: Plan) -> List<Building> {
  history.placements.map(placement => placement.building).sorted_by(piece => piece.title)
}

fn comes_back(found: [Finding]) -> Bool {
  first = found.find(:seen) else return false
  last = found.find_last_where(finding => finding is :seen) else return false
  found[first..last].has(:unknown)
}

fn reuses_a_lot(history: Plan) -> Bool {
  history.placements.any(earlier => {
    history.placements.any(later => {
      earlier.last < later.first and earlier.covers(later.street, later.lot)
    })
  })
}

// Two buildings that one sketch shows, one partly behind the other.
data Overlap { near: Building, far: Building }

fn overlaps(history: Plan, sketches: [Sketch]) -> List<Overlap> {
  var found = List<Overlap>()
  for sketch in sketches {
    in_sight = history.placements.filter(piece => skyline.shows(sketch.picture, piece.building))
    for far in in_sight {
      for spot, stroke in sketch.picture {
        near = stroke?.building else continue
        if near != far.building and skyline.stroke_at(far.building, far.lot, spot) is not none {
          found.push_unique(Overlap { near, far: far.building })
        }
      }
    }
  }

  found
}

// A building that's seen behind one and in front of another has to be on the middle street.
fn needs_every_street(pairs: [Overlap]) -> Bool {
  pairs.any(front => pairs.any(back => front.far == back.near))
}

fn one_unless(is_met: Bool) -> Int {
  if is_met { 0 } else { 1 }
}

// Returns how far a history is from making a good puzzle, which is 0 if it makes one.
fn flaws(history: Plan, pieces: [Building], level: Level) -> Int {
  claim if result == 0 { has_one_order(sketches_of(history, level), pieces) }
  claim if result == 0 {
    every building in pieces { evidence.has_one_lot(sketches_of(history, level), building) }
  }

  sketches = sketches_of(history, level)
  findings = pieces.map(building => evidence.findings(sketches, building))
  pairs = overlaps(history, sketches)
  in_sight = List.filled_by(level.sketches, era => findings.count(found => found[era] is :seen))

  other_orders = orders.count_without_gaps(level.sketches, findings) - 1
  shortfalls = [
    // This includes any building that's never seen.
    pieces.count(building => evidence.possible_lots(sketches, building).size > 1),
    in_sight.count(count => count < min_buildings_in_sight),
    max(level.comebacks - findings.count(found => comes_back(found)), 0),
    max(level.overlaps - pairs.size, 0),
    one_unless(level is :village or needs_every_street(pairs)),
    one_unless(reuses_a_lot(history)),
  ]
  prove every order: List<Int> {
    has_no_gaps(sketches, pieces, order) == orders.is_open(level.sketches, findings, order)
  }

  prove other_orders >= -1 and shortfalls.sum() >= shortfalls[0] >= 0
  prove if shortfalls[0] == 0 {
    every building in pieces { evidence.has_one_lot(sketches, building) }
  } by {
    prove every building in pieces { evidence.has_one_lot(sketches, building) } by {
      evidence.one_possible_lot(sketches, building)
    }
  }

  other_orders + 3 * shortfalls.sum()
}

fn search(edit rng: Rng, level: Level) -> Plan? {
  claim if result is some(history) { is_fair(sketches_of(history, level), pieces_of(history)) }

  pieces = rng.sample(Building.all, level.pieces)
  var history = Plan.new(), fewest = flaws(history, pieces, level)
  for change in 0..changes_per_search {
    // The history only ever has the chosen pieces, in the level's years.
    invariant can_be_given(history, pieces, level.sketches)

    var changed = copy history
    changed.place(random_placement(edit rng, pieces[change % pieces.size], level)) catch _ {
      continue
    }

    count = flaws(changed, pieces, level)
    if count == 0 {
      proof a_flawless_history_is_fair(changed, pieces, level)
      return changed
    }

    if count <= fewest { (history, fewest) = (changed, count) }
  }

  none
}

fn invent_history(edit rng: Rng, level: Level) -> Plan {
  claim is_fair(sketches_of(result, level), pieces_of(result))

  loop {
    if search(edit rng, level) is some(history) { return history }
  }
}

fn generator(level: Level, number: BoxNumber) -> Rng { random.stream(number, Int(level)) }

// Returns any order but the right one. The dated sketch stays first.
fn shuffled_order(edit rng: Rng, level: Level) -> List<Int> {
  claim is_order(result, level.sketches) and not result.is_sorted()

  var order = List.filled_by(level.sketches, era => era)
  while order.is_sorted() {
    spec before = order
    rng.shuffle(edit order[1..])
    proof a_shuffled_order(before, order, level.sketches)
  }

  order
}

pub fn new_puzzle(level: Level, number: BoxNumber) -> Puzzle {
  claim is_fair(result.shoebox.sketches, result.pieces)
  claim not result.pieces.is_empty()
  claim result.shoebox.sketches.size == level.sketches and result.plan.placements.is_empty()

  // It's never dealt in the right order.
  claim not has_no_gaps(result.shoebox.sketches, result.pieces, range_list(0, level.sketches))

  var rng = generator(level, number)
  history = invent_history(edit rng, level)
  in_order = sketches_of(history, level)
  order = shuffled_order(edit rng, level)
  shoebox = Shoebox.new(order.map(era => in_order[era].picture))
  proof fairness.moving_sketches_keeps_it_fair(
    in_order,
    shoebox.sketches,
    order,
    pieces_of(history),
  )
  proof a_shuffle_leaves_a_gap(history, level, shoebox.sketches, order)
  Puzzle { shoebox, pieces: pieces_of(history), plan: Plan.new() }
}
