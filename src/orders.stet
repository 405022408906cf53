// Counts the orders that a player can't rule out by knowing that no building went up twice.
part proofs/orders

import ./evidence { Finding, leaves_gap }
import ./shoebox { is_order }

// A shoebox has a letter for each sketch.
const max_sketches = 26

// A set of sketches, with a bit for each.
type Sketches = Int

data Trail { seen: Sketches, absent: Sketches }

fn sketches_with(found: [Finding], wanted: Finding) -> Sketches {
  proved require found.size <= max_sketches
  claim is_set_of(result, found, wanted)

  var set = 0
  for at, finding in found {
    if finding == wanted { set |= 1 << at }
  }

  set
}

// Returns true if putting `next` after the sketches in `earlier` would leave a gap in a trail.
fn Trail.is_broken_by(self, earlier: Sketches, next: Sketches) -> Bool {
  (@absent & next) != 0 and (@seen & earlier) != 0 and (@seen & ~earlier) != 0
}

// In this order, no building has to go up twice.
pub spec fn is_open(sketch_count: Int, findings: [List<Finding>], order: [Int]) -> Bool {
  is_order(order, sketch_count) and every found in findings { not leaves_gap(found, order) }
}

// `findings` has a row for each building, and a column for each sketch. Sketch 0 stays first.
//
// Whether a sketch can come next depends on which ones are before it, and not on their order, so
// this counts the ways to reach each set.
pub fn count_without_gaps(sketch_count: Size, findings: [List<Finding>]) -> Int {
  require sketch_count >= 1
  proved require sketch_count <= max_sketches
    and every found in findings { found.size == sketch_count }

  // It misses no order, so a count of 1 means that there's no second one.
  claim result >= 0
  claim every order: List<Int> {
    if is_open(sketch_count, findings, order) { result >= 1 }
  }

  claim every order: List<Int> {
    every other: List<Int> {
      if is_open(sketch_count, findings, order)
          and is_open(sketch_count, findings, other)
          and order != other {
        result >= 2
      }
    }
  }

  trails = findings.map(found => {
    Trail { seen: sketches_with(found, :seen), absent: sketches_with(found, :absent) }
  })

  var ways = List.filled(1 << sketch_count, 0)
  ways[1] = 1
  for set in 2..ways.size {
    invariant every done in 0..set {
      ways[done] == ways_to(trails, sketch_count, done, sketch_count)
    }

    var total = 0
    for last in 1..sketch_count {
      invariant total == ways_to(trails, sketch_count, set, last)

      earlier = set - (1 << last)
      if (set & (1 << last)) != 0
          and ways[earlier] != 0
          and not trails.any(trail => trail.is_broken_by(earlier, 1 << last)) {
        total += ways[earlier]
      }
    }

    ways[set] = total
  }

  proof open_orders_are_counted(sketch_count, findings, trails)
  ways[ways.size - 1]
}
