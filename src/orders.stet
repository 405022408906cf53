// Counts the orders that a player can't rule out by knowing that no building went up twice.
import ./evidence { Finding }

// A set of sketches, with a bit for each.
type Sketches = Int

data Trail { seen: Sketches, absent: Sketches }

fn sketches_with(found: [Finding], wanted: Finding) -> Sketches {
  var set = 0
  for at, finding in found {
    if finding == wanted { set |= 1 << at }
  }

  set
}

// Returns true if putting `next` after the sketches in `earlier` would leave a gap in a trail.
fn Trail.is_broken_by(self, earlier: Sketches, next: Sketches) -> Bool {
  (@absent & next) != 0 and (@seen & earlier) != 0 and (@seen & ~earlier) != 0
}

// `findings` has a row for each building, and a column for each sketch. Sketch 0 stays first.
//
// Whether a sketch can come next depends on which ones are before it, and not on their order, so
// this counts the ways to reach each set.
pub fn count_without_gaps(sketch_count: Size, findings: [List<Finding>]) -> Int {
  require sketch_count >= 1

  trails = findings.map(found => {
    Trail { seen: sketches_with(found, :seen), absent: sketches_with(found, :absent) }
  })

  var ways = List.filled(1 << sketch_count, 0)
  ways[1] = 1
  for earlier in 1..ways.size {
    if ways[earlier] == 0 { continue }
    for at in 1..sketch_count {
      next = 1 << at
      if (earlier & next) == 0 and not trails.any(trail => trail.is_broken_by(earlier, next)) {
        ways[earlier | next] += ways[earlier]
      }
    }
  }

  ways[ways.size - 1]
}
