// Why the count misses no order: each open order is a path through the sets of sketches that it
// begins with, and `ways_to` adds up the paths.
part of orders

spec fn is_set(set: Int) -> Bool { 0 <= set < 1 << max_sketches }

spec fn includes(set: Int, at: Int) -> Bool { 0 <= at < max_sketches and (set & (1 << at)) != 0 }

spec fn is_set_of(set: Int, found: [Finding], wanted: Finding) -> Bool {
  is_set(set) and every at in 0..max_sketches {
    includes(set, at) == (at < found.size and found[at] == wanted)
  }
}

spec fn are_trails(count: Int, findings: [List<Finding>], trails: [Trail]) -> Bool {
  1 <= count <= max_sketches and trails.size == findings.size and every row in 0..trails.size {
    findings[row].size == count
      and is_set_of(trails[row].seen, findings[row], :seen)
      and is_set_of(trails[row].absent, findings[row], :absent)
  }
}

spec fn can_end(trails: [Trail], set: Int, last: Int) -> Bool {
  is_set(set)
    and includes(set, last)
    and (1 << last) <= set
    and every trail in trails { not trail.is_broken_by(set - (1 << last), 1 << last) }
}

// The ways to order a set so that its last sketch is one of those before `below`.
spec fn ways_to(trails: [Trail], count: Int, set: Int, below: Int) -> Int {
  decreases (set, below)
  claim result >= 0

  if set == 1 { return 1 }
  if set <= 0 or below <= 1 { return 0 }
  last = below - 1
  ways_to(trails, count, set, last)
    + if can_end(trails, set, last) { ways_to(trails, count, set - (1 << last), count) } else { 0 }
}

// The first `size` sketches of an order.
spec fn start_of(order: [Int], size: Int) -> Int {
  decreases size

  if not (0 < size <= order.size and 0 <= order[size - 1] < max_sketches) { return 0 }
  start_of(order, size - 1) + (1 << order[size - 1])
}

proof fn adding(set: Int, at: Int) {
  require is_set(set), 0 <= at < max_sketches
  claim is_set(set | (1 << at))
  claim every other in 0..max_sketches {
    includes(set | (1 << at), other) == (other == at or includes(set, other))
  }

  claim if not includes(set, at) { (set | (1 << at)) == set + (1 << at) }
}

proof fn overlapping(a: Int, b: Int) {
  require is_set(a), is_set(b)
  claim (a & b) == 0 or any at in 0..max_sketches { includes(a, at) and includes(b, at) }
  claim (a & ~b) == 0 or any at in 0..max_sketches { includes(a, at) and not includes(b, at) }
}

proof fn full_set(set: Int, count: Int) {
  require is_set(set), 0 <= count <= max_sketches
  require every at in 0..max_sketches { includes(set, at) == (at < count) }
  claim set == (1 << count) - 1
}

proof fn start_includes(order: [Int], count: Int, size: Int) {
  require is_order(order, count), 0 <= size <= count <= max_sketches
  decreases size
  claim is_set(start_of(order, size))
  claim every era in 0..count { includes(start_of(order, size), order[era]) == (era < size) }
  claim every at in count..max_sketches { not includes(start_of(order, size), at) }

  if size > 0 {
    start_includes(order, count, size - 1)
    adding(start_of(order, size - 1), order[size - 1])
  }
}

proof fn ends_in_full_set(order: [Int], count: Int) {
  require is_order(order, count), count <= max_sketches
  claim start_of(order, count) == (1 << count) - 1

  start_includes(order, count, count)
  prove every at in 0..count { includes(start_of(order, count), at) } by { prove order.has(at) }
  full_set(start_of(order, count), count)
}

proof fn a_break_is_a_gap(found: [Finding], trail: Trail, order: [Int], era: Int) {
  require is_order(order, found.size), 0 <= era < found.size <= max_sketches
  require is_set_of(trail.seen, found, :seen), is_set_of(trail.absent, found, :absent)
  require is_set(start_of(order, era))
  require trail.is_broken_by(start_of(order, era), 1 << order[era])
  claim leaves_gap(found, order)

  start_includes(order, found.size, era)
  overlapping(trail.seen, start_of(order, era))
  prove every at in 0..max_sketches {
    if includes(trail.seen, at) { order.has(at) }
  }

  // The gap's three sketches.
  prove any before in 0..era { found[order[before]] is :seen }
  prove found[order[era]] is :absent
  prove any after in era..found.size { found[order[after]] is :seen }
}

proof fn each_step_is_allowed(
  count: Int,
  findings: [List<Finding>],
  trails: [Trail],
  order: [Int],
  era: Int,
) {
  require are_trails(count, findings, trails), is_open(count, findings, order), 1 <= era < count
  claim can_end(trails, start_of(order, era + 1), order[era])
  claim start_of(order, era + 1) > 1

  start_includes(order, count, era + 1)
  prove every row in 0..trails.size {
    not trails[row].is_broken_by(start_of(order, era), 1 << order[era])
  } by {
    if trails[row].is_broken_by(start_of(order, era), 1 << order[era]) {
      a_break_is_a_gap(findings[row], trails[row], order, era)
    }
  }
}

// Each sketch that a set can end with adds its own ways.
proof fn endings_add_up(trails: [Trail], count: Int, set: Int, below: Int, a: Int, b: Int) {
  require set > 1, a >= 1, b >= 1, can_end(trails, set, a), can_end(trails, set, b)
  decreases below
  claim ways_to(trails, count, set, below)
    >= (if a < below { ways_to(trails, count, set - (1 << a), count) } else { 0 })
      + (if b < below and b != a { ways_to(trails, count, set - (1 << b), count) } else { 0 })

  if below > 1 { endings_add_up(trails, count, set, below - 1, a, b) }
}

proof fn one_way(count: Int, findings: [List<Finding>], trails: [Trail], order: [Int], size: Int) {
  require are_trails(count, findings, trails), is_open(count, findings, order), 1 <= size <= count
  decreases size
  claim ways_to(trails, count, start_of(order, size), count) >= 1

  if size > 1 {
    one_way(count, findings, trails, order, size - 1)
    each_step_is_allowed(count, findings, trails, order, size - 1)
    endings_add_up(trails, count, start_of(order, size), count, order[size - 1], order[size - 1])
  }
}

// Going back from the end, two orders have the same sets until they part.
proof fn two_ways(
  count: Int,
  findings: [List<Finding>],
  trails: [Trail],
  a: [Int],
  b: [Int],
  size: Int,
) {
  require are_trails(count, findings, trails),
    is_open(count, findings, a),
    is_open(count, findings, b),
    1 <= size <= count
  require start_of(a, size) == start_of(b, size), any era in 0..size { a[era] != b[era] }
  decreases size
  claim ways_to(trails, count, start_of(a, size), count) >= 2

  era = size - 1
  each_step_is_allowed(count, findings, trails, a, era)
  each_step_is_allowed(count, findings, trails, b, era)
  endings_add_up(trails, count, start_of(a, size), count, a[era], b[era])
  if a[era] == b[era] {
    two_ways(count, findings, trails, a, b, era)
  } else {
    // Each of the two endings brings at least one way.
    one_way(count, findings, trails, a, era)
    one_way(count, findings, trails, b, era)
  }
}

proof fn open_orders_are_counted(count: Int, findings: [List<Finding>], trails: [Trail]) {
  require are_trails(count, findings, trails)
  claim every order: List<Int> {
    if is_open(count, findings, order) { ways_to(trails, count, (1 << count) - 1, count) >= 1 }
  } by {
    ends_in_full_set(order, count)
    one_way(count, findings, trails, order, count)
  }

  claim every a: List<Int> {
    every b: List<Int> {
      if is_open(count, findings, a) and is_open(count, findings, b) and a != b {
        ways_to(trails, count, (1 << count) - 1, count) >= 2
      }
    }
  } by {
    two_ways(count, findings, trails, a, b, count)
  }
}
