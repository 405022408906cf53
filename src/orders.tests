import ./permutations { all_orders }

test "with no evidence, every order is open" { expect count_without_gaps(5, []) == 24 }

test "buildings that are torn down one by one fix the order" {
  early: List<Finding> = [:seen, :seen, :absent, :absent]
  late: List<Finding> = [:seen, :seen, :seen, :absent]
  expect count_without_gaps(4, [early]) == 2
  expect count_without_gaps(4, [early, late]) == 1
}

test "a sketch in which a building may be hidden can go anywhere" {
  expect count_without_gaps(3, [[:seen, :seen, :unknown]]) == 2
}

test "the count is what trying every order gives" (rows: List<[Finding; 5]>) {
  findings = rows.first_items(4).map(row => List.filled_by(5, at => row[at]))
  open = all_orders(5).count(order => {
    findings.all(found => evidence.find_gap(order.map(at => found[at])) is none)
  })

  expect count_without_gaps(5, findings) == open
}

test "the last sketch of the largest box is counted like the others" {
  var found: List<Finding> = List.filled(8, :seen)
  expect count_without_gaps(8, [found]) == 5040
  found[each(1, 7)] = :absent
  expect count_without_gaps(8, [found]) == 720
}
