import ./permutations { all_orders }

fn history_of(level: Level, number: BoxNumber) -> Plan {
  var rng = generator(level, number)
  invent_history(edit rng, level)
}

fn check_box(level: Level, number: BoxNumber) {
  var dealt = new_puzzle(level, number)
  sketches = copy dealt.shoebox.sketches
  expect sketches.size == level.sketches and dealt.pieces.size == level.pieces
  expect dealt.pieces.all(piece => sketches.any(sketch => skyline.shows(sketch.picture, piece)))
  expect dealt.pieces.all(piece => evidence.possible_lots(sketches, piece).size == 1)

  // Just one order has no building going up twice, and it isn't the one that's dealt.
  findings = dealt.pieces.map(piece => evidence.findings(sketches, piece))
  open = all_orders(level.sketches).filter(order => {
    findings.all(found => evidence.find_gap(order.map(at => found[at])) is none)
  })

  expect open.size == 1 and not open[0].is_sorted()

  // In that order, there's a plan that's accepted.
  dealt.shoebox = Shoebox.new(open[0].map(at => sketches[at].picture))
  expect not dealt.is_solved()
  dealt.plan = history_of(level, number)
  expect dealt.is_solved()

  // Depth matters: the same plan with its front and back streets exchanged is refused.
  var mirrored = copy dealt
  mirrored.plan = Plan.new()
  for piece in dealt.plan.placements {
    mirrored.plan.place(Placement { ..piece, street: 2 - piece.street })
  }

  expect not mirrored.is_solved()
  expect overlaps(dealt.plan, sketches).size >= level.overlaps

  // Some building in it stands through a sketch that doesn't show it.
  expect dealt.plan.placements.any(piece => {
    dealt.shoebox.sketches[piece.first..piece.last].any(sketch => {
      not skyline.shows(sketch.picture, piece.building)
    })
  })
}

test "a box can be solved, and its order follows from its sketches" {
  set_time_limit(120s)
  check_box(each(Level.all), each(1..=10))
}

test "the largest number deals a box too" { check_box(each(Level.all), Int.max_value()) }

test "a number always deals the same box, and the next one differs" {
  expect new_puzzle(:town, 7).shoebox.sketches == new_puzzle(:town, 7).shoebox.sketches
  expect new_puzzle(:town, 7).shoebox.sketches != new_puzzle(:town, 8).shoebox.sketches
}
