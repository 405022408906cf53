import codec
import sha256
import ./game { Game }
import ./permutations { all_orders }

fn history_of(level: Level, number: BoxNumber) -> Plan {
  var rng = generator(level, number)
  invent_history(edit rng, level)
}

// Gives an answer by the moves that a player has.
fn play(dealt: Puzzle, order: [Int], answer: Plan) -> Game {
  var game = Game.new(dealt)
  for era, at in order {
    letter = dealt.shoebox.sketches[at].letter
    while game.sketch().letter != letter { game.go_to_era(game.era + 1) }
    while game.era > era { game.move_sketch(-1) }
  }

  for piece in answer.placements {
    game.select(dealt.pieces.find(piece.building) else panic("it isn't one of the pieces"))
    game.go_to_era(piece.first)
    game.pick_up()
    game.carry(piece.street, piece.lot)
    game.put_down()
    game.go_to_era(piece.last)
    if piece.last > piece.first { game.toggle_era() }
  }

  game
}

fn check_box(level: Level, number: BoxNumber) {
  var dealt = new_puzzle(level, number)
  sketches = copy dealt.shoebox.sketches
  expect sketches.size == level.sketches and dealt.pieces.size == level.pieces
  expect dealt.pieces.all(piece => sketches.any(sketch => skyline.shows(sketch.picture, piece)))
  expect dealt.pieces.all(piece => evidence.possible_lots(sketches, piece).size == 1)

  // Just one order has no building going up twice, and it isn't the one that's dealt.
  findings = dealt.pieces.map(piece => evidence.findings(sketches, piece))
  open = all_orders(level.sketches).filter(order => {
    findings.all(found => evidence.find_gap(order.map(at => found[at])) is none)
  })

  expect open.size == 1 and not open[0].is_sorted()

  // In that order, there's a plan that's accepted, and a player's moves can reach it.
  history = history_of(level, number)
  expect play(dealt, open[0], history).puzzle.is_solved()
  dealt.shoebox = Shoebox.new(open[0].map(at => sketches[at].picture))
  expect not dealt.is_solved()
  dealt.plan = history
  expect dealt.is_solved()

  // Depth matters: the same plan with its front and back streets exchanged is refused.
  var mirrored = copy dealt
  mirrored.plan = Plan.new()
  for piece in dealt.plan.placements {
    mirrored.plan.place(Placement { ..piece, street: 2 - piece.street })
  }

  expect not mirrored.is_solved()
  expect overlaps(dealt.plan, sketches).size >= level.overlaps

  // Some building in it stands through a sketch that doesn't show it.
  expect dealt.plan.placements.any(piece => {
    dealt.shoebox.sketches[piece.first..piece.last].any(sketch => {
      not skyline.shows(sketch.picture, piece.building)
    })
  })
}

test "a box can be solved, and its order follows from its sketches" {
  set_time_limit(120s)
  check_box(each(Level.all), each(1..=10))
}

test "the largest number deals a box too" { check_box(each(Level.all), Int.max_value()) }

test "a number always deals the same box, and the next one differs" {
  expect new_puzzle(:town, 7).shoebox.sketches == new_puzzle(:town, 7).shoebox.sketches
  expect new_puzzle(:town, 7).shoebox.sketches != new_puzzle(:town, 8).shoebox.sketches
}

// Covers the pieces, and every letter and stroke of the sketches, in the order that they're dealt.
fn fingerprint(level: Level, numbers: [BoxNumber]) -> Text {
  var text = ""
  for number in numbers {
    dealt = new_puzzle(level, number)
    for piece in dealt.pieces { text.add("{piece.title},") }
    for sketch in dealt.shoebox.sketches {
      text.add("\n{sketch.letter}:")
      for stroke in sketch.picture {
        text.add(stroke.map(shown => "{shown.building.title}{shown.glyph}") else ".")
      }
    }
  }

  codec.hex(sha256.sha256(text)[..8])
}

// A level and a number are a player's only way back to a box. If this fails, the boxes that players
// have noted down are gone, so only replace a fingerprint if you mean that to happen.
test "a number deals the box that it always has" {
  set_time_limit(120s)
  (level, recorded) = each(
    (Level.village, "10fb8eef42df6369"),
    (Level.town, "dd0ed76703db6e8f"),
    (Level.city, "81a162eea0df75e0"),
    (Level.capital, "e7716f277483a621"),
  )
  expect fingerprint(level, [1, 2, 3, 42, 256, 9999, 1 << 32, Int.max_value()]) == recorded
}
