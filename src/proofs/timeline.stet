// Why the marks in the timeline's header can be trusted. Nothing here runs.
part of timeline

// If every year shows ✓, the box is solved, or putting down the piece in hand solves it. A lemma
// can't make a move, so this tries the rule on a copy of the game. Nothing calls it.
pub fn ticks_can_be_trusted(game: Game) -> ProofOnly<Bool> {
  claim succeeds and result

  eras = game.puzzle.shoebox.sketches.size
  for era in 0..eras {
    if mark(game, era).text != "✓" { return proof_only(true) }
  }

  // A lot that's taken has a ! in the first year that the two buildings share.
  prove if game.held is some(piece) and game.puzzle.plan.obstacle(piece) is some(other) {
    mark(game, max(piece.first, other.first)).text == "!"
  }

  var after = copy game
  after.put_down()
  prove every era in 0..eras {
    every spot in 0..skyline.spot_count {
      skyline.seen_at(after.puzzle.plan.placements, era, spot)
        == skyline.seen_at(game.preview(), era, spot)
    }
  } by {
    skyline.order_makes_no_difference(after.puzzle.plan, game.preview(), era, spot)
  }

  proof_only(after.puzzle.is_solved())
}
