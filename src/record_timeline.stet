// Draws the record's timeline, which has what the sketches prove, and the player's replies.
import extra/tui { Frame, Run }
import ./buildings { Building }
import ./evidence
import ./game { Game }
import ./panels { bad, faint, good, strong }
import ./record { Record, Reply }
import ./rivals { Rivals }
import ./timeline { Row, address, ink_of }

pub fn draw(game: Game, kept: Record, columns: Size, rows: Size) -> Frame {
  others = Rivals.new(game.puzzle)
  timeline.draw(game, columns, rows, building => record_row(game, kept, building, others))
}

fn record_row(game: Game, kept: Record, building: Building, others: Rivals) -> Row {
  piece = game.puzzle.plan.find(building) else panic("a right answer has every piece")
  doubt = if record.possible_streets(others, building).size > 1 { "~" } else { "" }
  found = evidence.findings(game.puzzle.shoebox.sketches, building)
  Row {
    place: "{address(piece)}{doubt}",
    years: List.filled_by(found.size, era => match found[era] {
      :seen => Run { text: "▆▆▆", style: ink_of(building) }
      :absent => Run { text: "·", style: faint }
      :unknown => question_mark(kept.find(building, era))
    }),
  }
}

// The leading space keeps the sign in the middle of its column, where the ? was.
fn question_mark(reply: Reply?) -> Run {
  match reply {
    none => Run { text: "?", style: strong }
    some(given) if given.is_right() => Run { text: " {given.truth.sign}✓", style: good }
    some(given) => Run { text: " {given.truth.sign}✗", style: bad }
  }
}
