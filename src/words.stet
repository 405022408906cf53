// The sentences on the status line. Each fits one row of the page.
import ./game { Game, Refusal }

pub fn refusal(game: Game, reason: Refusal) -> Text {
  match reason {
    :lot_taken(occupant, era) => "You have the {occupant.title} on that lot in {game.year(era)}."
    :span_would_break(building) => {
      "The {building.title} can't go up twice. Shorten the span from one of its ends."
    }
    :dated_sketch_stays => "Sketch A is dated {game.year(0)}, so it stays first."
    :nothing_to_undo => "There's nothing to undo."
  }
}

// What the player's answer says of the selected building.
pub fn life_story(game: Game) -> Text {
  title = game.building().title
  piece = game.puzzle.plan.find(game.building())
    else return "{title}: not on your plan yet. Find a sketch that shows it, and press Enter."
  start = if piece.first == 0 {
    "already up in {game.year(0)}"
  } else {
    "built between {game.year(piece.first - 1)} and {game.year(piece.first)}"
  }

  end = if piece.last == game.puzzle.shoebox.last_era() {
    "still standing in {game.year(piece.last)}"
  } else {
    "torn down between {game.year(piece.last)} and {game.year(piece.last + 1)}"
  }

  "{title}: {start}, {end}."
}
