// Draws the desk's timeline, which has the player's own places and years.
import extra/tui { Frame, Run }
import ./buildings { Building }
import ./game { Game }
import ./panels { faint }
import ./skyline { Picture }
import ./timeline { Row, address, era_columns, ink_of }

pub fn draw(game: Game, columns: Size, rows: Size) -> Frame {
  skylines =
    List.filled_by(game.puzzle.shoebox.sketches.size, era => skyline.draw(game.preview(), era))

  timeline.draw(game, columns, rows, building => answer_row(game, building, skylines))
}

// `skylines` has the picture that the player's answer gives for each year.
fn answer_row(game: Game, building: Building, skylines: [Picture]) -> Row {
  piece = game.preview().first_where(placement => placement.building == building)
  Row {
    place: piece.map(placed => address(placed)) else "",
    years: List.filled_by(skylines.size, era => {
      if piece is some(placed) and placed.stands_in(era) {
        bar = if skyline.shows(skylines[era], building) { "▆" } else { "░" }
        Run { text: bar.repeat(era_columns), style: ink_of(building) }
      } else {
        Run { text: "·", style: faint }
      }
    }),
  }
}
