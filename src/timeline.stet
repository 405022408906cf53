// Lays out the lower half of the desk and of the record: each year with its mark, a row for each
// building, and a portrait of the selected one. The caller says what's in the rows.
part proofs/timeline

import extra/tui { Frame, Run, Style }
import ./buildings { Building }
import ./evidence
import ./game { Game }
import ./panels { bad, centered, faint, good, plain, strong, wash }
import ./plan { Era, Placement }
import ./skyline
import ./words

const header_rows = 2
const name_column = 2
const place_column = 11
const timeline_column = 22
pub const era_columns = 5
const portrait_column = 64
const portrait_columns = 15

// What the timeline says of one building.
pub data Row { place: Text, years: List<Run> }

pub fn draw(game: Game, columns: Size, rows: Size, row_for: fn(Building) -> Row) -> Frame {
  var frame = Frame.new((columns, rows))
  draw_header(edit frame, game)

  // If the buildings don't all fit, the selected one is kept near the middle.
  count = game.puzzle.pieces.size
  shown = min(count, rows - header_rows)
  first = (game.selected - shown / 2).clamp(0, count - shown)
  for line in 0..shown {
    position = first + line
    draw_row(edit frame, header_rows + line, game, position, row_for(game.puzzle.pieces[position]))
  }

  if first > 0 { frame.put(0, header_rows, "↑", faint) }
  if first + shown < count { frame.put(0, rows - 1, "↓", faint) }

  draw_portrait(edit frame, game)
  frame
}

fn mark(game: Game, era: Era) -> Run {
  require era < game.puzzle.shoebox.sketches.size

  // With nothing in hand, the marks agree with the judge.
  claim if game.held is none {
    result.text == if game.puzzle.matches(era) { "✓" } else { "✗" }
  }

  claim (result.text == "!") == game.is_lot_taken(era)

  if game.is_lot_taken(era) {
    Run { text: "!", style: bad }
  } else if game.differences(era).is_empty() {
    Run { text: "✓", style: good }
  } else {
    Run { text: "✗", style: bad }
  }
}

fn draw_header(edit frame: Frame, game: Game) {
  frame.put(name_column, 1, "Building", faint)
  frame.put(place_column, 1, "Stood at", faint)
  for era, sketch in game.puzzle.shoebox.sketches {
    column = timeline_column + era * era_columns
    style = Style { reverse: era == game.era }
    frame.put(column, 0, centered("{game.year(era)}", era_columns), style)
    frame.put_row(column, 1, [Run { text: "{sketch.letter} ", style: strong }, mark(game, era)])
  }
}

pub fn address(piece: Placement) -> Text {
  last_lot = if piece.building.lots > 1 { "-{piece.lot + piece.building.lots}" } else { "" }
  "{words.street_name(piece.street)} {piece.lot + 1}{last_lot}"
}

pub fn ink_of(building: Building) -> Style { Style { color: wash(building).background } }

fn draw_row(edit frame: Frame, line: Int, game: Game, position: Size, row: Row) {
  building = game.puzzle.pieces[position]
  is_selected = position == game.selected
  if is_selected { frame.put(0, line, "►", strong) }
  frame.put(
    name_column,
    line,
    building.title.pad_end(place_column - name_column - 1),
    wash(building),
  )
  frame.put(place_column, line, row.place, plain)

  for era, year in row.years {
    column = timeline_column + era * era_columns
    frame.put(column, line, centered(year.text, era_columns), year.style)
    if is_selected and era == game.era {
      frame.put(column, line, "[", strong)
      frame.put(column + era_columns - 1, line, "]", strong)
    }
  }
}

fn draw_portrait(edit frame: Frame, game: Game) {
  building = game.building()
  columns = building.lots * buildings.lot_width
  left = portrait_column + (portrait_columns - columns) / 2
  for y in 0..skyline.height {
    for x in 0..columns {
      glyph = building.glyph(x, y) else continue
      frame.put(left + x, skyline.height - y, "{glyph}", wash(building))
    }
  }

  finding = evidence.findings(game.puzzle.shoebox.sketches, building)[game.era]
  lines = ["In sketch {game.sketch().letter}:", Text(words.caption(finding))]
  for row, line in lines {
    frame.put(portrait_column, skyline.height + 1 + row, centered(line, portrait_columns), plain)
  }
}
