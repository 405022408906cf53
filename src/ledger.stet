// Draws the lower half of the desk: a timeline with a row for each building, and a portrait of the
// selected one.
import extra/tui { Frame, Run, Style }
import ./evidence
import ./buildings { Building }
import ./game { Game }
import ./panels { bad, centered, faint, good, plain, strong, wash }
import ./plan { Era, Placement }
import ./record { Record, Reply }
import ./rivals { Rivals }
import ./skyline { Picture }
import ./words

const header_rows = 2
const name_column = 2
const place_column = 11
const timeline_column = 22
const era_columns = 5
const portrait_column = 64
const portrait_columns = 15

// What the timeline says of one building.
data Row { place: Text, years: List<Run> }

pub fn draw(game: Game, columns: Size, rows: Size) -> Frame {
  skylines =
    List.filled_by(game.puzzle.shoebox.sketches.size, era => { skyline.draw(game.preview(), era) })

  lay_out(game, columns, rows, building => answer_row(game, building, skylines))
}

pub fn draw_record(game: Game, kept: Record, columns: Size, rows: Size) -> Frame {
  others = Rivals.new(game.puzzle)
  lay_out(game, columns, rows, building => record_row(game, kept, building, others))
}

fn lay_out(game: Game, columns: Size, rows: Size, row_for: fn(Building) -> Row) -> Frame {
  var frame = Frame.new((columns, rows))
  draw_header(edit frame, game)

  // If the buildings don't all fit, the selected one is kept near the middle.
  count = game.puzzle.pieces.size
  shown = min(count, rows - header_rows)
  first = (game.selected - shown / 2).clamp(0, count - shown)
  for line in 0..shown {
    position = first + line
    draw_row(edit frame, header_rows + line, game, position, row_for(game.puzzle.pieces[position]))
  }

  if first > 0 { frame.put(0, header_rows, "↑", faint) }
  if first + shown < count { frame.put(0, rows - 1, "↓", faint) }

  draw_portrait(edit frame, game)
  frame
}

fn mark(game: Game, era: Era) -> Run {
  require era < game.puzzle.shoebox.sketches.size

  // With nothing in hand, the marks agree with the judge.
  claim if game.held is none {
    result.text == if game.puzzle.matches(era) { "✓" } else { "✗" }
  }

  claim (result.text == "!") == game.is_lot_taken(era)

  if game.is_lot_taken(era) {
    Run { text: "!", style: bad }
  } else if game.differences(era).is_empty() {
    Run { text: "✓", style: good }
  } else {
    Run { text: "✗", style: bad }
  }
}

// If every year shows ✓, the box is solved, or putting down the piece in hand solves it. A lemma
// can't make a move, so this tries the rule on a copy of the game, and is only here for its claim.
pub fn ticks_can_be_trusted(game: Game) -> Bool {
  claim succeeds and result

  eras = game.puzzle.shoebox.sketches.size
  for era in 0..eras {
    if mark(game, era).text != "✓" { return true }
  }

  // A lot that's taken has a ! in the first year that the two buildings share.
  prove if game.held is some(piece) and game.puzzle.plan.obstacle(piece) is some(other) {
    mark(game, max(piece.first, other.first)).text == "!"
  }

  var after = copy game
  after.put_down()
  prove every era in 0..eras {
    every spot in 0..skyline.spot_count {
      skyline.seen_at(after.puzzle.plan.placements, era, spot)
        == skyline.seen_at(game.preview(), era, spot)
    }
  } by {
    skyline.order_makes_no_difference(after.puzzle.plan, game.preview(), era, spot)
  }

  after.puzzle.is_solved()
}

fn draw_header(edit frame: Frame, game: Game) {
  frame.put(name_column, 1, "Building", faint)
  frame.put(place_column, 1, "Stood at", faint)
  for era, sketch in game.puzzle.shoebox.sketches {
    column = timeline_column + era * era_columns
    style = Style { reverse: era == game.era }
    frame.put(column, 0, centered("{game.year(era)}", era_columns), style)
    frame.put_row(column, 1, [Run { text: "{sketch.letter} ", style: strong }, mark(game, era)])
  }
}

fn address(piece: Placement) -> Text {
  last_lot = if piece.building.lots > 1 { "-{piece.lot + piece.building.lots}" } else { "" }
  "{words.street_name(piece.street)} {piece.lot + 1}{last_lot}"
}

// `skylines` has the picture that the player's answer gives for each year.
fn answer_row(game: Game, building: Building, skylines: [Picture]) -> Row {
  piece = game.preview().first_where(placement => placement.building == building)
  Row {
    place: piece.map(placed => address(placed)) else "",
    years: List.filled_by(skylines.size, era => {
      if piece is some(placed) and placed.stands_in(era) {
        bar = if skyline.shows(skylines[era], building) { "▆" } else { "░" }
        Run { text: bar.repeat(era_columns), style: ink_of(building) }
      } else {
        Run { text: "·", style: faint }
      }
    }),
  }
}

fn record_row(game: Game, kept: Record, building: Building, others: Rivals) -> Row {
  piece = game.puzzle.plan.find(building) else panic("a right answer has every piece")
  doubt = if record.possible_streets(others, building).size > 1 { "~" } else { "" }
  found = evidence.findings(game.puzzle.shoebox.sketches, building)
  Row {
    place: "{address(piece)}{doubt}",
    years: List.filled_by(found.size, era => match found[era] {
      :seen => Run { text: "▆▆▆", style: ink_of(building) }
      :absent => Run { text: "·", style: faint }
      :unknown => question_mark(kept.find(building, era))
    }),
  }
}

// The leading space keeps the sign in the middle of its column, where the ? was.
fn question_mark(reply: Reply?) -> Run {
  match reply {
    none => Run { text: "?", style: strong }
    some(given) if given.is_right() => Run { text: " {given.truth.sign}✓", style: good }
    some(given) => Run { text: " {given.truth.sign}✗", style: bad }
  }
}

fn ink_of(building: Building) -> Style { Style { color: wash(building).background } }

fn draw_row(edit frame: Frame, line: Int, game: Game, position: Size, row: Row) {
  building = game.puzzle.pieces[position]
  is_selected = position == game.selected
  if is_selected { frame.put(0, line, "►", strong) }
  frame.put(
    name_column,
    line,
    building.title.pad_end(place_column - name_column - 1),
    wash(building),
  )
  frame.put(place_column, line, row.place, plain)

  for era, year in row.years {
    column = timeline_column + era * era_columns
    frame.put(column, line, centered(year.text, era_columns), year.style)
    if is_selected and era == game.era {
      frame.put(column, line, "[", strong)
      frame.put(column + era_columns - 1, line, "]", strong)
    }
  }
}

fn draw_portrait(edit frame: Frame, game: Game) {
  building = game.building()
  columns = building.lots * buildings.lot_width
  left = portrait_column + (portrait_columns - columns) / 2
  for y in 0..skyline.height {
    for x in 0..columns {
      glyph = building.glyph(x, y) else continue
      frame.put(left + x, skyline.height - y, "{glyph}", wash(building))
    }
  }

  finding = evidence.findings(game.puzzle.shoebox.sketches, building)[game.era]
  lines = ["In sketch {game.sketch().letter}:", Text(words.caption(finding))]
  for row, line in lines {
    frame.put(portrait_column, skyline.height + 1 + row, centered(line, portrait_columns), plain)
  }
}
