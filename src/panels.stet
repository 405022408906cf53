// Draws the pictures and the street plan. Each panel has a row for its title, a picture's rows, and
// a row for the ground.
import extra/tui { Color, Frame, Style }
import ./buildings { Building, lot_width }
import ./game { Game }
import ./plan { Placement, Street, lots_per_street, street_count }
import ./skyline { Picture, Spot, Stroke, height, width }
import ./words

pub const panel_rows = height + 2

// From the left edge of one panel to that of the next.
pub const panel_stride = width + 2

const paper = Color.numbered(230)
const ink = Color.numbered(235)
const red_ink = Color.numbered(160)

pub const plain = Style {}
pub const strong = Style { bold: true }
pub const faint = Style { dim: true }
pub const good = Style { color: :green, bold: true }
pub const bad = Style { color: :red, bold: true }

const on_paper = Style { color: ink, background: paper }
const pencil = Style { color: :numbered(244), background: paper }
const missing = Style { color: red_ink, background: paper }

// This is reversed so that it stands out on a terminal with no colors.
const wrong = Style { color: red_ink, background: paper, reverse: true }

pub fn wash(building: Building) -> Style {
  Style { color: ink, background: :numbered(building.wash) }
}

pub fn centered(text: Str, columns: Int, fill: Str = " ") -> Text {
  spare = max(columns - text.char_count(), 0)
  "{fill.repeat(spare / 2)}{text}{fill.repeat(spare - spare / 2)}"
}

fn new_panel() -> Frame { Frame.new((width, panel_rows)) }

fn put_spot(edit panel: Frame, spot: Spot, glyph: Char, style: Style) {
  panel.put(spot % width, height - spot / width, "{glyph}", style)
}

pub fn picture_panel(title: Str, title_style: Style, picture: Picture) -> Frame {
  var panel = new_panel()
  panel.put(0, 0, title, title_style)
  for spot, stroke in picture {
    match stroke {
      some(Stroke { building, glyph }) => put_spot(edit panel, spot, glyph, wash(building))
      none => put_spot(edit panel, spot, ' ', on_paper)
    }
  }

  for lot in 0..lots_per_street {
    panel.put(lot * lot_width, height + 1, centered("{lot + 1}", lot_width, "─"), pencil)
  }

  panel
}

pub fn sketch_title(game: Game, era: plan.Era) -> Text {
  letter = game.puzzle.shoebox.sketches[era].letter
  if era == 0 {
    "Sketch {letter}, dated {game.year(era)}"
  } else {
    "Sketch {letter}, as {game.year(era)}?"
  }
}

// The skyline that the player's answer implies, marked where it differs from the sketch.
pub fn answer_panel(game: Game) -> Frame {
  drawn = skyline.draw(game.preview(), game.era)
  spots = game.differences(game.era)
  var panel = if game.is_lot_taken(game.era) {
    picture_panel("Your skyline ! lot taken", bad, drawn)
  } else if spots.is_empty() {
    picture_panel("Your skyline ✓ matches", good, drawn)
  } else {
    picture_panel("Your skyline ✗ differs", strong, drawn)
  }

  for spot in spots {
    match drawn[spot] {
      some(stroke) => put_spot(edit panel, spot, stroke.glyph, wrong)
      none => put_spot(edit panel, spot, '×', missing)
    }
  }

  panel
}

// Each street has two rows for its lots, and one for the road in front of them.
fn street_row(street: Street) -> Int { 1 + 3 * (street_count - 1 - street) }

fn put_piece(edit panel: Frame, piece: Placement, is_held: Bool, style: Style) {
  (left, middle, right) = if is_held { ("◄", "═", "►") } else { ("└", "─", "┘") }
  columns = piece.building.lots * lot_width
  (column, row) = (piece.lot * lot_width, street_row(piece.street))
  panel.put(column, row, centered(piece.building.title, columns), style)
  panel.put(column, row + 1, "{left}{middle.repeat(columns - 2)}{right}", style)
}

// The town from above in the current era, with the window at the bottom.
pub fn plan_panel(game: Game) -> Frame {
  var panel = new_panel()
  panel.put(0, 0, "Your plan for {game.year(game.era)}", strong)
  for street in 0..street_count {
    row = street_row(street)
    for lot in 0..lots_per_street {
      panel.put(lot * lot_width, row, centered("{lot + 1}", lot_width), pencil)
      panel.put(lot * lot_width, row + 1, "└   ┘", pencil)
    }

    road = centered(" {words.street_name(street)} street ", width, "-")
    panel.put(0, row + 2, road, Style { color: ink, background: :numbered(187) })
  }

  for piece in game.preview() {
    if not piece.stands_in(game.era) { continue }
    style = if game.puzzle.plan.obstacle(piece) is none { wash(piece.building) } else { wrong }
    put_piece(edit panel, piece, is_held: piece == game.held, style: style)
  }

  panel
}
