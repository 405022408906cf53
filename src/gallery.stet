// Draws the sketches side by side, for sorting. Below each is what it says of the selected
// building.
import extra/tui { Frame, Style }
import ./evidence
import ./game { Game }
import ./panels { faint, panel_rows, panel_stride, plain, strong }
import ./skyline
import ./words

const sketches_across = 3

pub fn draw(game: Game, columns: Size, rows: Size) -> Frame {
  var frame = Frame.new((columns, rows))
  sketches = game.puzzle.shoebox.sketches
  findings = evidence.findings(sketches, game.building())

  // It scrolls by whole rows of sketches, just far enough to show the current one.
  rows_shown = rows / panel_rows
  first = max(game.era / sketches_across + 1 - rows_shown, 0) * sketches_across
  end = min(first + rows_shown * sketches_across, sketches.size)
  for era in first..end {
    is_current = era == game.era
    title = "{if is_current { "►" } else { " " }} {panels.sketch_title(game, era)}"
    title_style = Style { bold: is_current, reverse: is_current }
    var panel =
      panels.picture_panel(title.pad_end(skyline.width), title_style, sketches[era].picture)

    note = " {game.building().title}: {words.caption(findings[era])} "
    note_style = match findings[era] {
      :seen => panels.wash(game.building())
      :unknown => plain
      :absent => faint
    }

    panel.put(0, panel_rows - 1, panels.centered(note, skyline.width, "─"), note_style)
    position = era - first
    frame.put_frame(
      position % sketches_across * panel_stride,
      position / sketches_across * panel_rows,
      panel,
    )
  }

  if first > 0 { frame.put(0, rows - 1, "← {first} earlier", strong) }
  if end < sketches.size {
    frame.put(2 * panel_stride, rows - 1, "{sketches.size - end} later →", strong)
  }

  frame
}
