// The boxes that open over the page. Their choices are in keys.stet.
import extra/term_ui as ui
import extra/tui { Run }
import ./app { App, Window }
import ./deal { Level }
import ./panels { faint, strong }
import ./words

const story = """
  These sketches were drawn from one window, over a century. Only the oldest is dated. Put the rest in order, and work out where each building stood and when, until your skylines match them all.

  • A building went up once, and came down at most once.
  • Two buildings never had the same lot at the same time.
  • Nearer buildings hide farther ones, so unseen doesn't mean gone.
  • Any answer that reproduces every sketch is right.
  """

const key_guide = [
  ("← →  ↑ ↓", "choose a year, and a building"),
  ("< >  Tab", "move the sketch earlier or later, see the sketches side by side"),
  ("Enter", "pick up the building, to move it on the plan"),
  ("Space", "stretch its span to this year, or trim this year off"),
  ("f", "fit its span to the sketches, from first seen to last seen"),
  ("x  u  h", "take it off the plan, undo, hint"),
  ("r", "open a solved box's record, to see what the sketches prove"),
  ("n  ?  q", "new box, this help, quit"),
]

const legend = """
  In your skyline, × marks what's missing and red what's wrong. On the timeline, ░ is a building that's standing but hidden, and ! is a year in which the piece in hand would share a lot. Press any key.
  """

pub fn show(app: App, window: Window) {
  match app.dialog_in_sight(window) {
    some(:help) => help()
    some(:new_box) => new_box(app)
    some(:quit) => quit(app)
    none => {}
  }
}

fn key_row(key: Str, meaning: Str, key_columns: Size) {
  ui.styled_text([Run { text: key.pad_end(key_columns), style: strong }, Run { text: meaning }])
}

fn help() {
  ui.dialog("help", "Skylines Out of Order", width: :fixed(80), gap: 1, () => {
    ui.text(story)
    ui.column(() => for (key, meaning) in key_guide { key_row(key, meaning, 11) })
    ui.text(legend, style: faint)
  })
}

fn new_box(app: App) {
  ui.dialog("new", "Open a new box", gap: 1, () => {
    ui.column(
      () => for at, level in Level.all {
        size = "{level.sketches} sketches, {level.pieces} buildings"
        key_row("{at + 1}", "{level.title.pad_end(9)}{size}", 3)
      }
    )

    if app.has_unfinished_work() { ui.text("Your work on this box will be lost.") }
    ui.label("Esc goes back.", style: faint)
  })
}

fn quit(app: App) {
  ui.dialog("quit", "Quit?", gap: 1, () => {
    ui.text("Your work isn't saved. {words.way_back(app.level, app.number)}")
    ui.label("y quits, and Esc goes back.", style: faint)
  })
}
