// Lays out the screen, and passes keys to the app.
import extra/term_ui as ui
import extra/tui { Frame, Run, Style }
import ./app { App, Window }
import ./desk_timeline
import ./dialogs
import ./gallery
import ./game
import ./panels { bad, faint, good, panel_stride, plain, strong }
import ./record_timeline
import ./words

const page_columns = 80
const min_rows = 24
const footer_rows = 2
const replay_beat = 900ms

pub fn show(edit app: App) {
  ui.with_size((columns, rows) => {
    if columns < page_columns or rows < min_rows {
      show_too_small(edit app)
    } else {
      show_game(edit app)
    }
  })

  if app.is_replaying() and ui.every("replay", replay_beat) { app.advance_replay() }
}

fn show_game(edit app: App) {
  pass_keys(edit app, :large_enough)
  ui.canvas((edit frame) => {
    frame.put_frame((frame.columns - page_columns) / 2, 0, page(app, frame.rows))
  })

  dialogs.show(app, :large_enough)
}

fn show_too_small(edit app: App) {
  // No key changes a game that can't be seen.
  claim app == App { ..old app, dialog: app.dialog, has_quit: app.has_quit }

  pass_keys(edit app, :too_small)
  ui.canvas((edit frame) => {
    frame.put(0, 0, "Needs {page_columns} by {min_rows}.", strong)
    frame.put(0, 1, "Enlarge the window.", plain)
    frame.put(0, 2, "q quits.", plain)
  })

  dialogs.show(app, :too_small)
}

fn pass_keys(edit app: App, window: Window) {
  ui.intercept_keys(event => {
    :key(key, mods) = event else return false
    if not app.take_key(key, mods, window) { return false }
    if app.has_quit { ui.quit() }
    true
  })
}

fn page(app: App, rows: Size) -> Frame {
  var frame = Frame.new((page_columns, rows))
  draw_header(edit frame, app)
  match app.screen {
    :desk | :record => draw_desk(edit frame, app)
    :gallery => frame.put_frame(0, 1, gallery.draw(app.game, page_columns, rows - 1 - footer_rows))
  }

  (status, style) = status_line(app)
  frame.put(0, rows - 2, status, style)
  frame.put_row(0, rows - 1, key_line(app))
  frame
}

fn draw_header(edit frame: Frame, app: App) {
  score = "{if app.screen is :record { record_score(app) } else { desk_score(app.game) }} "
  box_name = "{app.level.title}, box {app.number}"
  full_title = " Skylines Out of Order · {box_name}"
  room = page_columns - 1 - score.size
  title = if full_title.char_count() < room { full_title } else { " {box_name}" }
  style = Style { reverse: true, color: if app.game.puzzle.is_solved() { :green } else { :usual } }
  frame.put(0, 0, "{title.pad_end(room)}{score}", style)
}

fn desk_score(current: game.Game) -> Text {
  count = current.puzzle.shoebox.sketches.size
  matching = List.filled_by(count, era => current.puzzle.matches(era)).count(is_match => is_match)
  "{if current.puzzle.is_solved() { "Solved! " } else { "" }}{matching} of {count} match"
}

fn record_score(app: App) -> Text {
  score = app.record.score(app.game.puzzle)
  "{score.right} right, {score.wrong} wrong, {score.left} left"
}

fn draw_desk(edit frame: Frame, app: App) {
  current = app.game
  title = panels.sketch_title(current, current.era)
  frame.put_frame(0, 1, panels.picture_panel(title, strong, current.sketch().picture))
  frame.put_frame(panel_stride, 1, panels.answer_panel(current))
  frame.put_frame(2 * panel_stride, 1, panels.plan_panel(current))

  top = 1 + panels.panel_rows
  rows = frame.rows - top - footer_rows
  timeline = if app.screen is :record {
    record_timeline.draw(current, app.record, page_columns, rows)
  } else {
    desk_timeline.draw(current, page_columns, rows)
  }

  frame.put_frame(0, top, timeline)
}

fn status_line(app: App) -> (Text, Style) {
  match app.notice {
    some(:refused(reason)) => return (words.refusal(app.game, reason), bad)
    some(:hint(hint)) => return (words.hint(app.game, hint), Style { color: :cyan, bold: true })
    some(:solved) => return (words.solved, good)
    some(:swapped(count)) => return (words.swap(count), good)
    none => {}
  }

  if app.game.held is some(held) {
    occupant =
      app.game.puzzle.plan.obstacle(held) else return (words.carrying(held.building), plain)
    return (words.refusal(app.game, game.lot_taken(held, occupant)), bad)
  }

  match app.screen {
    :desk => (words.life_story(app.game), plain)
    :gallery => (words.sorting, plain)
    :record => match app.record.find(app.game.building(), app.game.era) {
      some(reply) => (words.verdict(app.game, reply), if reply.is_right() { good } else { bad })
      none => (words.record_entry(app.game), plain)
    }
  }
}

const holding_keys = [("←→", "lot"), ("↑↓", "street"), ("Enter", "put down"), ("Esc", "cancel")]

const desk_keys = [
  ("←→", "year"),
  ("↑↓", "building"),
  ("Enter", "place"),
  ("Space", "span"),
  ("Tab", "sort"),
  ("h", "hint"),
  ("?", "help"),
  ("q", "quit"),
]

const gallery_keys = [
  ("←→", "sketch"),
  ("< >", "move it"),
  ("↑↓", "building"),
  ("Tab", "desk"),
  ("h", "hint"),
  ("?", "help"),
  ("q", "quit"),
]

const record_keys = [
  ("←→↑↓", "move"),
  ("s a c", "reply"),
  ("Enter Space", "swap"),
  ("u", "undo"),
  ("r", "desk"),
  ("n", "new"),
  ("?", "help"),
  ("q", "quit"),
]

fn key_line(app: App) -> List<Run> {
  if app.game.held is not none { return key_runs(holding_keys) }
  match app.screen {
    :desk => key_runs(desk_keys)
    :gallery => key_runs(gallery_keys)
    :record => key_runs(record_keys)
  }
}

fn key_runs(keys: [(Str, Str)]) -> List<Run> {
  keys.flat_map(((key, meaning)) => {
    [Run { text: key, style: strong }, Run { text: " {meaning}  ", style: faint }]
  })
}
