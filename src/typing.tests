// A Session runs the view with no terminal.
import extra/term_ui as ui
import ./app { App }
import ./view { show }

pub const up = "\x1b[A"
pub const down = "\x1b[B"
pub const right = "\x1b[C"
pub const left = "\x1b[D"
pub const escape = "\x1b"

pub fn render(edit session: ui.Session, edit app: App) -> Text {
  session.render((edit provider) => with ui.View = edit provider { show(edit app) }).text()
}

// Returns the text on the screen after these keys are typed.
pub fn type_keys(edit app: App, keys: Str, size: (Int, Int) = (80, 24)) -> Text {
  var session = ui.Session.new(size)
  resize_and_type(edit session, edit app, size, keys)
}

pub fn resize_and_type(
  edit session: ui.Session,
  edit app: App,
  size: (Int, Int),
  keys: Str,
) -> Text {
  session.resize(size)
  session.send_keys(keys, uses_alt: false)
  render(edit session, edit app)
}
