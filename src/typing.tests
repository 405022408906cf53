// Sets up games and types into them, for other tests to share. A Session runs the view with no
// terminal.
import extra/term_ui as ui
import ./app { App }
import ./buildings { Building }
import ./deal { BoxNumber, Level }
import ./game { Game }
import ./lane
import ./plan { Era, Placement }
import ./puzzle { Puzzle }
import ./view { show }

pub const up = "\x1b[A"
pub const down = "\x1b[B"
pub const right = "\x1b[C"
pub const left = "\x1b[D"
pub const escape = "\x1b"
pub const delete = "\x1b[3~"
pub const backspace = "\x7f"
pub const shift_tab = "\x1b[Z"
pub const shift_right = "\x1b[1;2C"
pub const ctrl_l = "\x0c"

// For tests that press keys at random. None of them opens a new box.
pub const common_keys = [
  up,
  down,
  left,
  right,
  escape,
  "\r",
  "\t",
  " ",
  "<",
  ">",
  "f",
  "x",
  "u",
  "h",
  "?",
  "q",
]

pub fn render(edit session: ui.Session, edit app: App) -> Text {
  session.render((edit provider) => with ui.View = edit provider { show(edit app) }).text()
}

// Returns the text on the screen after these keys are typed.
pub fn type_keys(edit app: App, keys: Str, size: (Int, Int) = (80, 24)) -> Text {
  var session = ui.Session.new(size)
  resize_and_type(edit session, edit app, size, keys)
}

pub fn resize_and_type(
  edit session: ui.Session,
  edit app: App,
  size: (Int, Int),
  keys: Str,
) -> Text {
  session.resize(size)
  session.send_keys(keys, uses_alt: false)
  render(edit session, edit app)
}

pub const status_row = 22

pub fn status(screen: Str) -> Text { screen.lines()[status_row].trim_end() }

pub fn bottom_line(screen: Str) -> Text { screen.lines()[status_row + 1].trim_end() }

// Returns the screen after the arrows have been pressed to reach this building and year.
pub fn go_to(edit app: App, building: Building, year: Int) -> Text {
  var keys = ""
  position = app.game.puzzle.pieces.find(building) else panic("it isn't one of the pieces")
  keys.add(down.repeat((position - app.game.selected).floor_mod(app.game.puzzle.pieces.size)))
  keys.add(left.repeat(app.game.era))
  for era in 0..app.game.puzzle.shoebox.sketches.size {
    if app.game.year(era) < year { keys.add(right) }
  }

  type_keys(edit app, keys)
}

pub fn press_at(edit app: App, building: Building, year: Int, keys: Str) -> Text {
  _ = go_to(edit app, building, year)
  type_keys(edit app, keys)
}

// Opens any puzzle on the desk. Its title is village 1, whatever box it came from.
pub fn app_with(puzzle: Puzzle, era: Era = 0) -> App {
  var game = Game.new(puzzle)
  game.go_to_era(era)
  App { level: :village, number: 1, game }
}

pub fn lane_app(placements: [Placement]) -> App { app_with(lane.answered(placements)) }

// Deals a box, puts its sketches in the order of these letters, and places these pieces.
pub fn set_out(level: Level, number: BoxNumber, letters: Str, answer: [Placement]) -> App {
  var app = App.new(level, number)
  for era, letter in letters.char_list() {
    at = app.game.puzzle.shoebox.sketches.find_where(sketch => sketch.letter == letter)
      else panic("no sketch has that letter")
    _ = press_at(edit app, app.game.building(), app.game.year(at), "<".repeat(at - era))
  }

  for piece in answer {
    place = "\r{up.repeat(piece.street)}{right.repeat(piece.lot)}\r"
    span = if piece.last > piece.first { "{right.repeat(piece.last - piece.first)} " } else { "" }
    _ = press_at(edit app, piece.building, app.game.year(piece.first), "{place}{span}")
  }

  app
}
