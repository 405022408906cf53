import extra/tui { Key, Mods }
import ./lane { inn }
import ./typing { ctrl_l, escape, lane_app, render, set_out, shift_right, shift_tab, type_keys }
import ./village { flats, only_in }

// It has a move, so q asks before it quits.
fn started() -> App { set_out(:village, 1, "ABCD", [only_in(flats, 0)]) }

test "a key that the desk has no use for closes a dialog, and leaves the desk as it was" {
  var app = started()
  desk = type_keys(edit app, "")
  expect type_keys(edit app, each("?", "n", "q")) != desk
  expect type_keys(edit app, each(shift_tab, shift_right, ctrl_l)) == desk
  expect desk.contains("Your plan for 1900") and app == started()
}

// Opens each dialog over the desk, a piece in hand and the gallery, and presses this key there.
fn check_closes(key: Key, mods: Mods) {
  for beneath in ["", "\r", "\t"] {
    var before = started()
    _ = type_keys(edit before, beneath)
    for (opener, choices) in [("?", ""), ("n", "1234"), ("q", "y")] {
      if mods is :plain and key is :char(typed) and choices.char_list().has(typed) { continue }
      var app = copy before, session = ui.Session.new((80, 24))
      _ = type_keys(edit app, opener)
      open = copy app
      session.send_event(:key(key, mods))
      _ = render(edit session, edit app)

      // Ctrl-C and Ctrl-Z belong to the event loop, which quits or suspends.
      expect app == if mods is :ctrl and key is :char('c' | 'z') { open } else { before }
    }
  }
}

test "any key that isn't one of its choices closes a dialog, and does nothing else" (
  key: Key,
  mods: Mods,
) {
  set_time_limit(120s)
  check_closes(key, mods)
}

test "a choice with a modifier is no choice, and only Ctrl-C and Ctrl-Z leave a dialog open" {
  set_time_limit(120s)
  check_closes(:char(each('y', '1', 'c', 'z')), each(Mods.all))
}

test "what isn't a key leaves a dialog open" {
  var app = started()
  open = type_keys(edit app, each("?", "n", "q"))

  // A paste, a change of focus, a click and two replies from the terminal.
  sent = each("\x1b[200~y\x1b[201~", "\x1b[I", "\x1b[<0;1;1M", "\x1b[?1;2c", "\x1b[0n")
  expect type_keys(edit app, sent) == open
}

test "Alt and a key are Esc and that key, so the second acts on the desk" {
  var app = started()
  _ = type_keys(edit app, "?\x1b\t")
  expect app.dialog is none and app.screen is :gallery
}

test "the help fits the smallest window, and the key that closes it does nothing else" {
  var app = lane_app([inn])
  screen = type_keys(edit app, "?")
  expect screen.contains("These sketches were drawn") and screen.contains("Press any key.")
  expect not type_keys(edit app, "x").contains("Press any key.") and app.game.preview() == [inn]
}

test "the help explains the record, and the mark for a shared lot" {
  var app = lane_app([])
  screen = type_keys(edit app, "?")
  expect screen.contains("r          open a solved box's record")
  expect screen.contains("and ! is a year in") and screen.contains("would share a lot.")
}

test "the help explains f, and has room for every other key above the bottom line" {
  var app = lane_app([])
  lines = type_keys(edit app, "?").lines()
  expect lines[10..18].map(line => Text(line.trim_prefix("│").trim_suffix("│").trim())) == [
    "← →  ↑ ↓   choose a year, and a building",
    "< >  Tab   move the sketch earlier or later, see the sketches side by side",
    "Enter      pick up the building, to move it on the plan",
    "Space      stretch its span to this year, or trim this year off",
    "f          fit its span to the sketches, from first seen to last seen",
    "x  u  h    take it off the plan, undo, hint",
    "r          open a solved box's record, to see what the sketches prove",
    "n  ?  q    new box, this help, quit",
  ]
  expect lines[21].contains("Press any key.") and lines[22].starts_with("╰")
  expect lines[23].trim_end()
    == "←→ year  ↑↓ building  Enter place  Space span  Tab sort  h hint  ? help  q quit"
}

test "quitting asks first, but only if work would be lost" {
  var untouched = lane_app([]), started = lane_app([])
  _ = type_keys(edit untouched, "q")
  expect untouched.has_quit
  expect type_keys(edit started, "\r\rq").contains("Your work isn't saved.")
  _ = type_keys(edit started, "{escape}y")
  expect not started.has_quit
  _ = type_keys(edit started, "qy")
  expect started.has_quit
}

test "a new box is opened at the level that's chosen" {
  var app = lane_app([])
  expect type_keys(edit app, "\r\rn").contains("Your work on this box will be lost.")
  _ = type_keys(edit app, each(escape, "0", "5"))
  expect app.game.has_moves()
  expect type_keys(edit app, "n3").contains("City, box") and not app.game.has_moves()
}

test "the level and the number on the screen lead back to the box that's open" {
  var app = lane_app([])
  screen = type_keys(edit app, "n2")
  expect screen.contains("Town, box {app.number} ")
  expect app.game.puzzle == deal.new_puzzle(:town, app.number)
  expect type_keys(edit app, "\r\rq").contains("`town {app.number}`")
}
