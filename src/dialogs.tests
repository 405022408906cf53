import extra/tui { Key, Mods }
import ./typing { ctrl_l, render, set_out, shift_right, shift_tab, type_keys }
import ./village { flats, only_in }

// It has a move, so q asks before it quits.
fn started() -> App { set_out(:village, 1, "ABCD", [only_in(flats, 0)]) }

test "a key that the desk has no use for closes a dialog, and leaves the desk as it was" {
  var app = started()
  desk = type_keys(edit app, "")
  expect type_keys(edit app, each("?", "n", "q")) != desk
  expect type_keys(edit app, each(shift_tab, shift_right, ctrl_l)) == desk
  expect desk.contains("Your plan for 1900") and app == started()
}

// Opens each dialog over the desk, a piece in hand and the gallery, and presses this key there.
fn check_closes(key: Key, mods: Mods) {
  for beneath in ["", "\r", "\t"] {
    var before = started()
    _ = type_keys(edit before, beneath)
    for (opener, choices) in [("?", ""), ("n", "1234"), ("q", "y")] {
      if mods is :plain and key is :char(typed) and choices.char_list().has(typed) { continue }
      var app = copy before, session = ui.Session.new((80, 24))
      _ = type_keys(edit app, opener)
      open = copy app
      session.send_event(:key(key, mods))
      _ = render(edit session, edit app)

      // Ctrl-C and Ctrl-Z belong to the event loop, which quits or suspends.
      expect app == if mods is :ctrl and key is :char('c' | 'z') { open } else { before }
    }
  }
}

test "any key that isn't one of its choices closes a dialog, and does nothing else" (
  key: Key,
  mods: Mods,
) {
  set_time_limit(120s)
  check_closes(key, mods)
}

test "a choice with a modifier is no choice, and only Ctrl-C and Ctrl-Z leave a dialog open" {
  set_time_limit(120s)
  check_closes(:char(each('y', '1', 'c', 'z')), each(Mods.all))
}

test "what isn't a key leaves a dialog open" {
  var app = started()
  open = type_keys(edit app, each("?", "n", "q"))

  // A paste, a change of focus, a click and two replies from the terminal.
  sent = each("\x1b[200~y\x1b[201~", "\x1b[I", "\x1b[<0;1;1M", "\x1b[?1;2c", "\x1b[0n")
  expect type_keys(edit app, sent) == open
}

test "Alt and a key are Esc and that key, so the second acts on the desk" {
  var app = started()
  _ = type_keys(edit app, "?\x1b\t")
  expect app.dialog is none and app.screen is :gallery
}
