// Presses keys while the window is too small to show the game.
import extra/term_ui as ui
import ./app { App }
import ./lane { hotel, inn, kiln, silo }
import ./typing {
  backspace, common_keys, down, escape, lane_app, render, resize_and_type, right, shift_tab,
  type_keys,
}

const too_small = "Needs 80 by 24.\nEnlarge the window.\nq quits."

fn trimmed(screen: Str) -> Text {
  screen.lines().map(line => line.trim_end()).join("\n").trim_end()
}

test "a window that's too small says so" {
  var app = lane_app([inn, hotel, kiln, silo])
  expect type_keys(edit app, "", each((79, 24), (80, 23))).contains("Enlarge the window.")
}

test "keys do nothing while the window is too small, and aren't kept for later" {
  size = each((79, 24), (80, 23))
  (start, keys) = each(
    ("\r\r", ["x", "u", right, down, "\t", "h", "?", "n", "2"]),
    ("\r\r\r", ["\r", escape, "x", "u", right, down, "\t", "h", "?"]),
  )
  var app = App.new(:village, 1), session = ui.Session.new((80, 24))
  before = resize_and_type(edit session, edit app, (80, 24), start)
  screens = keys.map(key => trimmed(resize_and_type(edit session, edit app, size, key)))
  expect resize_and_type(edit session, edit app, (80, 24), "") == before
  expect screens.all(screen => screen == too_small)
}

test "the help waits until the window fits" {
  var app = App { ..App.new(:village, 1), dialog: :help }, session = ui.Session.new((70, 20))
  expect trimmed(render(edit session, edit app)) == too_small
  expect trimmed(resize_and_type(edit session, edit app, (70, 20), " ")) == too_small
  expect resize_and_type(edit session, edit app, (80, 24), "").contains("Press any key.")
}

test "in a window that's too small, q still asks before work is lost" {
  var app = App.new(:village, 1), session = ui.Session.new((80, 24))
  before = resize_and_type(edit session, edit app, (80, 24), "\r\r")
  expect resize_and_type(edit session, edit app, (60, 20), "q").contains("Your work isn't saved.")
  expect trimmed(resize_and_type(edit session, edit app, (60, 20), "x")) == too_small
  expect resize_and_type(edit session, edit app, (80, 24), "") == before
  _ = resize_and_type(edit session, edit app, (60, 20), "q")
  expect not session.has_quit()
  _ = resize_and_type(edit session, edit app, (60, 20), "y")
  expect session.has_quit()
}

test "q closes the help or the choice of a box, and a hint outlasts the question" {
  var app = App.new(:village, 1)
  hinted = type_keys(edit app, "\r\rh")
  _ = type_keys(edit app, "qx", (60, 20))
  expect app.notice is some(:hint(_)) and type_keys(edit app, "") == hinted

  _ = type_keys(edit app, each("?", "n"))
  expect type_keys(edit app, "q", (60, 20)).contains("Your work isn't saved.")
  _ = type_keys(edit app, "1", (60, 20))
  expect app.dialog is none and app.game.has_moves()
}

test "a window of any size can be quit" {
  var app = App.new(:village, 1)
  _ = type_keys(edit app, "\r\r")
  _ = type_keys(edit app, "xqy", (each(0, 1, 10, 79), each(0, 1, 3, 200)))
  expect app.has_quit and app.game.puzzle.plan.find(:bank) is not none
}

// Ctrl-Q, Ctrl-Y, Ctrl-Z and Shift-Tab.
const modified_keys = ["\x11", "\x19", "\x1a", shift_tab]

fn chosen_keys(choices: [u8]) -> List<Str> {
  keys = common_keys[..] + modified_keys + ["n", "1", "y", "q", "Q", backspace]
  choices.first_items(30).map(choice => keys[choice % keys.size])
}

test "a window that's too small keeps any game as it was left, and only offers to quit" (
  seen: List<u8>,
  unseen: List<u8>,
  is_narrow: Bool,
) {
  set_time_limit(120s)
  size = if is_narrow { (79, 40) } else { (120, 23) }
  var app = lane_app([hotel])

  // Each of these has a session of its own, since one that Ctrl-Z suspends can't be resumed.
  for key in chosen_keys(seen) {
    _ = type_keys(edit app, key)
    if app.has_quit { return }
  }

  var as_left = copy app, session = ui.Session.new((80, 24))
  _ = render(edit session, edit app)
  for key in chosen_keys(unseen) {
    screen = resize_and_type(edit session, edit app, size, key)
    if as_left.dialog is some(:quit) {
      (as_left.dialog, as_left.has_quit) = (none, key == "y")
    } else if key == "q" and as_left.has_unfinished_work() {
      as_left.dialog = :quit
    } else if key == "q" {
      (as_left.dialog, as_left.has_quit) = (none, true)
    }

    expect app == as_left and session.has_quit() == as_left.has_quit
    if app.has_quit { return }
    if app.dialog is some(:quit) {
      expect screen.contains("Your work isn't saved.")
    } else {
      expect trimmed(screen) == too_small
    }
  }

  expect resize_and_type(edit session, edit app, (80, 24), "") == type_keys(edit as_left, "")
}
