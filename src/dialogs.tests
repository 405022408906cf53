import ./typing { set_out, type_keys }
import ./village { flats, only_in }

// It has a move, so q asks before it quits.
fn started() -> App { set_out(:village, 1, "ABCD", [only_in(flats, 0)]) }

const shift_tab = "\x1b[Z"
const shift_right = "\x1b[1;2C"
const ctrl_l = "\x0c"
const keypad_5 = "\x1b[E"

test "a key that the desk has no use for closes a dialog, and leaves the desk as it was" {
  var app = started()
  desk = type_keys(edit app, "")
  expect type_keys(edit app, each("?", "n", "q")) != desk
  expect type_keys(edit app, each(shift_tab, shift_right, ctrl_l, keypad_5)) == desk
  expect desk.contains("Your plan for 1900") and app == started()
}
