// Presses the keys of the desk, of a piece in hand and of the gallery.
import ./app { App }
import ./typing {
  backspace, bottom_line, ctrl_l, delete, escape, go_to, right, set_out, shift_right, shift_tab,
  status, type_keys,
}
import ./village { flats }

test "Space picks up a new building and puts it down, and Delete or Backspace takes it off" {
  var app = App.new(:village, 1)
  holding = type_keys(edit app, " ")
  expect app.game.held?.building == :bank
  expect status(holding) == "Move the Bank on the plan. Nearer streets hide farther ones."
  expect bottom_line(holding) == "←→ lot  ↑↓ street  Enter put down  Esc cancel"

  placed = type_keys(edit app, " ")
  expect app.game.held is none and placed.contains("► Bank     front 1-2")
  expect status(placed) == "Your Bank: already up in 1900, torn down 1900-1933 (or hidden?)."

  _ = type_keys(edit app, each(delete, backspace))
  expect app.game.puzzle.plan.placements.is_empty()
  expect type_keys(edit app, "u") == placed
}

// The flats stand from 1900 to 2000, and are in hand in 1933.
fn holding_the_flats() -> App {
  var app = set_out(:village, 1, "ABCD", [flats])
  _ = go_to(edit app, :flats, 1933)
  _ = type_keys(edit app, "\r")
  expect app.game.held == flats
  app
}

test "with a piece in hand, the desk's other keys do nothing" {
  var app = holding_the_flats()
  before = type_keys(edit app, "")
  expect type_keys(edit app, each("u", "h", "x", "\t", "<", ">")) == before
  expect app == holding_the_flats()
}

test "a span can't be broken, and only a key with no modifier ends the refusal" {
  var app = holding_the_flats()
  _ = type_keys(edit app, escape)
  refused = type_keys(edit app, " ")
  expect status(refused) == "The Flats can't go up twice. Shorten the span from one of its ends."
  expect app.game.puzzle.plan.placements == [flats]
  for key in [shift_tab, shift_right, ctrl_l] { expect type_keys(edit app, key) == refused }
  expect status(type_keys(edit app, "z"))
    == "Your Flats: already up in 1900, still standing in 2000."
}

test "the gallery says what it's for, and Enter or Esc leads back to the desk as it was" {
  var app = App.new(:village, 1)
  desk = type_keys(edit app, right)
  gallery = type_keys(edit app, "\t")
  expect status(gallery) == "Put the sketches in an order in which no building has to go up twice."
  expect bottom_line(gallery)
    == "←→ sketch  < > move it  ↑↓ building  Tab desk  h hint  ? help  q quit"
  expect type_keys(edit app, each("\r", escape)) == desk and app.game.held is none
}

test "a sketch stops at the last year, which is neither a refusal nor a move" {
  var app = App.new(:village, 1)
  dealt = type_keys(edit app, right)
  moved = type_keys(edit app, "..")
  expect moved.contains("A ✗  C ✗  D ✗  B ✗") and moved.contains("Sketch B, as 2000?")
  expect type_keys(edit app, ".") == moved and app.notice is none
  expect type_keys(edit app, "uu") == dealt
  expect status(type_keys(edit app, "u")) == "There's nothing to undo."
}
