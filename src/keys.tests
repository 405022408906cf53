// Presses the keys of the desk, of a piece in hand and of the gallery.
import ./app { App }
import ./crowding { has_crowded_lot }
import ./lane { hotel, inn, silo }
import ./typing {
  backspace, bottom_line, common_keys, ctrl_l, delete, down, escape, go_to, lane_app, left, right,
  set_out, shift_right, shift_tab, status, type_keys, up,
}
import ./village { flats }

test "a box is solved from the keyboard" {
  var app = lane_app([])
  expect type_keys(edit app, "").contains("0 of 4 match")
  _ = type_keys(edit app, "\r{up}{right}\r{right}{right} ")        // the inn
  _ = type_keys(edit app, "{down}{left}\r\r")                      // the hotel
  screen = type_keys(edit app, "{down}{right}{right}\r{right}\r")  // the kiln
  expect screen.contains("2 of 4 match") and not screen.contains("Solved")

  solved = type_keys(edit app, "{down}{left}{left}\r{right.repeat(4)}\r{left} ")  // the silo
  expect solved.contains("4 of 4 match") and solved.contains("Solved!")
  expect type_keys(edit app, "x").contains("Solved!")  // This only stops the replay.
  expect not type_keys(edit app, "x").contains("Solved")
  expect type_keys(edit app, "u").contains("Solved!")
}

test "Space picks up a new building and puts it down, and Delete or Backspace takes it off" {
  var app = App.new(:village, 1)
  holding = type_keys(edit app, " ")
  expect app.game.held?.building == :bank
  expect status(holding) == "Move the Bank on the plan. Nearer streets hide farther ones."
  expect bottom_line(holding) == "←→ lot  ↑↓ street  Enter put down  Esc cancel"

  placed = type_keys(edit app, " ")
  expect app.game.held is none and placed.contains("► Bank     front 1-2")
  expect status(placed) == "Your Bank: already up in 1900, torn down 1900-1933 (or hidden?)."

  _ = type_keys(edit app, each(delete, backspace))
  expect app.game.puzzle.plan.placements.is_empty()
  expect type_keys(edit app, "u") == placed
}

// The flats stand from 1900 to 2000, and are in hand in 1933.
fn holding_the_flats() -> App {
  var app = set_out(:village, 1, "ABCD", [flats])
  _ = go_to(edit app, :flats, 1933)
  _ = type_keys(edit app, "\r")
  expect app.game.held == flats
  app
}

test "with a piece in hand, the desk's other keys do nothing" {
  var app = holding_the_flats()
  before = type_keys(edit app, "")
  expect type_keys(edit app, each("u", "h", "x", "\t", "<", ">")) == before
  expect app == holding_the_flats()
}

test "a piece in hand says whose lot it's over, and Esc puts it back" {
  var app = lane_app([inn, hotel])
  expect type_keys(edit app, "\r{down}").contains("You have the Hotel on that lot in 1933.")
  _ = type_keys(edit app, "\r{escape}")
  expect app.game.preview() == [inn, hotel]
}

test "a refusal is shown until the next key" {
  var app = lane_app([])
  expect type_keys(edit app, ">").contains("Sketch A is dated 1900, so it stays first.")
  screen = type_keys(edit app, "{right}>")
  expect screen.contains("Sketch B, as 1966?") and not screen.contains("stays first")
}

test "a span can't be broken, and only a key with no modifier ends the refusal" {
  var app = holding_the_flats()
  _ = type_keys(edit app, escape)
  refused = type_keys(edit app, " ")
  expect status(refused) == "The Flats can't go up twice. Shorten the span from one of its ends."
  expect app.game.puzzle.plan.placements == [flats]
  for key in [shift_tab, shift_right, ctrl_l] { expect type_keys(edit app, key) == refused }
  expect status(type_keys(edit app, "z"))
    == "Your Flats: already up in 1900, still standing in 2000."
}

test "the gallery says what it's for, and Enter or Esc leads back to the desk as it was" {
  var app = App.new(:village, 1)
  desk = type_keys(edit app, right)
  gallery = type_keys(edit app, "\t")
  expect status(gallery) == "Put the sketches in an order in which no building has to go up twice."
  expect bottom_line(gallery)
    == "←→ sketch  < > move it  ↑↓ building  Tab desk  h hint  ? help  q quit"
  expect type_keys(edit app, each("\r", escape)) == desk and app.game.held is none
}

test "a sketch stops at the last year, which is neither a refusal nor a move" {
  var app = App.new(:village, 1)
  dealt = type_keys(edit app, right)
  moved = type_keys(edit app, "..")
  expect moved.contains("A ✗  C ✗  D ✗  B ✗") and moved.contains("Sketch B, as 2000?")
  expect type_keys(edit app, ".") == moved and app.notice is none
  expect type_keys(edit app, "uu") == dealt
  expect status(type_keys(edit app, "u")) == "There's nothing to undo."
}

test "sketches are sorted in the gallery, where the plan can't be changed unseen" {
  var app = lane_app([inn])
  screen = type_keys(edit app, "\tx {right}{right},")
  expect screen.contains("► Sketch C, as 1933?") and screen.contains("Sketch B, as 1966?")
  expect type_keys(edit app, "\t").contains("Your plan for 1933") and app.game.preview() == [inn]
}

test "undo stays in the gallery for a sketch, and turns to the desk for the plan" {
  var app = lane_app([])
  expect type_keys(edit app, "\r\r\t{right}>u").contains("► Sketch B, as 1933?")
  screen = type_keys(edit app, "u")
  expect app.game.preview().is_empty()
  expect screen.contains("Your plan for 1900") and screen.contains("Inn: not on your plan yet.")
}

test "a hint turns to the sketch and the building that it's about" {
  var app = lane_app([inn, hotel, silo])
  expect type_keys(edit app, "h").contains("Sketch D shows the Kiln, so it stood in 2000.")
  expect app.game.era == 3 and app.game.building() == :kiln
  expect type_keys(edit app, "{left}<h")
    .contains("A and B show the Silo. C has open sky there, so it can't be between them.")
}

test "no keys lose a sketch or share a lot, and undo leads back to the start" (choices: List<u8>) {
  var app = lane_app([hotel])
  dealt = copy app.game.puzzle
  for choice in choices.first_items(60) {
    screen = type_keys(edit app, common_keys[choice % common_keys.size])
    if app.has_quit { break }
    if app.dialog is none {
      expect screen.contains("Solved!") == app.game.puzzle.is_solved()
    }

    sketches = app.game.puzzle.shoebox.sketches
    expect sketches.sorted_by(sketch => sketch.letter) == dealt.shoebox.sketches
    expect sketches[0].letter == 'A'
    town = app.game.puzzle.plan.placements
    expect town.all(piece => piece.last < sketches.size)
    for era in 0..sketches.size { expect not has_crowded_lot(town, era) }
  }

  while app.game.has_moves() { app.game.undo() }
  expect app.game.puzzle.shoebox.sketches == dealt.shoebox.sketches
  expect app.game.puzzle.plan.placements == [hotel]
}
