import ./crowding { has_crowded_lot }
import ./deal
import ./lane { Retouch, answered, hotel, inn, kiln, silo }
import ./plan { Placement }
import ./shoebox
import ./skyline
import ./typing {
  app_with, backspace, down, escape, lane_app, left, render, resize_and_type, right, shift_tab,
  type_keys, up,
}

test "a box is solved from the keyboard" {
  var app = lane_app([])
  expect type_keys(edit app, "").contains("0 of 4 match")
  _ = type_keys(edit app, "\r{up}{right}\r{right}{right} ")        // the inn
  _ = type_keys(edit app, "{down}{left}\r\r")                      // the hotel
  screen = type_keys(edit app, "{down}{right}{right}\r{right}\r")  // the kiln
  expect screen.contains("2 of 4 match") and not screen.contains("Solved")

  solved = type_keys(edit app, "{down}{left}{left}\r{right.repeat(4)}\r{left} ")  // the silo
  expect solved.contains("4 of 4 match") and solved.contains("Solved!")
  expect type_keys(edit app, "x").contains("Solved!")  // This only stops the replay.
  expect not type_keys(edit app, "x").contains("Solved")
  expect type_keys(edit app, "u").contains("Solved!")
}

test "one stroke's difference shows in the score, the skyline and the timeline" {
  puzzle = lane.retouched(each(0, 24, 133), each(Retouch.all)) else panic("a building is there")
  var app = app_with(puzzle)
  screen = type_keys(edit app, right)
  expect screen.contains("3 of 4 match") and not screen.contains("Solved")
  expect screen.contains("Your skyline ✗ differs") and screen.contains("A ✓  B ✗  C ✓  D ✓")
}

// Between the two, either wing of the station fills the same spots.
test "the wrong wing of the right building doesn't match" {
  offices = Placement { building: :offices, street: 0, lot: 0, first: 0, last: 0 }
  near_hotel = Placement { ..offices, building: :hotel, lot: 3 }
  station = Placement { ..offices, building: :station, street: 1 }
  drawn = skyline.draw([offices, near_hotel, Placement { ..station, lot: 2 }], 0)
  var puzzle = answered([offices, near_hotel, station])
  puzzle.pieces = [:offices, :hotel, :station]
  puzzle.shoebox = shoebox.Shoebox.new([drawn, skyline.draw([], 1)])
  var app = app_with(puzzle)
  screen = type_keys(edit app, "")
  expect screen.contains("1 of 2 match") and screen.contains("A ✗  B ✓")
}

// In 1900, all that shows of the silo is a corner of its roof, just where the theater's is behind
// it. This answer leaves the silo out of that year.
test "without color, a skyline that's refused doesn't look just like its sketch" {
  var puzzle = deal.new_puzzle(:village, 2567)
  expect puzzle.shoebox.swap(1, 3)
  for piece in [
    Placement { building: :chapel, street: 0, lot: 2, first: 0, last: 1 },
    Placement { building: :clock, street: 0, lot: 2, first: 2, last: 2 },
    Placement { building: :silo, street: 1, lot: 2, first: 1, last: 3 },
    Placement { building: :theater, street: 2, lot: 1, first: 0, last: 2 },
    Placement { building: :inn, street: 2, lot: 1, first: 3, last: 3 },
  ] {
    puzzle.plan.place(piece)
  }

  var app = app_with(puzzle)
  screen = type_keys(edit app, "")
  expect screen.contains("A ✗  D ✓  C ✓  B ✓")
  rows = screen.lines()[2..2 + skyline.height].map(line => line.char_list())
  expect rows.any(row => row[..skyline.width] != row[panel_stride..panel_stride + skyline.width])
}

test "the marks follow a piece in hand, and the score waits until it's put down" {
  var app = lane_app([inn, hotel, kiln, silo])
  screen = type_keys(edit app, "\r{right}")
  expect screen.contains("A ✗  B ✗  C ✗  D ✓") and screen.contains("4 of 4 match")
  expect type_keys(edit app, "\r").contains("1 of 4 match")
}

test "a piece in hand says whose lot it's over, and Esc puts it back" {
  var app = lane_app([inn, hotel])
  expect type_keys(edit app, "\r{down}").contains("You have the Hotel on that lot in 1933.")
  _ = type_keys(edit app, "\r{escape}")
  expect app.game.preview() == [inn, hotel]
}

// Village 1 in its right order, with every building right but the flats, which are at back 5. They
// are selected, in 2000.
fn village_with_flats_astray() -> App {
  var app = App.new(:village, 1)
  for keys in [
    "{right}>",
    "{left}{left}\r{up}{right}\r{right.repeat(3)} ",         // the bank
    "{down}\r{up}{up}{right.repeat(4)}\r{left.repeat(3)} ",  // the flats
    "{down}{right.repeat(3)}\r{up}{right.repeat(3)}\r",      // the shed
    "{down}{left}\r{right}{right}\r{left}{left} ",           // the theater
    "{down}{right}{right}\r\r{right} ",                      // the works
    up.repeat(3),
  ] {
    _ = type_keys(edit app, keys)
  }

  app
}

fn carry_flats_to_front_1(edit app: App) -> Text {
  type_keys(edit app, "\r{down}{down}{left.repeat(4)}")
}

test "a piece that would look right on a taken lot gets ! in those years, and ✓ one street back" {
  var app = village_with_flats_astray()
  taken = carry_flats_to_front_1(edit app)
  expect taken.contains("A ✓  C ✓  B !  D !") and taken.contains("Your skyline ! lot taken")
  expect taken.contains("0 of 4 match")
  expect type_keys(edit app, "\r").contains("You have the Works on that lot in 1966.")
  expect app.notice is some(:refused(_))

  free = type_keys(edit app, up)
  expect free.contains("A ✓  C ✓  B ✓  D ✓") and free.contains("Your skyline ✓ matches")
  expect type_keys(edit app, "\r").contains("Solved! 4 of 4 match")
}

test "the title only says that the lot is taken in a year when it is" {
  var app = village_with_flats_astray()
  _ = type_keys(edit app, left.repeat(3))
  screen = carry_flats_to_front_1(edit app)
  expect screen.contains("A ✓  C ✓  B !  D !") and screen.contains("Your skyline ✓ matches")
  expect type_keys(edit app, escape).contains("A ✗  C ✗  B ✗  D ✗")
}

test "a taken lot gets ! even if the pictures differ, and a piece's own place isn't taken" {
  var app = App.new(:village, 1)
  expect type_keys(edit app, "\r\r{down}\r").contains("A !  B ✗  C ✗  D ✗")
  expect type_keys(edit app, "{escape}{up}\r").contains("A ✗  B ✗  C ✗  D ✗")
  expect app.game.held?.building == :bank
}

test "any piece in hand, with any span and over any lot, gets the right mark in each year" {
  set_time_limit(120s)
  history = [inn, hotel, kiln, silo]
  (position, first) = (each(0..4), each(0..4))
  piece = Placement { ..history[position], street: 2, lot: 0, first, last: each(first..4) }
  others = history.filter(other => other.building != piece.building)
  for street in 0..3 {
    for lot in 0..=5 - piece.building.lots {
      var app = lane_app(others + [piece])
      _ = type_keys(
        edit app,
        "{down.repeat(position)}\r{down.repeat(2 - street)}{right.repeat(lot)}",
      )
      town = others + [Placement { ..piece, street, lot }]
      for era, sketch in copy app.game.puzzle.shoebox.sketches {
        (mark, verdict) = if has_crowded_lot(town, era) {
          ("!", "lot taken")
        } else if skyline.draw(town, era) == sketch.picture {
          ("✓", "matches")
        } else {
          ("✗", "differs")
        }

        app.game.go_to_era(era)
        screen = type_keys(edit app, "")
        expect screen.contains("{sketch.letter} {mark}")
        expect screen.contains("Your skyline {mark} {verdict}")
      }
    }
  }
}

test "a wider window has the same page in its middle" {
  var app = App.new(:capital, 1)
  margin = " ".repeat(10)
  narrow = type_keys(edit app, "").lines().map(line => "{margin}{line.pad_end(80)}{margin}")
  expect type_keys(edit app, "", (100, 24)).lines().map(line => line.pad_end(100)) == narrow
}

test "a taller window lists more buildings, and an arrow only shows if some are left out" {
  var app = App.new(:capital, 1)
  (rows, margin) = each((24, "►       ↓"), (27, "►           "))
  listed = type_keys(edit app, "", (80, rows)).lines()[13..rows - footer_rows]
  expect listed.map(line => line.char_list()[0]) == margin.char_list()
  for at, line in listed { expect line.contains(app.game.puzzle.pieces[at].title) }
}

test "a refusal is shown until the next key" {
  var app = lane_app([])
  expect type_keys(edit app, ">").contains("Sketch A is dated 1900, so it stays first.")
  screen = type_keys(edit app, "{right}>")
  expect screen.contains("Sketch B, as 1966?") and not screen.contains("stays first")
}

test "a window that's too small says so" {
  var app = lane_app([inn, hotel, kiln, silo])
  expect type_keys(edit app, "", each((79, 24), (80, 23))).contains("Enlarge the window.")
}

const too_small = "Needs 80 by 24.\nEnlarge the window.\nq quits."

fn trimmed(screen: Str) -> Text {
  screen.lines().map(line => line.trim_end()).join("\n").trim_end()
}

test "keys do nothing while the window is too small, and aren't kept for later" {
  size = each((79, 24), (80, 23))
  (start, keys) = each(
    ("\r\r", ["x", "u", right, down, "\t", "h", "?", "n", "2"]),
    ("\r\r\r", ["\r", escape, "x", "u", right, down, "\t", "h", "?"]),
  )
  var app = App.new(:village, 1), session = ui.Session.new((80, 24))
  before = resize_and_type(edit session, edit app, (80, 24), start)
  screens = keys.map(key => trimmed(resize_and_type(edit session, edit app, size, key)))
  expect resize_and_type(edit session, edit app, (80, 24), "") == before
  expect screens.all(screen => screen == too_small)
}

test "the help waits until the window fits" {
  var app = App { ..App.new(:village, 1), dialog: :help }, session = ui.Session.new((70, 20))
  expect trimmed(render(edit session, edit app)) == too_small
  expect trimmed(resize_and_type(edit session, edit app, (70, 20), " ")) == too_small
  expect resize_and_type(edit session, edit app, (80, 24), "").contains("Press any key.")
}

test "in a window that's too small, q still asks before work is lost" {
  var app = App.new(:village, 1), session = ui.Session.new((80, 24))
  before = resize_and_type(edit session, edit app, (80, 24), "\r\r")
  expect resize_and_type(edit session, edit app, (60, 20), "q").contains("Your work isn't saved.")
  expect trimmed(resize_and_type(edit session, edit app, (60, 20), "x")) == too_small
  expect resize_and_type(edit session, edit app, (80, 24), "") == before
  _ = resize_and_type(edit session, edit app, (60, 20), "q")
  expect not session.has_quit()
  _ = resize_and_type(edit session, edit app, (60, 20), "y")
  expect session.has_quit()
}

test "q closes the help or the choice of a box, and a hint outlasts the question" {
  var app = App.new(:village, 1)
  hinted = type_keys(edit app, "\r\rh")
  _ = type_keys(edit app, "qx", (60, 20))
  expect app.notice is some(:hint(_)) and type_keys(edit app, "") == hinted

  _ = type_keys(edit app, each("?", "n"))
  expect type_keys(edit app, "q", (60, 20)).contains("Your work isn't saved.")
  _ = type_keys(edit app, "1", (60, 20))
  expect app.dialog is none and app.game.has_moves()
}

test "a window of any size can be quit" {
  var app = App.new(:village, 1)
  _ = type_keys(edit app, "\r\r")
  _ = type_keys(edit app, "xqy", (each(0, 1, 10, 79), each(0, 1, 3, 200)))
  expect app.has_quit and app.game.puzzle.plan.find(:bank) is not none
}

test "sketches are sorted in the gallery, where the plan can't be changed unseen" {
  var app = lane_app([inn])
  screen = type_keys(edit app, "\tx {right}{right},")
  expect screen.contains("► Sketch C, as 1933?") and screen.contains("Sketch B, as 1966?")
  expect type_keys(edit app, "\t").contains("Your plan for 1933") and app.game.preview() == [inn]
}

test "undo stays in the gallery for a sketch, and turns to the desk for the plan" {
  var app = lane_app([])
  expect type_keys(edit app, "\r\r\t{right}>u").contains("► Sketch B, as 1933?")
  screen = type_keys(edit app, "u")
  expect app.game.preview().is_empty()
  expect screen.contains("Your plan for 1900") and screen.contains("Inn: not on your plan yet.")
}

test "a hint turns to the sketch and the building that it's about" {
  var app = lane_app([inn, hotel, silo])
  expect type_keys(edit app, "h").contains("Sketch D shows the Kiln, so it stood in 2000.")
  expect app.game.era == 3 and app.game.building() == :kiln
  expect type_keys(edit app, "{left}<h")
    .contains("A and B show the Silo. C has open sky there, so it can't be between them.")
}

test "the help fits the smallest window, and the key that closes it does nothing else" {
  var app = lane_app([inn])
  screen = type_keys(edit app, "?")
  expect screen.contains("These sketches were drawn") and screen.contains("Press any key.")
  expect not type_keys(edit app, "x").contains("Press any key.") and app.game.preview() == [inn]
}

test "the help explains the record, and the mark for a shared lot" {
  var app = lane_app([])
  screen = type_keys(edit app, "?")
  expect screen.contains("r          open a solved box's record")
  expect screen.contains("and ! is a year in") and screen.contains("would share a lot.")
}

test "the help explains f, and has room for every other key above the bottom line" {
  var app = lane_app([])
  lines = type_keys(edit app, "?").lines()
  expect lines[10..18].map(line => Text(line.trim_prefix("│").trim_suffix("│").trim())) == [
    "← →  ↑ ↓   choose a year, and a building",
    "< >  Tab   move the sketch earlier or later, see the sketches side by side",
    "Enter      pick up the building, to move it on the plan",
    "Space      stretch its span to this year, or trim this year off",
    "f          fit its span to the sketches, from first seen to last seen",
    "x  u  h    take it off the plan, undo, hint",
    "r          open a solved box's record, to see what the sketches prove",
    "n  ?  q    new box, this help, quit",
  ]
  expect lines[21].contains("Press any key.") and lines[22].starts_with("╰")
  expect lines[23].trim_end()
    == "←→ year  ↑↓ building  Enter place  Space span  Tab sort  h hint  ? help  q quit"
}

test "quitting asks first, but only if work would be lost" {
  var untouched = lane_app([]), started = lane_app([])
  _ = type_keys(edit untouched, "q")
  expect untouched.has_quit
  expect type_keys(edit started, "\r\rq").contains("Your work isn't saved.")
  _ = type_keys(edit started, "{escape}y")
  expect not started.has_quit
  _ = type_keys(edit started, "qy")
  expect started.has_quit
}

test "a new box is opened at the level that's chosen" {
  var app = lane_app([])
  expect type_keys(edit app, "\r\rn").contains("Your work on this box will be lost.")
  _ = type_keys(edit app, each(escape, "0", "5"))
  expect app.game.has_moves()
  expect type_keys(edit app, "n3").contains("City, box") and not app.game.has_moves()
}

test "the level and the number on the screen lead back to the box that's open" {
  var app = lane_app([])
  screen = type_keys(edit app, "n2")
  expect screen.contains("Town, box {app.number} ")
  expect app.game.puzzle == deal.new_puzzle(:town, app.number)
  expect type_keys(edit app, "\r\rq").contains("`town {app.number}`")
}

test "a solved century plays through once, and a key stops it" {
  var app = lane_app([inn, hotel, kiln, Placement { ..silo, last: 0 }])
  var session = ui.Session.new((80, 24)), eras = List<Int>()
  session.send_keys("{up}{right} ")
  for _ in 0..6 {
    expect render(edit session, edit app).contains("Your answer reproduces every sketch.")
    eras.push(app.game.era)
    session.advance(replay_beat)
  }

  expect eras == [0, 1, 2, 3, 3, 3]
  _ = type_keys(edit app, "xxu")
  expect app.is_replaying()
  expect type_keys(edit app, down).contains("Your Inn:") and not app.is_replaying()
}

const all_keys = [
  up,
  down,
  left,
  right,
  escape,
  "\r",
  "\t",
  " ",
  "<",
  ">",
  "f",
  "x",
  "u",
  "h",
  "?",
  "q",
]

test "no keys lose a sketch or share a lot, and undo leads back to the start" (choices: List<u8>) {
  var app = lane_app([hotel])
  dealt = copy app.game.puzzle
  for choice in choices.first_items(60) {
    screen = type_keys(edit app, all_keys[choice % all_keys.size])
    if app.has_quit { break }
    if app.dialog is none {
      expect screen.contains("Solved!") == app.game.puzzle.is_solved()
    }

    sketches = app.game.puzzle.shoebox.sketches
    expect sketches.sorted_by(sketch => sketch.letter) == dealt.shoebox.sketches
    expect sketches[0].letter == 'A'
    town = app.game.puzzle.plan.placements
    expect town.all(piece => piece.last < sketches.size)
    for era in 0..sketches.size { expect not has_crowded_lot(town, era) }
  }

  while app.game.has_moves() { app.game.undo() }
  expect app.game.puzzle.shoebox.sketches == dealt.shoebox.sketches
  expect app.game.puzzle.plan.placements == [hotel]
}

// Ctrl-Q, Ctrl-Y, Ctrl-Z and Shift-Tab.
const modified_keys = ["\x11", "\x19", "\x1a", shift_tab]

fn chosen_keys(choices: [u8]) -> List<Str> {
  keys = all_keys[..] + modified_keys + ["n", "1", "y", "q", "Q", backspace]
  choices.first_items(30).map(choice => keys[choice % keys.size])
}

test "a window that's too small keeps any game as it was left, and only offers to quit" (
  seen: List<u8>,
  unseen: List<u8>,
  is_narrow: Bool,
) {
  set_time_limit(120s)
  size = if is_narrow { (79, 40) } else { (120, 23) }
  var app = lane_app([hotel])

  // Each of these has a session of its own, since one that Ctrl-Z suspends can't be resumed.
  for key in chosen_keys(seen) {
    _ = type_keys(edit app, key)
    if app.has_quit { return }
  }

  var as_left = copy app, session = ui.Session.new((80, 24))
  _ = render(edit session, edit app)
  for key in chosen_keys(unseen) {
    screen = resize_and_type(edit session, edit app, size, key)
    if as_left.dialog is some(:quit) {
      (as_left.dialog, as_left.has_quit) = (none, key == "y")
    } else if key == "q" and as_left.has_unfinished_work() {
      as_left.dialog = :quit
    } else if key == "q" {
      (as_left.dialog, as_left.has_quit) = (none, true)
    }

    expect app == as_left and session.has_quit() == as_left.has_quit
    if app.has_quit { return }
    if app.dialog is some(:quit) {
      expect screen.contains("Your work isn't saved.")
    } else {
      expect trimmed(screen) == too_small
    }
  }

  expect resize_and_type(edit session, edit app, (80, 24), "") == type_keys(edit as_left, "")
}
