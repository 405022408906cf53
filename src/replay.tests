// Presses the first keys after a box is solved, while its century plays through and afterward.
import extra/term_ui as ui
import ./lane { hotel, inn, kiln, silo }
import ./plan { Placement }
import ./typing {
  backspace, ctrl_l, delete, down, lane_app, press_at, render, resize_and_type, right, set_out,
  shift_right, shift_tab, status, type_keys, up,
}
import ./village { bank, flats, only_in, shed, solved_village_1, theater, works }

const beat = 900ms

test "a solved century plays through once, and a key stops it" {
  var app = lane_app([inn, hotel, kiln, Placement { ..silo, last: 0 }])
  var session = ui.Session.new((80, 24)), eras = List<Int>()
  session.send_keys("{up}{right} ")
  for _ in 0..6 {
    expect render(edit session, edit app).contains("Your answer reproduces every sketch.")
    eras.push(app.game.era)
    session.advance(beat)
  }

  expect eras == [0, 1, 2, 3, 3, 3]
  _ = type_keys(edit app, "xxu")
  expect app.is_replaying()
  expect type_keys(edit app, down).contains("Your Inn:") and not app.is_replaying()
}

test "a key that would make a move only stops the replay, in whichever year that has reached" {
  (beats, year) = each((0, 1900), (1, 1933), (5, 2000))
  key = each(" ", "\r", "x", delete, backspace, "f", "<", ">", ",", ".")
  var app = solved_village_1(), session = ui.Session.new((80, 24))
  for _ in 0..beats {
    _ = render(edit session, edit app)
    session.advance(beat)
  }

  expect render(edit session, edit app).contains("Your plan for {year}")
  before = copy app.game
  screen = resize_and_type(edit session, edit app, (80, 24), key)
  expect status(screen) == "Your Works: built 1933-1966, still standing in 2000."
  expect screen.contains("Solved!") and app.game == before

  session.advance(5s)
  expect render(edit session, edit app) == screen
}

test "stopping the replay is no move, so u takes back the one that solved the box" {
  var app = solved_village_1()
  _ = type_keys(edit app, each(" u", "u"))
  expect app.game.puzzle.plan.find(:works) == only_in(works, 2) and not app.game.puzzle.is_solved()
}

test "the next press works as usual" {
  var app = solved_village_1()
  expect status(type_keys(edit app, "  "))
    == "Your Works: already up in 1900, still standing in 2000."
}

test "other keys act at once" {
  var app = solved_village_1()
  (key, text) = each(
    ("r", "0 right, 0 wrong, 4 left"),
    ("\t", "► Sketch A"),
    ("?", "Press any key."),
    ("n", "Open a new box"),
    (right, "Your plan for 1933"),
    (down, "Your Bank:"),
  )
  expect type_keys(edit app, key).contains(text) and not app.is_replaying()
}

test "a key with a modifier neither stops the replay nor counts as the first key" {
  var app = solved_village_1(), session = ui.Session.new((80, 24))
  _ = resize_and_type(edit session, edit app, (80, 24), each(shift_tab, shift_right, ctrl_l))
  for year in [1933, 1966, 2000] {
    session.advance(beat)
    screen = render(edit session, edit app)
    expect screen.contains("Your plan for {year}")
    expect status(screen).starts_with("Your answer reproduces every sketch.")
  }

  before = copy app.game
  stopped = resize_and_type(edit session, edit app, (80, 24), " ")
  expect status(stopped) == "Your Works: built 1933-1966, still standing in 2000."
  expect stopped.contains("Solved!") and app.game == before
}

test "a win by a fit, a sort in the gallery or an undo is kept in the same way" {
  (letters, piece, keys) =
    each(("ACBD", only_in(works, 3), "f"), ("ACDB", works, "\t<"), ("ACBD", works, "xxu"))
  var app = set_out(:village, 1, letters, [bank, flats, shed, theater, piece])
  _ = type_keys(edit app, keys)
  expect app.is_replaying()
  before = copy app.game
  _ = type_keys(edit app, each(" ", "\r", "x"))
  expect app.game == before and app.notice is none
}

test "Space still closes a quit question that was opened over the win in a small window" {
  var app = solved_village_1()
  _ = press_at(edit app, :bank, 1966, "rsrxu")
  expect type_keys(edit app, "q", (60, 20)).contains("Your work isn't saved.")
  expect app.notice is some(:solved)
  _ = type_keys(edit app, " ")
  expect app.dialog is none and app.game.puzzle.is_solved()
}
