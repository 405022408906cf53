// Plays the record from the keyboard, and reads it off the screen.
import random
import ./answers { Solved, solve }
import ./app { App }
import ./buildings { Building }
import ./deal { BoxNumber }
import ./plan { Placement, Plan }
import ./puzzle { Puzzle }
import ./record
import ./typing {
  app_with, backspace, bottom_line, delete, down, escape, go_to, left, press_at, right, set_out,
  status, status_row, type_keys, up,
}
import ./village { bank, flats, late_shed, solved_village_1, theater, works }

fn in_record(take app: App) -> App {
  expect app.game.puzzle.is_solved()
  _ = type_keys(edit app, "r")
  app
}

fn record_of_village_1() -> App { in_record(solved_village_1(late_shed)) }

fn score(screen: Str) -> Text {
  (screen.lines()[0].trim_end().split_text("  ").last() else "").trim_start()
}

// The timeline's rows, without the portrait beside them.
fn timeline(screen: Str) -> List<Text> {
  screen.lines()[13..status_row]
    .map(line => Text(line.char_list().first_items(62).map(char => "{char}").join("").trim_end()))
    .filter(line => not line.is_empty())
}

test "the record is refused until the box is solved" {
  var app = App.new(:village, 1)
  before = type_keys(edit app, each("", "\t"))
  expect status(type_keys(edit app, "r")) == "Solve the box first."
  expect type_keys(edit app, "z") == before
}

test "with a piece in hand, r does nothing" {
  var app = if each(true, false) { solved_village_1(late_shed) } else { App.new(:village, 1) }
  holding = type_keys(edit app, "{down}\r")
  expect app.game.held is not none and type_keys(edit app, "r") == holding
}

test "solving a box offers its record, which has a question for each year that may be hidden" {
  var app = solved_village_1(late_shed)
  expect status(type_keys(edit app, ""))
    == "Your answer reproduces every sketch. r opens the record, n a new box."
  _ = type_keys(edit app, each("r", "\tr"))
  screen = go_to(edit app, :bank, 1966)
  expect timeline(screen) == [
    `► Bank     middle 2-3~ ▆▆▆  ▆▆▆ [ ? ] ▆▆▆`,
    `  Flats    middle 1~   ▆▆▆  ▆▆▆  ▆▆▆  ▆▆▆`,
    `  Shed     middle 4~    ?    ?    ?   ▆▆▆`,
    `  Theater  front 3-4~  ▆▆▆  ▆▆▆  ▆▆▆   ·`,
    `  Works    front 1-2~   ·    ·   ▆▆▆  ▆▆▆`,
  ]
  expect status(screen) == "Did the Bank stand in 1966? s stood, a absent, c can't tell."
  expect score(screen) == "0 right, 0 wrong, 4 left"
  expect screen.contains("Your plan for 1966") and screen.contains("may be hidden")
}

test "a year that isn't a question gives the possible streets" {
  var app = record_of_village_1()
  expect status(go_to(edit app, :bank, 1900)) == "The Bank stood on the middle or back street."
  expect status(go_to(edit app, :shed, 2000))
    == "The Shed stood on the front, middle or back street."
  expect status(go_to(edit app, :works, 1900)) == "The Works stood on the front or middle street."
}

test "the desk's other keys do nothing in the record, and q quits at once" {
  var app = record_of_village_1()
  _ = go_to(edit app, :bank, each(1900, 1933))
  before = copy app
  for key in ["x", "f", ">", "<", ",", ".", "h", "s", "a", "c", backspace, delete] {
    _ = type_keys(edit app, key)
    expect app == before
  }

  _ = type_keys(edit app, "q")
  expect app.has_quit
}

test "r, Tab and Esc lead to the desk, wherever the record was opened from" {
  var app = solved_village_1(late_shed)
  desk = go_to(edit app, :shed, 1933)
  expect type_keys(edit app, each("r", "\tr")) != desk
  expect type_keys(edit app, each("r", "\t", escape)) == desk
}

test "a dialog closes back to the record" {
  var app = record_of_village_1()
  before = type_keys(edit app, "")
  expect type_keys(edit app, each("?", "n")) != before
  expect type_keys(edit app, escape) == before
}

test "undo only leaves the record once the box is unsolved" {
  var app = solved_village_1(late_shed)
  _ = press_at(edit app, :shed, 2000, "\r{up}\rr")
  expect type_keys(edit app, "u").contains("Shed     middle 4~") and not app.is_replaying()
  expect type_keys(edit app, "u").contains("3 of 4 match") and app.screen is :desk
}

// The bank in 1966 is answered rightly, and then the shed in 1933 wrongly.
fn half_answered() -> App {
  var app = record_of_village_1()
  _ = press_at(edit app, :bank, 1966, "s")
  _ = press_at(edit app, :shed, 1933, "a")
  app
}

test "a reply shows the true sign and a mark, and can't be changed" {
  var app = half_answered()
  screen = type_keys(edit app, "")
  expect timeline(screen).first_items(3) == [
    `  Bank     middle 2-3~ ▆▆▆  ▆▆▆   ░✓  ▆▆▆`,
    `  Flats    middle 1~   ▆▆▆  ▆▆▆  ▆▆▆  ▆▆▆`,
    `► Shed     middle 4~    ?  [ ~✗]  ?   ▆▆▆`,
  ]
  expect status(screen) == "Wrong. Right answers differ on whether the Shed stood in 1933."
  expect score(screen) == "1 right, 1 wrong, 2 left"
  expect type_keys(edit app, each("s", "a", "c")) == screen
  expect status(go_to(edit app, :bank, 1966))
    == "Right. Every right answer has the Bank standing in 1966."
}

test "on the desk and in the gallery, s, a and c do nothing" {
  var app = solved_village_1(late_shed)
  _ = press_at(edit app, :bank, 1966, each("", "\t"))
  before = copy app
  _ = type_keys(edit app, "sac")
  expect app == before
}

test "a record that's begun is unfinished work, on any screen and in any window" {
  var app = half_answered()
  _ = type_keys(edit app, each("", "r", "r\t"))
  expect type_keys(edit app, "n").contains("Your work on this box will be lost.")
  _ = type_keys(edit app, escape)
  expect type_keys(edit app, "q", each((80, 24), (60, 20))).contains("Your work isn't saved.")
  expect not app.has_quit
}

test "replies outlast another answer" {
  var app = half_answered()
  before = timeline(type_keys(edit app, ""))
  expect status(type_keys(edit app, "rxr")) == "Solve the box first."
  expect press_at(edit app, :shed, 2000, "\r{right.repeat(3)}\r").contains("Solved!")
  screen = press_at(edit app, :shed, 1933, "r")
  expect timeline(screen) == before.map(row => row.replace("middle 4~", "front 4~ "))
  expect score(screen) == "1 right, 1 wrong, 2 left"
}

test "replies outlast undoing every move, but not a new box" {
  var app = half_answered()
  while app.game.has_moves() { _ = type_keys(edit app, "u") }
  expect app.record.score(app.game.puzzle) == record.Score { right: 1, wrong: 1, left: 2 }
  expect type_keys(edit app, "q").contains("Your work isn't saved.")
  _ = type_keys(edit app, escape)
  _ = type_keys(edit app, "n1")
  expect app.record.replies.is_empty() and not app.has_unfinished_work()
}

test "a new box that's opened from the record starts on the desk" {
  var app = half_answered()
  expect score(type_keys(edit app, "n1")) == "0 of 4 match" and app.record.replies.is_empty()
}

fn record_of_village_3() -> App {
  answer = [
    Placement { building: :bank, street: 0, lot: 2, first: 3, last: 3 },
    Placement { building: :mill, street: 1, lot: 2, first: 2, last: 2 },
    Placement { building: :silo, street: 1, lot: 3, first: 0, last: 3 },
    Placement { building: :theater, street: 2, lot: 2, first: 0, last: 1 },
    Placement { building: :works, street: 0, lot: 2, first: 1, last: 2 },
  ]
  in_record(set_out(:village, 3, "ACBD", answer))
}

test "a record with every question answered is finished" {
  var app = record_of_village_3()
  expect status(go_to(edit app, :silo, 1900)) == "The Silo stood on the middle street."
  before = copy app.game
  expect status(type_keys(edit app, "\r"))
    == "Every right answer has the Silo on the middle street."
  expect app.game == before

  for year in [1900, 1933, 1966] {
    expect status(press_at(edit app, :bank, year, "a"))
      == "Right. No right answer has the Bank standing in {year}."
  }

  _ = press_at(edit app, :silo, 1933, "s")
  screen = press_at(edit app, :silo, 1966, "s")
  expect timeline(screen) == [
    `  Bank     front 3-4    ·✓   ·✓   ·✓  ▆▆▆`,
    `  Mill     middle 3~    ·    ·   ▆▆▆   ·`,
    `► Silo     middle 4    ▆▆▆   ░✓ [ ░✓] ▆▆▆`,
    `  Theater  back 3-4    ▆▆▆  ▆▆▆   ·    ·`,
    `  Works    front 3-4    ·   ▆▆▆  ▆▆▆   ·`,
  ]
  expect score(screen) == "5 right, 0 wrong, 0 left"
  _ = type_keys(edit app, "q")
  expect app.has_quit
}

test "the longest box number fits beside the score" {
  var app = App { ..half_answered(), level: :capital, number: Int.max_value() }
  screen = type_keys(edit app, "")
  expect screen.starts_with(" Capital, box {Int.max_value()} ")
  expect score(screen) == "1 right, 1 wrong, 2 left"
  expect type_keys(edit app, "r").starts_with(" Skylines Out of Order · Capital, box ")
}

test "the bottom line lists the record's keys" {
  var app = record_of_village_1()
  expect bottom_line(type_keys(edit app, ""))
    == "←→↑↓ move  s a c reply  Enter Space swap  u undo  r desk  n new  ? help  q quit"
}

fn answer_of(app: App) -> List<Placement> {
  app.game.puzzle.plan.placements.sorted_by(piece => piece.building.title)
}

test "Space on a ~ year swaps to an answer that has it the other way" {
  var app = half_answered()
  screen = type_keys(edit app, " ")
  expect answer_of(app) == [bank, flats, Placement { ..late_shed, first: 1 }, theater, works]
  expect status(screen) == "Also right, with 1 building changed."
  expect timeline(screen)[2] == `► Shed     middle 4~    ?  [ ~✗]  ?   ▆▆▆`
  expect score(screen) == "1 right, 1 wrong, 2 left" and not app.is_replaying()

  _ = type_keys(edit app, " ")
  expect answer_of(app) == [bank, flats, Placement { ..late_shed, first: 2 }, theater, works]
}

test "Space is refused on a year that's unanswered, settled or no question" {
  var app = half_answered()
  (building, year) = each((Building.shed, 1900), (:bank, 1966), (:shed, 2000), (:works, 1900))
  _ = go_to(edit app, building, year)
  before = copy app.game
  expect status(type_keys(edit app, " ")) == "Space needs a year marked ~." and app.game == before
}

test "Enter swaps to an answer with the building on its next street, and each swap is one move" {
  var app = record_of_village_1()
  screen = press_at(edit app, :works, 1933, "\r")
  (back_bank, back_flats) = (Placement { ..bank, street: 2 }, Placement { ..flats, street: 2 })
  expect answer_of(app)
    == [back_bank, back_flats, late_shed, theater, Placement { ..works, street: 1 }]
  expect status(screen) == "Also right, with 3 buildings changed."
  expect timeline(screen)[4] == `► Works    middle 1-2~  ·  [ · ] ▆▆▆  ▆▆▆`
  expect not app.is_replaying()

  expect status(type_keys(edit app, "\r")) == "Also right, with 1 building changed."
  expect answer_of(app) == [back_bank, back_flats, late_shed, theater, works]

  expect score(type_keys(edit app, "uu")) == "0 right, 0 wrong, 4 left"
  expect answer_of(app) == [bank, flats, late_shed, theater, works]
  expect score(type_keys(edit app, "u")) == "3 of 4 match"
}

test "Enter goes round the possible streets" {
  var app = record_of_village_1()
  (building, streets) = each((Building.shed, [2, 0, 1]), (:bank, [2, 1, 2]))
  for street in streets {
    _ = press_at(edit app, building, 1900, "\r")
    expect app.game.puzzle.plan.find(building)?.street == street
  }
}

fn letters_of(solved: Solved) -> Text {
  solved.puzzle.shoebox.sketches.map(sketch => "{sketch.letter}").join("")
}

fn record_of(solved: Solved, own: Plan) -> App {
  in_record(app_with(Puzzle { ..solved.puzzle, plan: own }))
}

// The selected building's row, from its name to its last year.
fn selected_row(screen: Str) -> Text {
  timeline(screen).first_where(row => row.starts_with("►")) else panic("none is selected")
}

// Replies s to every question. Returns the years that get each sign, such as "Inn 1957".
fn reply_to_all(edit app: App) -> Map<Text, List<Text>> {
  var signs = Map<Text, List<Text>>()
  for building in copy app.game.puzzle.pieces {
    for era in 0..app.game.puzzle.shoebox.sketches.size {
      year = app.game.year(era)
      if not status(go_to(edit app, building, year)).starts_with("Did ") { continue }
      row = selected_row(type_keys(edit app, "s"))
      cell = row.split_in(ascii_set("[]")).get(1) else panic("no year is selected")
      signs.get_or_insert(cell.trim(), []).push("{building.title} {year}")
    }
  }

  signs
}

fn in_years(title: Str, years: [Int]) -> List<Text> { years.map(year => "{title} {year}") }

test "capital 7 has the same 20 truths and 5 movable buildings, from either of two answers" {
  set_time_limit(120s)
  solved = solve(:capital, 7)
  expect letters_of(solved) == "ABEHDCGF"
  for own in [solved.answers[0], solved.answers[solved.answers.size - 1]] {
    var app = record_of(solved, own)
    expect score(type_keys(edit app, "")) == "0 right, 0 wrong, 20 left"
    movable = solved.puzzle.pieces.filter(building => {
      selected_row(go_to(edit app, building, 1900)).contains("~")
    })

    expect movable == [:clock, :inn, :kiln, :shed, :tower]
    signs = reply_to_all(edit app)
    expect signs.get("░✓")
      == in_years("Flats", [1942, 1957])
        + in_years("Shed", [1914, 1928, 1942])
        + in_years("Theater", [1942, 1957])
    expect signs.get("·✗") == in_years("Market", [1928, 1942, 1957, 1971, 1985, 2000])
    expect signs.get("~✗")
      == in_years("Clock", [1900, 1914, 1928, 1942]) + in_years("Inn", [1957, 1971, 1985])
    expect score(type_keys(edit app, "")) == "7 right, 13 wrong, 0 left"
  }
}

test "capital 101 has 1584 right answers, which settle 13 of its 19 questions" {
  set_time_limit(120s)
  solved = solve(:capital, 101)
  expect letters_of(solved) == "ABGCEDHF" and solved.answers.size == 1584
  var app = record_of(solved, solved.answers[1000])
  signs = reply_to_all(edit app)
  expect ["░✓", "·✗", "~✗"].map(sign => signs.get(sign)?.size else 0) == [5, 8, 6]
  expect score(type_keys(edit app, "")) == "5 right, 14 wrong, 0 left"
}

// What the record shows, apart from the selection and the streets of the player's own answer.
fn findings_shown(screen: Str) -> List<Text> {
  timeline(screen).map(row => {
    var words = row.split_in(ascii_set(" []")).filter(word => not word.is_empty()).list()
    words.retain(word => word is not "►" | "front" | "middle" | "back")
    words.join(" ")
  })
}

test "no keys in the record unsolve the box, change a reply, or make it depend on my answer" (
  number: BoxNumber,
  seed: Int,
) {
  set_time_limit(120s)
  solved = solve(:village, number)
  var rng = random.new(seed)
  var app = record_of(solved, solved.answers[rng.below(solved.answers.size)])
  keys = [up, down, left, right, right, "s", "a", "c", "c", "\r", " ", " ", "u", "x", ">", "h"]
  for _ in 0..60 {
    before = copy app
    screen = type_keys(edit app, keys[rng.below(keys.size)])
    expect app.screen is :record and solved.answers.has(app.game.puzzle.plan)
    expect app.record.replies.first_items(before.record.replies.size) == before.record.replies

    marks = timeline(screen).join("")
    expect score(screen)
      == "{marks.count("✓")} right, {marks.count("✗")} wrong, {marks.count("?")} left"

    var other = App { ..record_of(solved, solved.answers[0]), record: app.record }
    expect findings_shown(type_keys(edit other, "")) == findings_shown(screen)
  }
}
