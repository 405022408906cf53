import ./typing { type_keys }

test "a wider window has the same page in its middle" {
  var app = App.new(:capital, 1)
  margin = " ".repeat(10)
  narrow = type_keys(edit app, "").lines().map(line => "{margin}{line.pad_end(80)}{margin}")
  expect type_keys(edit app, "", (100, 24)).lines().map(line => line.pad_end(100)) == narrow
}

test "a taller window lists more buildings, and an arrow only shows if some are left out" {
  var app = App.new(:capital, 1)
  (rows, margin) = each((24, "►       ↓"), (27, "►           "))
  listed = type_keys(edit app, "", (80, rows)).lines()[13..rows - footer_rows]
  expect listed.map(line => line.char_list()[0]) == margin.char_list()
  for at, line in listed { expect line.contains(app.game.puzzle.pieces[at].title) }
}
