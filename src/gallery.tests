import ./deal
import ./lane

test "the selected building is traced through the sketches" {
  lines =
    draw(Game.new(lane.answered([])), 80, 21).text().lines().map(line => Text(line.trim_end()))
  expect lines[0] == "► Sketch A, dated 1900       Sketch B, as 1933?         Sketch C, as 1966?"
  expect lines[9]
    == "───── Inn: in view ──────  ── Inn: may be hidden ───  ───── Inn: in view ──────"
}

test "sketches that don't fit are scrolled to, and a tall window shows them all" {
  var game = Game.new(deal.new_puzzle(:capital, 1))
  expect draw(game, 80, 21).text().contains("2 later →")
  game.go_to_era(7)
  expect draw(game, 80, 21).text().contains("► Sketch H")
  expect draw(game, 80, 21).text().contains("← 3 earlier")
  expect draw(game, 80, 31).text().count("Sketch ") == 8
}
