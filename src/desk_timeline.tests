import ./lane { answered, hotel, inn, kiln }
import ./deal

fn rows(game: Game) -> List<Text> {
  draw(game, 80, 11).text().lines().map(line => Text(line.trim_end()))
}

test "a span is shaded where its building is hidden, which isn't called absent" {
  var game = Game.new(answered([inn, hotel, kiln]))
  game.go_to_era(1)
  expect rows(game) == [
    `                      1900 1933 1966 2000`,
    `  Building Stood at   A ✗  B ✗  C ✓  D ✓`,
    `► Inn      middle 2   ▆▆▆▆▆[░░░]▆▆▆▆▆  ·`,
    `  Hotel    front 1-2    ·  ▆▆▆▆▆  ·    ·`,
    `  Kiln     middle 2     ·    ·    ·  ▆▆▆▆▆`,
    `  Silo                  ·    ·    ·    ·`,
    `                                                                      /^\`,
    `                                                                     /INN\`,
    `                                                                     │□∩□│`,
    `                                                                 In sketch B:`,
    `                                                                 may be hidden`,
  ]
}

test "a long list scrolls to keep the selected building in sight" {
  var game = Game.new(deal.new_puzzle(:capital, 1))
  for position in 0..12 {
    game.select(position)
    expect rows(game).any(row => row.starts_with("► {game.building().title}"))
  }

  expect rows(game)[2].starts_with("↑")
}
