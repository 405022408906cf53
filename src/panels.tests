import ./lane { Retouch, answered, hotel, inn, kiln, silo }

fn rows(panel: Frame) -> List<Text> { panel.text().lines().map(line => Text(line.trim_end())) }

fn marked_as_wrong(panel: Frame) -> List<Text> {
  panel.runs().flat_map(row => row.filter(run => run.style == wrong).map(run => run.text))
}

test "what's missing is crossed" {
  panel = answer_panel(Game.new(answered([inn])))
  expect rows(panel)[0] == "Your skyline ✗ differs"
  expect rows(panel)[5..] == [
    `                    ×××××`,
    `      /^\           ×××××`,
    `     /INN\          ×××××`,
    `     │□∩□│          ×××××`,
    `──1────2────3────4────5──`,
  ]
  expect marked_as_wrong(panel).is_empty()
}

test "what's drawn and shouldn't be is red, and a hidden building isn't marked" {
  var game = Game.new(answered([inn, hotel, kiln, silo]))
  game.go_to_era(1)
  expect rows(answer_panel(game))[0] == "Your skyline ✓ matches"
  expect marked_as_wrong(answer_panel(game)).is_empty()

  game.select(1)
  game.pick_up()
  game.carry(2, 0)
  expect marked_as_wrong(answer_panel(game)) == [`/^\`, `/INN\`, "│□∩□│"]
}

test "over a taken lot, the title is a refusal's color, and the picture keeps its marks" {
  var game = Game.new(answered([inn, hotel, kiln, silo]))
  game.select(3)
  game.pick_up()
  game.carry(-1, -3)
  panel = answer_panel(game)
  expect panel.runs()[0][0] == tui.Run { text: "Your skyline ! lot taken", style: bad }
  expect marked_spots(panel).sorted() == game.differences(0) and not game.differences(0).is_empty()
}

fn marked_spots(panel: Frame) -> List<Int> {
  var spots = List<Int>()
  for row, runs in panel.runs() {
    is_marked = runs.flat_map(
      run => List.filled(run.text.char_count(), run.style == wrong or run.style == missing)
    )
    for column, marked in is_marked {
      if marked { spots.push((height - row) * width + column) }
    }
  }

  spots
}

test "any one spot that differs is marked, and no other" {
  retouch = each(Retouch.all)
  for spot in 0..skyline.spot_count {
    var game = Game.new(lane.retouched(spot, retouch) else continue)
    game.go_to_era(1)
    expect marked_spots(answer_panel(game)) == [spot]
    expect rows(answer_panel(game))[0] == "Your skyline ✗ differs"
  }
}

test "the plan shows what stands in this era, hidden or not, and the piece in hand" {
  var game = Game.new(answered([inn, hotel, kiln, silo]))
  game.go_to_era(1)
  game.select(3)
  game.pick_up()
  game.carry(0, -1)
  expect rows(plan_panel(game)) == [
    "Your plan for 1933",
    "  1    2    3  Silo   5",
    "└   ┘└   ┘└   ┘◄═══►└   ┘",
    "------ back street ------",
    "  1   Inn   3    4    5",
    "└   ┘└───┘└   ┘└   ┘└   ┘",
    "----- middle street -----",
    "  Hotel     3    4    5",
    "└────────┘└   ┘└   ┘└   ┘",
    "----- front street ------",
  ]
}
