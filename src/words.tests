import ./lane { answered, hotel, inn, kiln }

test "a building's story gives the years between which it went up and came down" {
  var game = Game.new(answered([inn, hotel, kiln]))
  (position, story) = each(
    (0, "Inn: already up in 1900, torn down between 1966 and 2000."),
    (1, "Hotel: built between 1900 and 1933, torn down between 1933 and 1966."),
    (2, "Kiln: built between 1966 and 2000, still standing in 2000."),
  )
  game.select(position)
  expect life_story(game) == story
}
