import ./lane { answered, hotel, inn, kiln }
import ./plan

test "a building's story gives the years between which it went up and came down" {
  var game = Game.new(answered([inn, hotel, kiln]))
  (position, story) = each(
    (0, "Your Inn: already up in 1900, torn down 1966-2000 (or hidden?)."),
    (1, "Your Hotel: built 1900-1933, torn down 1933-1966."),
    (2, "Your Kiln: built 1966-2000, still standing in 2000."),
  )
  game.select(position)
  expect life_story(game) == story
}

test "a story admits that a building may have gone up unseen" {
  var game = Game.new(answered([plan.Placement { ..inn, first: 2 }]))
  expect life_story(game).starts_with("Your Inn: built 1933-1966 (or hidden?),")
}

test "a building that may be hidden isn't said to have been absent" {
  hidden = Hint { building: :inn, era: 1, mistake: :in_place_of(:hotel) }
  expect hint(Game.new(answered([])), hidden)
    == "In sketch B, the Inn stood behind the Hotel, or not at all."
}

test "the longest sentences fit the page" {
  var game = Game.new(answered([]))
  mistake: hints.Mistake =
    each(:out_of_order(evidence.Gap { before: 0, absent: 1, after: 2 }), :in_place_of(:theater))
  expect hint(game, Hint { building: :station, era: 1, mistake }).char_count() <= 80
  expect refusal(game, :span_would_break(:station)).char_count() <= 80
  expect refusal(game, :needs_trimming(:station, 0)).char_count() <= 80
}
