// The sentences on the status line, the one for leaving a box, and the words for streets and
// findings. Each fits one row of the page.
part proofs/words

import ./buildings { Building }
import ./deal { BoxNumber, Level }
import ./evidence { Finding }
import ./game { Game, Refusal }
import ./hints { Hint }
import ./plan { Era, Plan, Street }
import ./puzzle { is_right_answer }
import ./record { Reply }
import ./rivals { Rivals }
import ./shoebox { Sketch }

pub const solved = "Your answer reproduces every sketch. r opens the record, n a new box."

pub const sorting = "Put the sketches in an order in which no building has to go up twice."

pub fn carrying(building: Building) -> Text {
  "Move the {building.title} on the plan. Nearer streets hide farther ones."
}

pub fn refusal(game: Game, reason: Refusal) -> Text {
  match reason {
    :lot_taken(occupant, era) => "You have the {occupant.title} on that lot in {game.year(era)}."
    :needs_trimming(occupant, era) =>
      "{refusal(game, :lot_taken(occupant, era))} Its years may need trimming."
    :span_would_break(building) => {
      "The {building.title} can't go up twice. Shorten the span from one of its ends."
    }
    :not_on_plan(building) => "Put the {building.title} on the plan first."
    :dated_sketch_stays => "Sketch A is dated {game.year(0)}, so it stays first."
    :nothing_to_undo => "There's nothing to undo."
    :not_solved => "Solve the box first."
    :only_street(building, street) => {
      "Every right answer has the {building.title} on the {street_name(street)} street."
    }
    :not_unsettled => "Space needs a year marked ~."
  }
}

// What the player's answer says of the selected building. Where the sketch beyond an end of its
// span can't show whether it was there, this says so.
pub fn life_story(game: Game) -> Text {
  title = game.building().title
  piece = game.puzzle.plan.find(game.building())
    else return "{title}: not on your plan yet. Find a sketch that shows it, and press Enter."
  found = evidence.findings(game.puzzle.shoebox.sketches, piece.building)
  start = if piece.first == 0 {
    "already up in {game.year(0)}"
  } else {
    "built {game.year(piece.first - 1)}-{game.year(piece.first)}{doubt(found[piece.first - 1])}"
  }

  end = if piece.last == game.puzzle.shoebox.last_era() {
    "still standing in {game.year(piece.last)}"
  } else {
    "torn down {game.year(piece.last)}-{game.year(piece.last + 1)}{doubt(found[piece.last + 1])}"
  }

  "Your {title}: {start}, {end}."
}

fn doubt(finding: Finding) -> Str {
  if finding is :unknown { " (or hidden?)" } else { "" }
}

// What the record says of the selected building in the current year, if that has no reply.
pub fn record_entry(game: Game) -> Text {
  building = game.building()
  if record.is_question(game.puzzle, building, game.era) {
    return "Did the {building.title} stand in {game.year(game.era)}? s stood, a absent, c can't tell."
  }

  streets = record.possible_streets(Rivals.new(game.puzzle), building)
  "The {building.title} stood on the {one_of(streets.map(street => street_name(street)))} street."
}

fn one_of(names: [Str]) -> Text {
  last = names.size - 1
  if last == 0 { Text(names[0]) } else { "{names[..last].join(", ")} or {names[last]}" }
}

pub fn verdict(game: Game, reply: Reply) -> Text {
  (title, year) = (reply.building.title, game.year(reply.era))
  truth = match reply.truth {
    :stood => "Every right answer has the {title} standing in {year}."
    :absent => "No right answer has the {title} standing in {year}."
    :unsettled => "Right answers differ on whether the {title} stood in {year}."
  }

  "{if reply.is_right() { "Right." } else { "Wrong." }} {truth}"
}

pub fn swap(buildings_changed: Int) -> Text {
  "Also right, with {buildings_changed.with_noun("building", "buildings")} changed."
}

pub fn way_back(level: Level, number: BoxNumber) -> Text {
  "To get this box again, start with `{level.name} {number}`."
}

pub fn hint(game: Game, found: Hint) -> Text {
  sketches = game.puzzle.shoebox.sketches
  (letter, title) = (sketches[found.era].letter, found.building.title)
  match found.mistake {
    :out_of_order(gap) => {
      (before, after) = (sketches[gap.before].letter, sketches[gap.after].letter)
      "{before} and {after} show the {title}. {letter} has open sky there, so it can't be between them."
    }
    :wrong_lot => "The sketches show the {title} on a different lot."
    :left_out => "Sketch {letter} shows the {title}, so it stood in {game.year(found.era)}."
    :over_open_sky => "Sketch {letter} has open sky where you have the {title}."
    :in_front_of(other) => "Sketch {letter} shows the {title} behind the {other.title}."
    :in_place_of(other) =>
      "In sketch {letter}, the {title} stood behind the {other.title}, or not at all."
  }
}

pub table caption(finding: Finding) -> Str {
  :seen    => "in view"
  :absent  => "not there"
  :unknown => "may be hidden"
}

pub table street_name(street: Street) -> Str {
  0    => "front"
  1    => "middle"
  else => "back"
}
