// The record: what all of a solved box's right answers agree on, and what they leave open.
import ./buildings { Building }
import ./evidence
import ./plan { Era, Placement, Plan, Street, street_count }
import ./puzzle { Puzzle }
import ./rivals { Rivals }

// Each year in which a building may be hidden is a question.
pub fn is_question(puzzle: Puzzle, building: Building, era: Era) -> Bool {
  evidence.findings(puzzle.shoebox.sketches, building)[era] is :unknown
}

// This doesn't depend on the order of the sketches, so it can be asked while the box is unsolved.
pub fn question_count(puzzle: Puzzle) -> Int {
  puzzle.pieces.sum(building => {
    evidence.findings(puzzle.shoebox.sketches, building).count(finding => finding is :unknown)
  })
}

// What the right answers say of a building in one year.
pub table Truth | sign: Str {
  stood         | "░"
  absent        | "·"
  unsettled     | "~"
}

pub fn truth(puzzle: Puzzle, building: Building, era: Era) -> Truth {
  others = Rivals.new(puzzle)
  if others.nearest(building, :absent(era)) is none {
    :stood
  } else if others.nearest(building, :standing(era)) is none {
    :absent
  } else {
    :unsettled
  }
}

const all_streets: List<Street> = List.filled_by(street_count, street => street)

// Returns the streets that right answers have the building on, from the front.
pub fn possible_streets(others: Rivals, building: Building) -> List<Street> {
  all_streets.filter(street => others.nearest(building, :on(street)) is not none)
}

// Returns the nearest right answer with the building on its next possible street, going back and
// round again, or none if it has no other.
pub fn on_next_street(puzzle: Puzzle, own: Placement) -> Plan? {
  others = Rivals.new(puzzle)
  others.nearest(own.building, :on((own.street + 1) % street_count))
    else others.nearest(own.building, :on((own.street + 2) % street_count))
}

// Returns the nearest right answer that differs from the player's on whether the building stood
// then.
pub fn the_other_way(puzzle: Puzzle, own: Placement, era: Era) -> Plan? {
  Rivals.new(puzzle)
    .nearest(own.building, if own.stands_in(era) { :absent(era) } else { :standing(era) })
}

pub data Reply { building: Building, era: Era, said: Truth, truth: Truth }

pub fn Reply.is_right(self) -> Bool { @said == @truth }

pub type Record { pub readonly replies: List<Reply> = [] }

pub fn Record.new() -> Record { Record {} }

pub fn Record.find(self, building: Building, era: Era) -> Reply? {
  @replies.first_where(reply => reply.building == building and reply.era == era)
}

// Does nothing unless the year is a question that has no reply yet.
pub fn Record.reply(edit self, puzzle: Puzzle, building: Building, era: Era, said: Truth) {
  if not is_question(puzzle, building, era) or @find(building, era) is not none { return }
  @replies.push(Reply { building, era, said, truth: truth(puzzle, building, era) })
}

pub data Score { right: Int, wrong: Int, left: Int }

pub fn Record.score(self, puzzle: Puzzle) -> Score {
  right = @replies.count(reply => reply.is_right())
  Score { right, wrong: @replies.size - right, left: question_count(puzzle) - @replies.size }
}

pub fn Record.is_unfinished(self, puzzle: Puzzle) -> Bool {
  not @replies.is_empty() and @score(puzzle).left > 0
}
