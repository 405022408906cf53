// The record: what all of a solved box's right answers agree on, and what they leave open.
import ./buildings { Building }
import ./evidence
import ./plan { Era, Street, street_count }
import ./puzzle { Puzzle }
import ./rivals { Rivals }

// Each year in which a building may be hidden is a question.
pub fn is_question(puzzle: Puzzle, building: Building, era: Era) -> Bool {
  evidence.findings(puzzle.shoebox.sketches, building)[era] is :unknown
}

// What the right answers say of a building in one year.
pub type Truth = stood | absent | unsettled

pub fn truth(puzzle: Puzzle, building: Building, era: Era) -> Truth {
  others = Rivals.new(puzzle)
  if others.nearest(building, :absent(era)) is none {
    :stood
  } else if others.nearest(building, :standing(era)) is none {
    :absent
  } else {
    :unsettled
  }
}

const all_streets: List<Street> = List.filled_by(street_count, street => street)

// Returns the streets that right answers have the building on, from the front.
pub fn possible_streets(others: Rivals, building: Building) -> List<Street> {
  all_streets.filter(street => others.nearest(building, :on(street)) is not none)
}
