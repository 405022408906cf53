// The record: what all of a solved box's right answers agree on, and what they leave open.
import ./buildings { Building }
import ./evidence
import ./fairness { can_be_given }
import ./plan { Era, Placement, Plan, Street, street_count }
import ./puzzle { Puzzle }
import ./rivals { Rivals, Wish, distance_between, is_rival, is_won, meets }

// Each year in which a building may be hidden is a question.
pub fn is_question(puzzle: Puzzle, building: Building, era: Era) -> Bool {
  evidence.findings(puzzle.shoebox.sketches, building)[era] is :unknown
}

// This doesn't depend on the order of the sketches, so it can be asked while the box is unsolved.
pub fn question_count(puzzle: Puzzle) -> Int {
  puzzle.pieces.sum(building => {
    evidence.findings(puzzle.shoebox.sketches, building).count(finding => finding is :unknown)
  })
}

// What the right answers say of a building in one year.
pub table Truth | sign: Str {
  stood         | "░"
  absent        | "·"
  unsettled     | "~"
}

pub spec fn Truth.is_exact(self, puzzle: Puzzle, building: Building, era: Era) -> Bool {
  could_stand = any answer: Plan {
    is_rival(puzzle, answer) and answer.has_standing(building, era)
  }

  could_be_absent = any answer: Plan {
    is_rival(puzzle, answer) and not answer.has_standing(building, era)
  }

  match self {
    :stood => could_stand and not could_be_absent
    :absent => could_be_absent and not could_stand
    :unsettled => could_stand and could_be_absent
  }
}

pub fn truth(puzzle: Puzzle, building: Building, era: Era) -> Truth {
  claim if is_won(puzzle) and puzzle.pieces.has(building) { result.is_exact(puzzle, building, era) }

  proof rivals.stands_or_is_absent(puzzle, building, era)
  others = Rivals.new(puzzle)
  if others.nearest(building, :absent(era)) is none {
    :stood
  } else if others.nearest(building, :standing(era)) is none {
    :absent
  } else {
    :unsettled
  }
}

pub spec fn could_be_on_street(puzzle: Puzzle, building: Building, street: Street) -> Bool {
  any answer: Plan {
    is_rival(puzzle, answer) and meets(answer, building, :on(street))
  }
}

const all_streets: List<Street> = List.filled_by(street_count, street => street)

// Returns the streets that right answers have the building on, from the front.
pub fn possible_streets(others: Rivals, building: Building) -> List<Street> {
  claim if is_won(others.puzzle) and others.puzzle.pieces.has(building) {
    every street in 0..street_count {
      result.has(street) == could_be_on_street(others.puzzle, building, street)
    }
  }

  all_streets.filter(street => others.nearest(building, :on(street)) is not none)
}

// Two players who have solved one box in different ways are asked the same questions, and are told
// the same truths and streets.
pub proof fn any_answer_has_the_same_record(
  mine: Puzzle,
  yours: Puzzle,
  building: Building,
  era: Era,
) {
  require is_won(mine), is_won(yours), mine.pieces == yours.pieces, mine.shoebox == yours.shoebox
  require mine.pieces.has(building), era < mine.shoebox.sketches.size
  claim is_question(mine, building, era) == is_question(yours, building, era)
  claim every told: Truth {
    every other: Truth {
      if told.is_exact(mine, building, era) {
        other.is_exact(yours, building, era) == (other == told)
      }
    }
  }

  claim every street in 0..street_count {
    could_be_on_street(mine, building, street) == could_be_on_street(yours, building, street)
  }
}

// It keeps to the box's pieces and years, if the player's answer does.
spec fn is_within(found: Plan, puzzle: Puzzle) -> Bool {
  eras = puzzle.shoebox.sketches.size
  if can_be_given(puzzle.plan, puzzle.pieces, eras) { can_be_given(found, puzzle.pieces, eras) }
}

// It's a right answer that meets the wish, and no other that does is nearer to the player's.
spec fn is_nearest(found: Plan, puzzle: Puzzle, building: Building, wish: Wish) -> Bool {
  is_rival(puzzle, found) and meets(found, building, wish) and every answer: Plan {
    if is_rival(puzzle, answer) and meets(answer, building, wish) {
      distance_between(puzzle.plan, found) <= distance_between(puzzle.plan, answer)
    }
  }
}

// Returns the nearest right answer with the building on its next possible street, going back and
// round again, or none if it has no other.
pub fn on_next_street(puzzle: Puzzle, own: Placement) -> Plan? {
  claim if result is some(found) { is_within(found, puzzle) }

  spec next = (own.street + 1) % street_count
  spec last = (own.street + 2) % street_count
  claim if is_won(puzzle) and puzzle.plan.placements.has(own) {
    if could_be_on_street(puzzle, own.building, next) {
      result is some(found) and is_nearest(found, puzzle, own.building, :on(next))
    } else if could_be_on_street(puzzle, own.building, last) {
      result is some(found) and is_nearest(found, puzzle, own.building, :on(last))
    } else {
      result is none
    }
  }

  others = Rivals.new(puzzle)
  others.nearest(own.building, :on((own.street + 1) % street_count))
    else others.nearest(own.building, :on((own.street + 2) % street_count))
}

// Returns the nearest right answer that differs from the player's on whether the building stood
// then.
pub fn the_other_way(puzzle: Puzzle, own: Placement, era: Era) -> Plan? {
  claim if result is some(found) { is_within(found, puzzle) }
  claim if is_won(puzzle) and puzzle.plan.placements.has(own) {
    (result is not none) == Truth.unsettled.is_exact(puzzle, own.building, era)
  }

  claim if is_won(puzzle) and puzzle.plan.placements.has(own) and result is some(found) {
    found.has_standing(own.building, era) != puzzle.plan.has_standing(own.building, era)
      and is_nearest(
        found,
        puzzle,
        own.building,
        if found.has_standing(own.building, era) { :standing(era) } else { :absent(era) },
      )
  }

  proof rivals.stands_or_is_absent(puzzle, own.building, era)
  Rivals.new(puzzle)
    .nearest(own.building, if own.stands_in(era) { :absent(era) } else { :standing(era) })
}

pub data Reply { building: Building, era: Era, said: Truth, truth: Truth }

pub fn Reply.is_right(self) -> Bool { @said == @truth }

pub type Record { pub readonly replies: List<Reply> = [] }
  // No question is scored twice, and no reply is changed or lost.
  claim @replies.all_distinct(reply => (reply.building, reply.era))
  claim every method { (old @replies).is_prefix_of(@replies) }

pub fn Record.new() -> Record { Record {} }

pub fn Record.find(self, building: Building, era: Era) -> Reply? {
  @replies.first_where(reply => reply.building == building and reply.era == era)
}

// Does nothing unless the year is a question that has no reply yet.
pub fn Record.reply(edit self, puzzle: Puzzle, building: Building, era: Era, said: Truth) {
  spec is_open = is_question(puzzle, building, era)
    and every reply in old @replies { (reply.building, reply.era) != (building, era) }
  claim @replies
    == if is_open {
      old @replies + [Reply { building, era, said, truth: truth(puzzle, building, era) }]
    } else {
      old @replies
    }

  if not is_question(puzzle, building, era) or @find(building, era) is not none { return }
  @replies.push(Reply { building, era, said, truth: truth(puzzle, building, era) })
}

pub data Score { right: Int, wrong: Int, left: Int }

pub fn Record.score(self, puzzle: Puzzle) -> Score {
  right = @replies.count(reply => reply.is_right())
  Score { right, wrong: @replies.size - right, left: question_count(puzzle) - @replies.size }
}

pub fn Record.is_unfinished(self, puzzle: Puzzle) -> Bool {
  not @replies.is_empty() and @score(puzzle).left > 0
}
