// A puzzle in play: what's selected, what's in hand, and the moves that a player can make. This
// module knows nothing about the screen.
part fit, proofs/fit

import ./buildings { Building }
import ./evidence
import ./fairness { can_be_given, is_fair }
import ./plan { Era, Lot, Placement, Plan, Street, lots_per_street }
import ./puzzle { Puzzle, reproduces, reproduces_all }
import ./shoebox { Sketch }
import ./skyline { Spot, seen_at, spot_count }

// Why a move was refused.
pub type Refusal =
  | lot_taken(occupant: Building, era: Era)
  // A fit would share a lot, in a year before the occupant's first sighting or after its last.
  | needs_trimming(occupant: Building, era: Era)
  | span_would_break(Building)
  | not_on_plan(Building)
  | dated_sketch_stays
  | nothing_to_undo
  | not_solved
  | only_street(Building, Street)
  | not_unsettled

data Snapshot { puzzle: Puzzle, era: Era, selected: Size }

// The era, the selection and all of the plan are among the puzzle's own years and pieces.
spec fn is_inside(puzzle: Puzzle, era: Era, selected: Size) -> Bool {
  era < puzzle.shoebox.sketches.size
    and selected < puzzle.pieces.size
    and can_be_given(puzzle.plan, puzzle.pieces, puzzle.shoebox.sketches.size)
}

spec fn is_piece_inside(piece: Placement, puzzle: Puzzle) -> Bool {
  puzzle.pieces.has(piece.building) and piece.last < puzzle.shoebox.sketches.size
}

// The two have the same pieces and the same sketches, with the same one dated. So if one is fair,
// the other is, which is what the hints rely on.
spec fn is_same_box(a: Puzzle, b: Puzzle) -> Bool {
  a.pieces == b.pieces
    and is_permutation(a.shoebox.sketches, b.shoebox.sketches)
    and a.shoebox.sketches[0] == b.shoebox.sketches[0]
    and is_fair(a.shoebox.sketches, a.pieces) == is_fair(b.shoebox.sketches, b.pieces)
}

pub type Game {
  pub readonly puzzle: Puzzle,
  pub readonly era: Era = 0,
  // A position in the puzzle's pieces.
  pub readonly selected: Size = 0,
  // The selected piece, while it's being moved. The plan doesn't change until it's put down.
  pub readonly held: Placement? = none,
  past: List<Snapshot> = [],
}
  claim is_inside(@puzzle, @era, @selected)
  claim if @held is some(piece) { is_piece_inside(piece, @puzzle) }
  claim every earlier in @past {
    is_inside(earlier.puzzle, earlier.era, earlier.selected)
      and is_same_box(earlier.puzzle, @puzzle)
  }

  // No move loses a sketch or a piece, and one that's refused changes nothing.
  claim every method { is_same_box(@puzzle, old @puzzle) }
  claim every method {
    if fails { self == old self }
  }

  // Whatever changes the answer can be undone.
  claim every method except [undo] {
    (@puzzle == old @puzzle and @past == old @past) or @past == old @past + [(old self).snapshot()]
  }

  // A move changes no building but the one that's selected or in hand, unless it swaps the whole
  // answer. `place` is private, and this covers the moves that call it.
  claim every method except [undo, place, swap_answer] {
    every piece: Placement {
      piece.building == (old self).building()
        or piece.building == (old @held)?.building
        or @puzzle.plan.placements.has(piece) == (old @puzzle.plan.placements).has(piece)
    }
  }

pub fn Game.new(take puzzle: Puzzle) -> Game {
  proved require is_inside(puzzle, 0, 0)
  claim result.puzzle == old puzzle

  Game { puzzle }
}

pub fn Game.building(self) -> Building { @puzzle.pieces[@selected] }

pub fn Game.sketch(self) -> read Sketch { @puzzle.shoebox.sketches[@era] }

pub fn Game.year(self, era: Era) -> Int { @puzzle.shoebox.year(era) }

pub fn Game.has_moves(self) -> Bool { not @past.is_empty() }

// The plan as it would be if the piece in hand were put down, even on a lot that's taken.
pub fn Game.preview(self) -> List<Placement> {
  claim if @held is none { result == @puzzle.plan.placements }

  held = @held else return @puzzle.plan.placements
  @puzzle.plan.placements.filter(placement => placement.building != held.building) + [held]
}

// Returns true if, in this era, the piece in hand would share a lot with another building.
pub fn Game.is_lot_taken(self, era: Era) -> Bool {
  claim result
    == (@held is some(piece) and any other in @puzzle.plan.placements {
      other.building != piece.building
        and other.clashes_with(piece)
        and other.stands_in(era)
        and piece.stands_in(era)
    })

  held = @held else return false
  held.stands_in(era)
    and @puzzle.plan.obstacle(Placement { ..held, first: era, last: era }) is not none
}

// Where the previewed skyline differs from an era's sketch. Each ✓ and ✗ comes from this.
pub fn Game.differences(self, era: Era) -> List<Spot> {
  require era < @puzzle.shoebox.sketches.size
  claim every spot in 0..spot_count {
    result.has(spot)
      == (seen_at(@preview(), era, spot) != @puzzle.shoebox.sketches[era].picture[spot])
  }

  claim result.is_empty() == reproduces(@preview(), era, @puzzle.shoebox.sketches[era].picture)

  puzzle.differences(@puzzle.shoebox.sketches[era].picture, skyline.draw(@preview(), era))
}

// Stops at the oldest and the newest.
pub fn Game.go_to_era(edit self, era: Int) { @era = era.clamp(0, @puzzle.shoebox.last_era()) }

// Wraps around at the ends of the list.
pub fn Game.select(edit self, position: Int) { @selected = position.floor_mod(@puzzle.pieces.size) }

fn Game.snapshot(self) -> Snapshot { Snapshot { puzzle: @puzzle, era: @era, selected: @selected } }

// Swaps the current sketch with the one `step` eras away, and follows it there.
pub fn Game.move_sketch(edit self, step: Int) {
  // Spans belong to years and not to sketches.
  claim @puzzle.plan == old @puzzle.plan

  spec from = old @era
  spec to = from + step
  spec is_in_reach = to < (old @puzzle).shoebox.sketches.size
  claim fails == (is_in_reach and min(from, to) <= 0)
  claim if succeeds and is_in_reach {
    @era == to and @puzzle.shoebox.sketches == (old @puzzle.shoebox.sketches).swapped(from, to)
  }

  target = @era + step
  if target > @puzzle.shoebox.last_era() { return }
  before = @snapshot()
  if not @puzzle.shoebox.swap(@era, target) { fail Refusal.dated_sketch_stays }
  proof fairness.a_swap_is_as_fair(
    before.puzzle.shoebox.sketches, @puzzle.shoebox.sketches, @era, target, @puzzle.pieces,
  )
  @past.push(before)
  @era = target
}

// A piece that's new to the plan stands only in the current era. For any other, the view turns to
// an era in which it stands, so that the player can see it move.
pub fn Game.pick_up(edit self) {
  claim @puzzle == old @puzzle and @held?.building == @building()
  claim if @puzzle.plan.find(@building()) is some(piece) { @held == piece }

  held = @puzzle.plan.find(@building())
    else Placement { building: @building(), street: 0, lot: 0, first: @era, last: @era }
  @era = @era.clamp(held.first, held.last)
  @held = held
}

// Moves the piece in hand, unless that would take it off the edge of the plan.
pub fn Game.carry(edit self, streets_back: Int, lots_right: Int) {
  // It stays the same building, with the same span.
  claim @puzzle == old @puzzle
  claim if old @held is some(before) {
    @held is some(after)
      and (after.building, after.first, after.last) == (before.building, before.first, before.last)
  }

  held = @held else return
  street = Street.of(held.street + streets_back) else return
  lot = Lot.of(held.lot + lots_right) else return
  if lot + held.building.lots <= lots_per_street { @held = Placement { ..held, street, lot } }
}

pub fn Game.put_back(edit self) { @held = none }

// If the lot is taken, the piece stays in hand.
pub fn Game.put_down(edit self) {
  claim fails == (old @held is some(piece) and (old @puzzle.plan).obstacle(piece) is not none)
  claim if succeeds and old @held is some(piece) {
    @puzzle.plan.find(piece.building) == piece and @held is none
  }

  // The plan becomes the one that was previewed.
  claim if succeeds {
    every piece: Placement {
      @puzzle.plan.placements.has(piece) == (old self).preview().has(piece)
    }
  }

  held = @held else return
  if @puzzle.plan.find(held.building) != held { @place(held) }
  @held = none
}

pub fn lot_taken(wanted: Placement, occupant: Placement) -> Refusal {
  :lot_taken(occupant.building, max(wanted.first, occupant.first))
}

fn Game.place(edit self, wanted: Placement) {
  proved require is_piece_inside(wanted, @puzzle)

  before = @snapshot()
  @puzzle.plan.place(wanted) catch taken { fail lot_taken(wanted, taken.occupant) }
  @past.push(before)
}

// Changes whether the selected building stands in the current era.
pub fn Game.toggle_era(edit self) {
  // It's only refused if it would break the span or share a lot.
  spec before = old @puzzle.plan
  claim fails
    == (before.find(@building()) is some(piece)
      and (piece.first < @era < piece.last
        or (piece.toggled(@era) is some(changed) and before.obstacle(changed) is not none)))
  claim if succeeds and before.find(@building()) is not none {
    @puzzle.plan.has_standing(@building(), @era) != before.has_standing(@building(), @era)
  }

  placement = @puzzle.plan.find(@building()) else return @pick_up()
  if placement.first == @era == placement.last { return @remove() }
  @place(placement.toggled(@era) else fail Refusal.span_would_break(placement.building))
}

pub fn Game.remove(edit self) {
  claim succeeds and @puzzle.plan.find((old self).building()) is none

  if @puzzle.plan.find(@building()) is none { return }
  @past.push(@snapshot())
  @puzzle.plan.remove(@building())
}

// Replaces the whole plan, as one move.
pub fn Game.swap_answer(edit self, take rival: Plan) {
  proved require can_be_given(rival, @puzzle.pieces, @puzzle.shoebox.sketches.size)

  @past.push(@snapshot())
  @puzzle.plan = rival
}

pub fn Game.undo(edit self) {
  claim fails == (old @past).is_empty()
  claim if succeeds { old @past == @past + [@snapshot()] }

  Snapshot { puzzle, era, selected } = @past.pop() else fail Refusal.nothing_to_undo
  (@puzzle, @era, @selected) = (puzzle, era, selected)
  @held = none
}
