// The street plan: where each building stood, and when.
import ./buildings { Building }

pub const street_count = 3
pub const lots_per_street = 5

// Street 0 is the nearest to the window.
pub type Street = Int where 0 <= it < street_count

// Lots are counted from the left.
pub type Lot = Int where 0 <= it < lots_per_street

// One of the years in which a sketch was drawn. Era 0 is the oldest.
pub type Era = Size

// A building stands from `first` to `last`, including both. `lot` is the leftmost of its lots.
pub data Placement { building: Building, street: Street, lot: Lot, first: Era, last: Era }
  where first <= last and lot + building.lots <= lots_per_street

pub fn Placement.stands_in(self, era: Era) -> Bool { @first <= era <= @last }

pub fn Placement.covers(self, street: Int, lot: Int) -> Bool {
  @street == street and @lot <= lot < @lot + @building.lots
}

// Returns true if the two need the same lot at the same time.
pub fn Placement.clashes_with(self, other: Placement) -> Bool {
  @street == other.street
    and max(@lot, other.lot) < min(@lot + @building.lots, other.lot + other.building.lots)
    and max(@first, other.first) <= min(@last, other.last)
}

// Adds an era to the span, with any that lie between, or takes it off if it's at one end. Returns
// none if that would leave a gap in the span, or leave nothing.
pub fn Placement.toggled(self, era: Era) -> Placement? {
  claim (result is none) == (@first < era < @last or @first == era == @last)
  claim if result is some(changed) { changed.stands_in(era) != @stands_in(era) }

  // The building stays where it is, and no other era is lost, or gained without need.
  claim if result is some(changed) {
    changed.building == @building
      and changed.street == @street
      and changed.lot == @lot
      and min(@first, era) <= changed.first
      and changed.last <= max(@last, era)
      and every other in @first..=@last { other == era or changed.stands_in(other) }
  }

  if not @stands_in(era) {
    Placement { ..self, first: min(@first, era), last: max(@last, era) }
  } else if era == @first < @last {
    Placement { ..self, first: era + 1 }
  } else if @first < @last == era {
    Placement { ..self, last: era - 1 }
  } else {
    none
  }
}

pub type Plan { pub readonly placements: List<Placement> = [] }
  // A building has one place and one span, and has its lots to itself for all of that span.
  claim every a in @placements {
    every b in @placements {
      a == b or (a.building != b.building and not a.clashes_with(b))
    }
  }

  // Nor is it listed twice.
  claim @placements.all_distinct(placement => placement.building)

pub data LotTaken { occupant: Placement }

pub fn Plan.new() -> Plan {
  claim result.placements.is_empty()

  Plan {}
}

pub fn Plan.of(take placements: List<Placement>) -> Plan {
  require every later in 0..placements.size {
    every earlier in 0..later {
      placements[earlier].building != placements[later].building
        and not placements[earlier].clashes_with(placements[later])
    }
  }

  claim result.placements == old placements

  Plan { placements }
}

pub fn Plan.find(self, building: Building) -> Placement? {
  claim if result is some(found) { found.building == building and @placements.has(found) }
  claim every placement in @placements { placement.building != building or result == placement }

  @placements.first_where(placement => placement.building == building)
}

pub spec fn Plan.has_standing(self, building: Building, era: Era) -> Bool {
  @find(building) is some(piece) and piece.stands_in(era)
}

// Returns another building that's in the way of this placement.
pub fn Plan.obstacle(self, wanted: Placement) -> Placement? {
  @placements.first_where(other => other.building != wanted.building and other.clashes_with(wanted))
}

// Puts a building on the plan, or moves it if it's already there.
pub fn Plan.place(edit self, wanted: Placement) {
  claim fails == any other in old @placements {
    other.building != wanted.building and other.clashes_with(wanted)
  }

  claim if fails { @placements == old @placements } else { @placements.has(wanted) }
  claim every other in old @placements {
    other.building == wanted.building or @placements.has(other)
  }

  // It adds nothing else.
  claim every other in @placements { other == wanted or (old @placements).has(other) }

  if @obstacle(wanted) is some(occupant) { fail LotTaken { occupant } }
  @remove(wanted.building)
  @placements.push(wanted)
}

pub fn Plan.remove(edit self, building: Building) {
  // That building goes, the others stay as they were, and nothing is added.
  claim every other in old @placements { @placements.has(other) == (other.building != building) }
  claim every other in @placements { (old @placements).has(other) }

  @placements.retain(placement => placement.building != building)
}

// The rule as a player would put it, which doesn't depend on `clashes_with`.
pub proof fn one_building_to_a_lot(plan: Plan, street: Street, lot: Lot, era: Era) {
  claim every a in plan.placements {
    every b in plan.placements {
      if a.covers(street, lot) and a.stands_in(era) and b.covers(street, lot) and b.stands_in(era) {
        a == b
      }
    }
  }
}

// Buildings that clash really do need one lot in one era, so no fair placement is refused.
pub proof fn a_clash_is_real(a: Placement, b: Placement) {
  require a.clashes_with(b)
  claim a.covers(a.street, max(a.lot, b.lot)) and b.covers(a.street, max(a.lot, b.lot))
  claim a.stands_in(max(a.first, b.first)) and b.stands_in(max(a.first, b.first))
}
