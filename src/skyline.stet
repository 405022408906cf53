// What can be seen from the window. The view has no perspective, so the only sign of which street a
// building is on is what it hides, and what hides it.
import ./buildings { Building, lot_width }
import ./plan { Era, Lot, Placement, Plan, lots_per_street }

pub const width = lots_per_street * lot_width
pub const height = 8
pub const spot_count = width * height

// One character's place in a picture, counted along each row from the bottom left.
pub type Spot = Int where 0 <= it < spot_count

// A character of a building. It doesn't say where the building stands.
pub data Stroke { building: Building, glyph: Char }

// What's at each spot, where none is open sky.
pub type Picture = List<Stroke?> where it.size == spot_count

// Returns what a building on this lot would show at a spot, if nothing hid it.
pub fn stroke_at(building: Building, lot: Lot, spot: Spot) -> Stroke? {
  // A building is only ever drawn above its own lots.
  claim if result is some(stroke) {
    stroke.building == building and lot <= spot % width / lot_width < lot + building.lots
  }

  Stroke { building, glyph: try building.glyph(spot % width - lot * lot_width, spot / width) }
}

pub spec fn fills(placement: Placement, era: Era, spot: Spot) -> Bool {
  placement.stands_in(era) and stroke_at(placement.building, placement.lot, spot) is not none
}

pub fn seen_at(placements: [Placement], era: Era, spot: Spot) -> Stroke? {
  // There's sky just where no building is, and anywhere else the nearest one shows.
  claim (result is none) == every placement in placements { not fills(placement, era, spot) }
  claim result is none or any shown in placements {
    fills(shown, era, spot)
      and result == stroke_at(shown.building, shown.lot, spot)
      and every other in placements { not fills(other, era, spot) or shown.street <= other.street }
  }

  nearest = try placements
    .filter(each => each.stands_in(era) and stroke_at(each.building, each.lot, spot) is not none)
    .min_by(each => each.street)
  stroke_at(nearest.building, nearest.lot, spot)
}

pub fn draw(placements: [Placement], era: Era) -> Picture {
  claim every spot in 0..spot_count { result[spot] == seen_at(placements, era, spot) }

  List.filled_by(spot_count, spot => seen_at(placements, era, spot))
}

pub fn shows(picture: Picture, building: Building) -> Bool {
  claim result == any spot in 0..spot_count { picture[spot]?.building == building }

  picture.any(stroke => stroke?.building == building)
}

// The rule from the side of one building: it shows wherever it stands, unless another one hides it
// from a nearer street. So there's never a tie, and the order of placing makes no difference.
pub proof fn only_the_nearer_hide(town: Plan, piece: Placement, era: Era, spot: Spot) {
  require town.placements.has(piece) and fills(piece, era, spot)
  claim (seen_at(town.placements, era, spot) == stroke_at(piece.building, piece.lot, spot))
    == every other in town.placements {
      not fills(other, era, spot) or piece.street <= other.street
    }
}

// A plan's buildings look the same in whatever order they're listed.
pub proof fn order_makes_no_difference(town: Plan, listed: [Placement], era: Era, spot: Spot) {
  require every piece: Placement { town.placements.has(piece) == listed.has(piece) }
  claim seen_at(town.placements, era, spot) == seen_at(listed, era, spot)
}

// The building that shows at a spot is on a nearer street than any other that fills it.
pub proof fn the_rest_are_behind(
  town: Plan,
  era: Era,
  spot: Spot,
  shown: Building,
  other: Building,
) {
  require seen_at(town.placements, era, spot)?.building == shown
  claim town.find(shown) is some(front)
    and fills(front, era, spot)
    and seen_at(town.placements, era, spot) == stroke_at(shown, front.lot, spot)
    and if other != shown and town.find(other) is some(back) and fills(back, era, spot) {
      front.street < back.street
    }
}

// Taking years off a building's span changes nothing in a year where it stays, or wasn't seen.
pub proof fn unseen_years_can_go(
  town: Plan,
  trimmed: Plan,
  was: Placement,
  now: Placement,
  era: Era,
  spot: Spot,
) {
  require town.placements.has(was), trimmed.placements.has(now)
  require (now.building, now.street, now.lot) == (was.building, was.street, was.lot)
  require was.first <= now.first, now.last <= was.last
  require every other: Placement {
    other.building == was.building or town.placements.has(other) == trimmed.placements.has(other)
  }

  require now.stands_in(era) or seen_at(town.placements, era, spot)?.building != was.building
  claim seen_at(trimmed.placements, era, spot) == seen_at(town.placements, era, spot)
}
