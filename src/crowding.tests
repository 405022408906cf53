// Finds a crowded lot, for other tests to share. It counts the buildings on each lot, so that it
// doesn't depend on how the game finds a clash.
import ./plan { Placement }

pub fn has_crowded_lot(town: [Placement], era: Int) -> Bool {
  lots = town
    .filter(piece => piece.first <= era <= piece.last)
    .flat_map(piece => List.filled_by(piece.building.lots, at => (piece.street, piece.lot + at)))
  Set.of(lots).size < lots.size
}
