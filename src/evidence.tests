import ./lane

fn lane_sketches() -> List<Sketch> { lane.answered([]).shoebox.sketches }

test "a building behind another is unknown, and one that would show against the sky is absent" {
  // In the last sketch the kiln, which is taller, stands where the inn did.
  expect findings(lane_sketches(), :inn) == [:seen, :unknown, :seen, :unknown]
  expect findings(lane_sketches(), :kiln) == [:absent, :unknown, :absent, :seen]
  expect findings(lane_sketches(), :silo) == [:seen, :seen, :absent, :absent]
}

test "a building that's never seen is absent only if it could hide nowhere" {
  expect findings(lane_sketches(), :flats) == [:absent, :unknown, :absent, :absent]
}

test "only a proven absence makes a gap" {
  expect find_gap([:seen, :unknown, :seen]) is none
  expect find_gap([:absent, :seen, :seen, :absent]) is none
  expect find_gap([]) is none
  expect find_gap([:seen, :unknown, :absent, :seen]) == Gap { before: 0, absent: 2, after: 3 }
}
