// Solves a capital in the built program, PROGRAM, with f for every span, and times those keys.
import ./watching { program, start }

const order = "RR<RR<RRR<"

// The keys that put each piece down for one year, and the status line once it's been fitted.
const pieces = [
  ("RR\rRRR\r", "Your Chapel: built 1971-1985"),
  ("DLLLLL\rUURRR\r", "Your Flats: built 1900-1914"),
  ("DRRR\rRRR\r", "Your Hotel: built 1942-1957"),
  ("DLLLL\rURRRR\r", "Your Inn: already up in 1900"),
  ("D\rR\r", "Your Kiln: already up in 1900, still standing in 2000."),
  ("DRR\rUUR\r", "Your Market: built 1914-1928"),
  ("DL\rUU\r", "Your Offices: built 1900-1914"),
  ("DRR\rUU\r", "Your Shed: built 1928-1942"),
  ("DL\rRRR\r", "Your Silo: built 1914-1928"),
  ("DRRRR\rU\r", "Your Station: built 1971-1985"),
  ("DLLLLLL\rU\r", "Your Theater: already up in 1900"),
  ("D\rURR\r", "Solved! 8 of 8 match"),
]

fn main() {
  var game = start("{program()} capital 7087")
  game.send(order)
  for (keys, story) in pieces { game.press("{keys}f", story) }
  game.send("q")
  game.wait_for_exit(0)
}
