// Solves a capital in the built program, PROGRAM, and times the keys of its record. Of the boxes
// that can come up at random, this is among those whose searches take longest.
import ./watching { program, start }

const solution = [
  "RR<RR<RRR<",             // the order
  "RR\rRRR\r",              // the chapel
  "DLLLLL\rUURRR\rRRRRR ",  // the flats
  "DLL\rRRR\rR ",           // the hotel
  "DLLLLL\rURRRR\rRR ",     // the inn
  "DLL\rR\rRRRRRRR ",       // the kiln
  "DLLLLL\rUUR\rRRRRR ",    // the market
  "DLLLLLL\rUU\r",          // the offices
  "DRR\rUU\rRRRR ",         // the shed
  "DLLLLL\rRRR\r",          // the silo
  "DRRRR\rU\r",             // the station
  "DLLLLLL\rU\rR ",         // the theater
  "DL\rURR\rRRRR ",         // the works
]

const pieces = 12
const years = [1900, 1914, 1928, 1942, 1957, 1971, 1985, 2000]

fn main() {
  var game = start("{program()} capital 7087")
  game.send(solution.join(""))
  game.wait_for("Solved! 8 of 8 match")
  game.press("r{"L".repeat(years.size)}", "0 right, 0 wrong")

  // A reply and both swaps are tried in every year. The arrow after them shows that they're done.
  for _ in 0..pieces {
    for year in years[1..] { game.press("c \rR", "Your plan for {year}") }

    game.press("c \rD{"L".repeat(years.size)}", "Your plan for 1900")
  }

  game.wait_for("wrong, 0 left")
  game.press("r", "Solved! 8 of 8 match")
  game.send("q")
  game.wait_for_exit(0)
}
