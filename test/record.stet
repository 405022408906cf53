// Solves a capital in the built program, PROGRAM, and times the keys of its record. Of the boxes
// that can come up at random, this is among those whose searches take longest.
import exec
import settings
import extra/tui
import ./watching { press, read_to_end, send, wait_for }

const solution = [
  "RR<RR<RRR<",             // the order
  "RR\rRRR\r",              // the chapel
  "DLLLLL\rUURRR\rRRRRR ",  // the flats
  "DLL\rRRR\rR ",           // the hotel
  "DLLLLL\rURRRR\rRR ",     // the inn
  "DLL\rR\rRRRRRRR ",       // the kiln
  "DLLLLL\rUUR\rRRRRR ",    // the market
  "DLLLLLL\rUU\r",          // the offices
  "DRR\rUU\rRRRR ",         // the shed
  "DLLLLL\rRRR\r",          // the silo
  "DRRRR\rU\r",             // the station
  "DLLLLLL\rU\rR ",         // the theater
  "DL\rURR\rRRRR ",         // the works
]

const pieces = 12
const years = [1900, 1914, 1928, 1942, 1957, 1971, 1985, 2000]

fn main() {
  program = settings.program("PROGRAM") else panic("PROGRAM isn't set")
  options = exec.Start {
    input: :terminal,
    output: :terminal,
    rows: 24,
    columns: 80,
    input_permit: exec.any_input(),
  }

  :started(child) = exec.start("{program} capital 7087", options) else panic("it didn't start")
  terminal = Exec.stream(child, :input) else panic("it has no terminal")
  var screen = tui.Pane.new(80, 24, 0)
  wait_for(terminal, edit screen, "Sketch A, dated 1900")
  send(terminal, solution.join(""))
  wait_for(terminal, edit screen, "Solved! 8 of 8 match")
  press(terminal, edit screen, "r{"L".repeat(years.size)}", "0 right, 0 wrong")

  // A reply and both swaps are tried in every year. The arrow after them shows that they're done.
  for _ in 0..pieces {
    for year in years[1..] {
      press(terminal, edit screen, "c \rR", "Your plan for {year}")
    }

    press(terminal, edit screen, "c \rD{"L".repeat(years.size)}", "Your plan for 1900")
  }

  wait_for(terminal, edit screen, "wrong, 0 left")
  press(terminal, edit screen, "r", "Solved! 8 of 8 match")
  send(terminal, "q")
  read_to_end(terminal)
  if not exec.wait_for_end(child) is :exited(0) { panic("it didn't end cleanly") }
}
