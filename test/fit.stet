// Solves a capital in the built program, PROGRAM, with f for every span, and times those keys.
import exec
import settings
import extra/tui
import ./watching { press, read_to_end, send, wait_for }

const order = "RR<RR<RRR<"

// The keys that put each piece down for one year, and the status line once it's been fitted.
const pieces = [
  ("RR\rRRR\r", "Your Chapel: built 1971-1985"),
  ("DLLLLL\rUURRR\r", "Your Flats: built 1900-1914"),
  ("DRRR\rRRR\r", "Your Hotel: built 1942-1957"),
  ("DLLLL\rURRRR\r", "Your Inn: already up in 1900"),
  ("D\rR\r", "Your Kiln: already up in 1900, still standing in 2000."),
  ("DRR\rUUR\r", "Your Market: built 1914-1928"),
  ("DL\rUU\r", "Your Offices: built 1900-1914"),
  ("DRR\rUU\r", "Your Shed: built 1928-1942"),
  ("DL\rRRR\r", "Your Silo: built 1914-1928"),
  ("DRRRR\rU\r", "Your Station: built 1971-1985"),
  ("DLLLLLL\rU\r", "Your Theater: already up in 1900"),
  ("D\rURR\r", "Solved! 8 of 8 match"),
]

fn main() {
  program = settings.program("PROGRAM") else panic("PROGRAM isn't set")
  options = exec.Start {
    input: :terminal,
    output: :terminal,
    rows: 24,
    columns: 80,
    input_permit: exec.any_input(),
  }

  :started(child) = exec.start("{program} capital 7087", options) else panic("it didn't start")
  terminal = Exec.stream(child, :input) else panic("it has no terminal")
  var screen = tui.Pane.new(80, 24, 0)
  wait_for(terminal, edit screen, "Sketch A, dated 1900")
  send(terminal, order)
  for (keys, story) in pieces { press(terminal, edit screen, "{keys}f", story) }
  send(terminal, "q")
  read_to_end(terminal)
  if not exec.wait_for_end(child) is :exited(0) { panic("it didn't end cleanly") }
}
