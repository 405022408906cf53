// These tests run the real main on a fake terminal. Time is simulated, so waiting takes no time.
import sockets { FakeSignals }
import system { FakeEnv, FakeLog, FakeStdin, FakeStdout }
import unix { FakeStderr, FakeTerminal }
import extra/tui

with Env = FakeEnv.new(),
  Log = FakeLog.new(),
  Signals = FakeSignals.new(),
  Stderr = FakeStderr {},
  Stdin = FakeStdin { input: [], stays_open: true },
  Stdout, Console = FakeStdout.new(),
  Terminal = FakeTerminal.new()

// What the program showed just before it gave the terminal back.
fn last_screen() -> Text {
  output = Stdout.out
  var pane = tui.Pane.new(80, 24, 0)
  _ = pane.push(output.cut_bytes("\x1b[?1049l").0)
  pane.frame(0).text()
}

test "q quits, and the terminal is put back" {
  // If the q were lost, the program would rightly keep running.
  run_as_written()
  Stdin.after(1s, " ")  // This closes the help.
  Stdin.after(2s, "q")
  expect main() == 0 and Terminal.mode is :normal
  expect Stderr.bytes.is_empty() and Log.lines.is_empty()
  expect Stdout.out.contains("Village, box") and Stdout.out.contains("Press any key.")
}

test "started in a window that's too small, it shows no help, and one q quits" {
  run_as_written()
  (Terminal.columns, Terminal.rows) = (70, 20)
  Stdin.after(1s, each("q", " q"))
  Stdin.after(2s, "\x03")  // This ends the test if the q didn't.
  expect main() == 0
  expect last_screen().contains("q quits.") and not Stdout.out.contains("Skylines")
}

test "q and y quit a game with moves after its window has shrunk" {
  run_as_written()
  Env.arguments = ["village", "1"]
  Stdin.after(1s, "\r\r")
  Terminal.after(2s, 60, 20)
  Signals.after(2s, :winch)
  Stdin.after(3s, "q")
  Stdin.after(4s, "y")
  expect main() == 0
  expect last_screen().contains("q quits.") and Stdout.out.contains("saved.")
}

test "Ctrl-C isn't a success" {
  run_as_written()
  (Terminal.columns, Terminal.rows) = each((80, 24), (70, 20))
  Stdin.after(1s, "\x03")
  expect main() == 130
}

test "Ctrl-C says how to get the box again" {
  run_as_written()
  Env.arguments = ["town", "7"]
  Stdin.after(1s, "\x03")
  expect main() == 130 and Terminal.mode is :normal
  expect Stderr.bytes.utf8() == "To get this box again, start with `town 7`.\n"
}

// The level and the number in the last title that was drawn, as the command line takes them.
fn box_shown() -> Text {
  output = Stdout.out.utf8_lossy()
  name = output.split_text(" · ").filter(part => part.first_bytes(20).contains(", box ")).last()
    else panic("there was no title")
  [level, _, number, ..] = name.words().list() else panic("the title names no box")
  "{level.trim_suffix(",").lower_ascii()} {number}"
}

test "after n, Ctrl-C names the box that was opened" {
  run_as_written()
  Env.arguments = ["town", "7"]
  Stdin.after(1s, "n3")
  Stdin.after(2s, "\x03")
  expect main() == 130 and box_shown().starts_with("city ")
  expect Stderr.bytes.utf8() == "To get this box again, start with `{box_shown()}`.\n"
}

test "whatever is open, and in any window, Ctrl-C names the random box that was being played" (
  choices: List<u8>,
  shrinks: Bool,
) {
  set_time_limit(120s)
  run_as_written()
  Env.arguments = ["village"]

  // The first keys make a move, so that q asks and doesn't quit.
  keys = ["\r", "\t", "h", "?", "n", "n1\r\r", "n2\r\r", "q", "\x1b[C"]
  Stdin.after(1s, "\r\r")
  for at, choice in choices.first_items(6) { Stdin.after(2s + 1s * at, keys[choice % keys.size]) }
  if shrinks {
    Terminal.after(9s, 60, 20)
    Signals.after(9s, :winch)
  }

  Stdin.after(10s, "\x03")
  expect main() == 130 and Terminal.mode is :normal
  expect Stderr.bytes.utf8() == "To get this box again, start with `{box_shown()}`.\n"
}

test "the terminal is put back after SIGTERM" {
  run_as_written()  // If the signal were lost, the program would rightly keep running.
  Signals.after(1s, :term)
  _ = main()
  expect Terminal.mode is :normal and Signals.exit_signal == :term
  expect Stderr.bytes.is_empty()
}

test "it says so if there's no terminal" {
  Terminal.attached = false
  expect main() == 1 and Log.lines.any(line => line.contains("can't use the terminal"))
}

test "the command line chooses the puzzle" {
  run_as_written()
  Env.arguments = ["city", "42"]
  Stdin.after(1s, "q")
  expect main() == 0 and Stdout.out.contains("City, box 42")
}

test "a level or a box that doesn't exist is refused" {
  (level, box) = each(("hamlet", "1"), ("city", "0"))
  Env.arguments = [level, box]
  expect main() == 2
}

// This answer was worked out by hand, from the screen.
test "a dealt box is played to the end" {
  run_as_written()
  Env.arguments = ["town", "2"]
  moves = [
    "\tRR>>\t",         // Sketch C is the last.
    "L\rU\rL ",         // the clock
    "DR\rURRRR\rR ",    // the flats
    "DLLL\rURRR\rR ",   // the hotel
    "DRR\rRRR\rLLLL ",  // the kiln
    "D\r\rRR ",         // the market
    "D\rRRRR\rRR ",     // the silo
    "DL\rUURRR\rLLL ",  // the works, which the hotel hides for two sketches
  ]
  var keys = moves.join("")
  for (name, code) in [("D", "\x1b[B"), ("L", "\x1b[D"), ("U", "\x1b[A"), ("R", "\x1b[C")] {
    keys = keys.replace(name, code)
  }

  Stdin.after(1s, keys)
  Stdin.after(10s, "q")
  expect main() == 0 and Stdout.out.contains("Solved! 5 of 5 match")
}
