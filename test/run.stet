// Types into the built program, PROGRAM, on a terminal of its own, and checks what it draws.
//
// Keep this to starting, a key or two and quitting. Test whole screens with a ui.Session.
import exec
import settings
import extra/tui
import ./watching { read_to_end, wait_for }

fn main() {
  program = settings.program("PROGRAM") else panic("PROGRAM isn't set")
  options = exec.Start {
    input: :terminal,
    output: :terminal,
    rows: 24,
    columns: 80,
    input_permit: exec.any_input(),
  }

  :started(child) = exec.start("{program} capital 1", options) else panic("it didn't start")
  terminal = Exec.stream(child, :input) else panic("it has no terminal")
  var screen = tui.Pane.new(80, 24, 0)
  wait_for(terminal, edit screen, "Sketch A, dated 1900")
  terminal.add("\x1b[C".bytes)
  wait_for(terminal, edit screen, "Sketch B, as 1914?")
  terminal.add("q".bytes)
  read_to_end(terminal)
  if not exec.wait_for_end(child) is :exited(0) { panic("it didn't end cleanly") }
}
