// Presses Ctrl-C in the built program, PROGRAM, and checks what's left on the terminal. A line
// that was printed before the terminal was put back would be gone.
import exec
import settings
import tasks
import extra/tui
import ./watching { send, wait_for }

fn main() {
  program = settings.program("PROGRAM") else panic("PROGRAM isn't set")
  options = exec.Start {
    input: :terminal,
    output: :terminal,
    error: :terminal,
    rows: 24,
    columns: 80,
    input_permit: exec.any_input(),
  }

  :started(child) = exec.start("{program} town 7", options) else panic("it didn't start")
  terminal = Exec.stream(child, :input) else panic("it has no terminal")
  var screen = tui.Pane.new(80, 24, 0)
  wait_for(terminal, edit screen, "Sketch A, dated 1900")
  send(terminal, "\r\r\x03")
  while tasks.limit_waits(10s, () => terminal.next()) is some(output) { _ = screen.push(output) }

  left = screen.frame(0).text()
  if left.trim() != "To get this box again, start with `town 7`." { panic("it left {left}") }
  if not exec.wait_for_end(child) is :exited(130) { panic("it didn't exit with 130") }
}
