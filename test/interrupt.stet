// Presses Ctrl-C in the built program, PROGRAM, and checks what's left on the terminal. A line
// that was printed before the terminal was put back would be gone.
import ./watching { program, start }

fn main() {
  var game = start("{program()} town 7")
  game.send("\r\r\x03")
  game.wait_for_exit(130)

  left = game.shown()
  if left.trim() != "To get this box again, start with `town 7`." { panic("it left {left}") }
}
