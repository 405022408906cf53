// Types into the built program, PROGRAM, on a terminal of its own, and checks what it draws.
//
// Keep this to starting, a key or two and quitting. Test whole screens with a ui.Session.
import ./watching { program, start }

fn main() {
  var game = start("{program()} capital 1")
  game.send("R")
  game.wait_for("Sketch B, as 1914?")
  game.send("q")
  game.wait_for_exit(0)
}
