// What the scripts share.
import net
import tasks
import extra/tui

// Plays the program's output on `screen`, which is a terminal emulator, until that shows `text`.
pub fn wait_for(terminal: net.Conn, edit screen: tui.Pane, text: Str) {
  while not screen.frame(0).text().contains(text) {
    output = tasks.limit_waits(10s, () => terminal.next()) catch _ { none }
    _ = screen.push(output else panic("it didn't show {text}, but {screen.frame(0).text()}"))
  }
}

// The program can't end while the terminal's buffer is full.
pub fn read_to_end(terminal: net.Conn) {
  while tasks.limit_waits(10s, () => terminal.next()) is not none {}
}
