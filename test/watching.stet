// What the scripts share.
import net
import tasks
import extra/tui

// Plays the program's output on `screen`, which is a terminal emulator, until that shows `text`.
pub fn wait_for(terminal: net.Conn, edit screen: tui.Pane, text: Str) {
  while not screen.frame(0).text().contains(text) {
    output = tasks.limit_waits(10s, () => terminal.next()) catch _ { none }
    _ = screen.push(output else panic("it didn't show {text}, but {screen.frame(0).text()}"))
  }
}

// The program can't end while the terminal's buffer is full.
pub fn read_to_end(terminal: net.Conn) {
  while tasks.limit_waits(10s, () => terminal.next()) is not none {}
}

const time_for_a_key = 500ms

// L, R, U and D stand for the arrows.
pub fn send(terminal: net.Conn, keys: Str) {
  var codes = Text(keys)
  for (name, code) in [("D", "\x1b[B"), ("L", "\x1b[D"), ("U", "\x1b[A"), ("R", "\x1b[C")] {
    codes = codes.replace(name, code)
  }

  terminal.add(codes.bytes)
}

// Panics unless these keys, all together, show `text` within the time that one key may take.
pub fn press(terminal: net.Conn, edit screen: tui.Pane, keys: Str, text: Str) {
  start = Clock.monotonic()
  send(terminal, keys)
  wait_for(terminal, edit screen, text)
  taken = Clock.monotonic() - start
  if taken >= time_for_a_key { panic("it took {taken} to show {text}") }
}
