// Runs the built program on a terminal of its own, for the scripts to share.
import exec
import net
import settings
import tasks
import extra/tui

// `screen` is a terminal emulator, on which the program's output is played.
pub type Running { child: exec.Child, terminal: net.ConnId, screen: tui.Pane }

pub fn program() -> exec.Command { settings.program("PROGRAM") else panic("PROGRAM isn't set") }

// Returns once the desk is showing.
pub fn start(command: exec.Command) -> Running {
  options = exec.Start {
    input: :terminal,
    output: :terminal,
    error: :terminal,
    rows: 24,
    columns: 80,
    input_permit: exec.any_input(),
  }

  :started(child) = exec.start(command, options) else panic("it didn't start")
  terminal = Exec.stream(child, :input) else panic("it has no terminal")
  var game = Running { child, terminal, screen: tui.Pane.new(80, 24, 0) }
  game.wait_for("Sketch A, dated 1900")
  game
}

pub fn Running.shown(self) -> Text { @screen.frame(0).text() }

pub fn Running.wait_for(edit self, text: Str) {
  while not @shown().contains(text) {
    output = tasks.limit_waits(10s, () => @terminal.next()) catch _ { none }
    _ = @screen.push(output else panic("it didn't show {text}, but {@shown()}"))
  }
}

// L, R, U and D stand for the arrows.
pub fn Running.send(self, keys: Str) {
  var codes = Text(keys)
  for (name, code) in [("D", "\x1b[B"), ("L", "\x1b[D"), ("U", "\x1b[A"), ("R", "\x1b[C")] {
    codes = codes.replace(name, code)
  }

  @terminal.add(codes.bytes)
}

const time_for_a_key = 500ms

// Panics unless these keys, all together, show `text` within the time that one key may take.
pub fn Running.press(edit self, keys: Str, text: Str) {
  sent_at = Clock.monotonic()
  @send(keys)
  @wait_for(text)
  taken = Clock.monotonic() - sent_at
  if taken >= time_for_a_key { panic("it took {taken} to show {text}") }
}

// This reads the rest of the output first, since the program can't end while the terminal's buffer
// is full.
pub fn Running.wait_for_exit(edit self, code: Int) {
  while tasks.limit_waits(10s, () => @terminal.next()) is some(output) { _ = @screen.push(output) }
  if not (exec.wait_for_end(@child) is :exited(actual) and actual == code) {
    panic("it didn't exit with {code}")
  }
}
