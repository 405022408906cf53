// skylines [LEVEL [BOX]]
//
// Plays Skylines Out of Order on the terminal.
import cli
import io
import screen_io { ScreenIo }
import terminal
import extra/term_ui as ui
import ./app { App }
import ./deal { BoxNumber, Level }
import ./view
import ./words

// Sort undated sketches of one view, and work out where each building stood and when.
data Options {
  level: Level?,    // village (the default), town, city or capital
  box: BoxNumber?,  // which puzzle of that level, instead of a random one
}

Options is cli.Cli { level as "LEVEL", box as "BOX" }

// How long the program has to finish after a signal such as SIGTERM.
const time_to_stop = 5s

const ui_options = ui.Options { uses_mouse: false, uses_alt: false }

// Takes over the terminal, runs the view until it ends, and then puts the terminal back.
fn run_on_screen(edit state: App) -> ui.Ending {
  (ending, received) = terminal.full_screen(time_to_stop, screen => with ScreenIo = screen.io() {
    ui.run(edit state, ui_options, (edit draft, edit provider) => with ui.View = edit provider {
      view.show(edit draft)
    })
  })

  if received is some(signal) {
    // The program exits by that signal once main has returned.
    Signals.exit_with_signal(signal)
  } else if ending is :interrupted {
    // Ctrl-C doesn't ask, so this may be the player's only note of a random box.
    io.print_error(words.way_back(state.level, state.number))
  }

  ending
}

fn main() -> u8 {
  options = cli.read<Options>("skylines") catch e { return cli.report(e) }
  var state = App.new(options.level else :village, options.box else app.random_box())

  // Someone who asks for a level has probably played before.
  if options.level is none { state.dialog = :help }
  ending = run_on_screen(edit state) catch e {
    return io.report(1, "skylines: can't use the terminal: {e}")
  }

  match ending {
    :quit => 0
    :interrupted => 130  // as a shell reports Ctrl-C
  }
}
