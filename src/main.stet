// chairs [--seed N]
//
// Plays The Chair Testing Machine on the terminal until the player quits.
import cli
import io
import screen_io { ScreenIo }
import terminal
import extra/term_ui as ui
import ./app { App }
import ./view

// Lower a mechanical sitter onto flawed chairs, and back off just before they break.
data Options {
  seed: u64?,  // play the shift with this number, which always has the same chairs
}

Options is cli.Cli { seed as "--seed N" }

// A random shift gets a number that's short enough to pass on to a friend.
const random_shifts = 1_000_000

// How long the program has to finish after a signal such as SIGTERM.
const time_to_stop = 5s

// Takes over the terminal, runs the view until it ends, and then puts the terminal back.
fn run_on_screen(edit app: App) -> ui.Ending {
  (ending, received) = terminal.full_screen(time_to_stop, screen => with ScreenIo = screen.io() {
    options = ui.Options { uses_mouse: false }
    ui.run(edit app, options, (edit draft, edit provider) => with ui.View = edit provider {
      size = ScreenIo.size()
      view.update(edit draft, size)
      view.draw(draft, size)
    })
  })

  // If a signal stopped the program, it exits by that signal once main has returned.
  if received is some(signal) { Signals.exit_with_signal(signal) }
  ending
}

fn main() -> u8 {
  options = cli.read<Options>("chairs") catch e { return cli.report(e) }
  var app = App(options.seed else u64(Random.below(random_shifts)))
  ending = run_on_screen(edit app) catch e {
    return io.report(1, "chairs: can't use the terminal: {e}")
  }

  match ending {
    :quit => 0
    :interrupted => 130  // as a shell reports Ctrl-C
  }
}
