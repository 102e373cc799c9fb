// chairs [--seed N] [--career FILE]
//
// Plays The Chair Testing Machine on the terminal until the player quits.
import cli
import io
import screen_io { ScreenIo }
import terminal
import extra/term_ui as ui
import ./app { App, Progress }
import ./career_file { CareerFile }
import ./career_game { CareerGame }
import ./pace { PacedScreen }
import ./view

// Lower a mechanical sitter onto flawed chairs, and back off just before they break.
data Options {
  seed: u64?,         // play the shift with this number, which always has the same chairs
  career: cli.File?,  // start a career that's saved in this file, or carry on with it
}

Options is cli.Cli { seed as "--seed N", career as "--career FILE" }

// A random shift gets a number that's short enough to pass on to a friend.
const random_shifts = 1_000_000

// How long the program has to finish after a signal such as SIGTERM.
const time_to_stop = 5s

type Failure { message: LogLine }

fn first_seed(options: Options) -> u64 { options.seed else u64(Random.below(random_shifts)) }

fn open_career(path: Path, options: Options) -> (CareerFile, Progress) {
  if io.exists(path) {
    if options.seed is not none { fail career_file.Problem.already_started }
  } else {
    // A file that was left by a failed start would refuse the same --seed at the next try.
    if not Terminal.is_terminal(:input) or not Terminal.is_terminal(:output) {
      fail terminal.NoTerminal {}
    }

    career_file.create(path, Progress { seed: first_seed(options) })
  }

  career_file.open(path)
}

// Takes over the terminal, runs passes of the game until it ends, and then puts the terminal back.
// Each pass is given the terminal's size.
fn run_on_screen<G: Copy + Owned>(
  edit game: G,
  run_pass: concurrent fn(edit G, edit ui.ViewProvider, (Int, Int)),
) -> ui.Ending {
  (ending, received) = terminal.full_screen(time_to_stop, screen => with ScreenIo = screen.io() {
    view_ending = with ScreenIo = PacedScreen {} {
      ui.run(edit game, ui.Options { uses_mouse: false }, (edit draft, edit provider) => {
        run_pass(edit draft, edit provider, ScreenIo.size())
      })
    }

    pace.collect_answers()
    view_ending
  }) catch e {
    fail Failure { message: "can't use the terminal: {e}" }
  }

  // If a signal stopped the program, it exits by that signal once main has returned.
  if received is some(signal) { Signals.exit_with_signal(signal) }
  ending
}

fn play_shifts(seed: u64) -> ui.Ending {
  var app = App(seed)
  run_on_screen(edit app, (edit draft, edit provider, size) => with ui.View = edit provider {
    view.update(edit draft, size)
    view.draw(draft, size, is_file_lost: false)
  })
}

fn play_career(path: Path, options: Options) -> ui.Ending {
  // Quitting succeeds only if the career is found in its file once the game is over.
  claim if succeeds and result is :quit {
    after run_on_screen returned _ { CareerGame.check returned _ }
  }

  (file, progress) = open_career(path, options) catch e {
    fail Failure { message: "can't play the career: {e}" }
  }

  var game = CareerGame(progress)
  ending = run_on_screen(edit game, (edit draft, edit provider, size) => {
    with ui.View = edit provider { draft.run_pass(file, size) }
  })

  if game.failure is some(message) { fail Failure { message } }
  if ending is :quit {
    game.check(file) catch e {
      fail Failure { message: "the career isn't in its file: {e}" }
    }
  }

  ending
}

fn play(options: Options) -> ui.Ending {
  match options.career {
    some(named) => play_career(named.path(), options)
    none => play_shifts(first_seed(options))
  }
}

pub fn main() -> u8 {
  options = cli.read<Options>("chairs") catch e { return cli.report(e) }
  ending = play(options) catch failure { return io.report(1, "chairs: {failure.message}") }
  match ending {
    :quit => 0
    :interrupted => 130  // as a shell reports Ctrl-C
  }
}
