// chairs [--seed N] [--career FILE]
//
// Plays The Chair Testing Machine on the terminal until the player quits.
import cli
import io
import screen_io { ScreenIo }
import terminal
import extra/term_ui as ui
import ./app { App, Progress }
import ./career_file { CareerFile }
import ./pace { PacedScreen }
import ./view

// Lower a mechanical sitter onto flawed chairs, and back off just before they break.
data Options {
  seed: u64?,         // play the shift with this number, which always has the same chairs
  career: cli.File?,  // start a career that's saved in this file, or carry on with it
}

Options is cli.Cli { seed as "--seed N", career as "--career FILE" }

// A random shift gets a number that's short enough to pass on to a friend.
const random_shifts = 1_000_000

// How long the program has to finish after a signal such as SIGTERM.
const time_to_stop = 5s

type Failure { message: LogLine }

// `saved` is what was last saved in the career's file, and `failure` is why a save has ended the
// game.
type State { app: App, saved: Progress?, failure: Failure? = none }

fn first_seed(options: Options) -> u64 { options.seed else u64(Random.below(random_shifts)) }

fn open_career(path: Path, options: Options) -> (CareerFile, Progress) {
  if io.exists(path) {
    if options.seed is not none { fail career_file.Problem.already_started }
  } else {
    // A file that was left by a failed start would refuse the same --seed at the next try.
    if not Terminal.is_terminal(:input) or not Terminal.is_terminal(:output) {
      fail terminal.NoTerminal {}
    }

    career_file.create(path, Progress { seed: first_seed(options) })
  }

  career_file.open(path)
}

fn save_changes(edit state: State, file: CareerFile) {
  claim identical(state.app, old state.app)
  claim if succeeds { state.saved == state.app.progress() }
  claim if state.saved != old state.saved {
    any CareerFile.save(_, last, written) returned _ {
      old state.saved == last and state.saved == written
    }
  }

  (some(saved), some(progress)) =
    (state.saved, state.app.progress()) else panic("a file is only opened for a career")
  if saved == progress { return }

  // A signal mustn't cut a save short.
  as_cleanup(() => file.save(saved, progress))
  state.saved = progress
}

// Fails if there's a career, and it isn't in its file.
fn check_career(app: App, file: CareerFile?) {
  claim if succeeds and file is not none {
    any CareerFile.check(_, found) returned _ { app.progress() == found }
  }

  career = file else return
  career.check(app.progress() else panic("a file is only opened for a career"))
}

fn show(edit state: State, file: CareerFile?) {
  // Nothing of a career is drawn until it has been saved.
  claim if file is not none and view.draw called { state.saved == state.app.progress() }
  claim before view.draw(_, _, _) { file is none or save_changes returned _ }

  // The question says what quitting will cost only if the career has just been found in its file.
  claim before view.draw(app, _, is_file_lost) {
    if app.mode is :asking { is_file_lost == not check_career returned _ }
  }

  if state.failure is not none { return }
  size = ScreenIo.size()
  view.update(edit state.app, size)
  if file is some(career) {
    save_changes(edit state, career) catch e {
      state.failure = Failure { message: "can't save the career: {e}" }
      return ui.quit()
    }
  }

  var is_file_lost = false
  if state.app.mode is :asking {
    check_career(state.app, file) catch _ { is_file_lost = true }
  }

  view.draw(state.app, size, is_file_lost)
}

fn run_view(edit state: State, file: CareerFile?) -> ui.Ending {
  options = ui.Options { uses_mouse: false }
  ending = with ScreenIo = PacedScreen {} {
    ui.run(edit state, options, (edit draft, edit provider) => with ui.View = edit provider {
      show(edit draft, file)
    })
  }

  pace.collect_answers()
  ending
}

// Takes over the terminal, runs the view until it ends, and then puts the terminal back.
fn run_on_screen(take app: App, file: CareerFile?) -> ui.Ending {
  // Quitting succeeds only if the career is found in its file once the game is over.
  claim if succeeds and result is :quit {
    after run_view returned _ { check_career returned _ }
  }

  var state = State { saved: app.progress(), app }
  (ending, received) = terminal.full_screen(time_to_stop, screen => with ScreenIo = screen.io() {
    run_view(edit state, file)
  }) catch e {
    fail Failure { message: "can't use the terminal: {e}" }
  }

  // If a signal stopped the program, it exits by that signal once main has returned.
  if received is some(signal) { Signals.exit_with_signal(signal) }
  if state.failure is some(failure) { fail failure }
  if ending is :quit {
    check_career(state.app, file) catch e {
      fail Failure { message: "the career isn't in its file: {e}" }
    }
  }

  ending
}

fn play(options: Options) -> ui.Ending {
  named = options.career else return run_on_screen(App(first_seed(options)), none)
  (file, progress) = open_career(named.path(), options) catch e {
    fail Failure { message: "can't play the career: {e}" }
  }

  run_on_screen(App.resume(progress), take file)
}

pub fn main() -> u8 {
  options = cli.read<Options>("chairs") catch e { return cli.report(e) }
  ending = play(options) catch failure { return io.report(1, "chairs: {failure.message}") }
  match ending {
    :quit => 0
    :interrupted => 130  // as a shell reports Ctrl-C
  }
}
