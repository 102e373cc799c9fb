// What the screen shows, and what each key does.
import extra/term_ui as ui
import extra/tui
import ./app { App, beat_length }
import ./graph
import ./instruments
import ./pace { Pace }
import ./pages
import ./palette
import ./scene
import ./shift { Shift }
import ./trial { Command }
import ./verdict

// The smallest terminal that shows the whole machine, in columns and rows.
const needed_size = (80, 24)

fn command_for(key: tui.Key) -> Command? {
  match key {
    :up | :char('w' | 'W') => :drive(:press)
    :char(' ') => :drive(:hold)
    :down | :char('s' | 'S') => :drive(:back_off)
    :left | :char('a' | 'A') => :lean_back
    :right | :char('d' | 'D') => :lean_forward
    else => none
  }
}

fn is_letter_pressed(letter: Char) -> Bool {
  ui.is_pressed(:char(letter)) or ui.is_pressed(:char(letter.upper_ascii()))
}

fn handle_keys(edit app: App) {
  if app.mode is :asking and is_letter_pressed('y') { ui.quit() }
  if is_letter_pressed('q') {
    if app.is_mid_shift() { app.ask_to_quit() } else { ui.quit() }
  }

  if is_letter_pressed('p') { app.pause_or_play_on() }
  if is_letter_pressed('n') { app.start_next_shift() }
  if is_letter_pressed('f') { app.hurry() }
  if ui.is_pressed(:enter) { app.confirm() }
  ui.on_event(event => {
    // This key is passed on, so that term_ui goes on to suspend the program.
    if event is :key(:char('z'), :ctrl) { app.pause() }
    :key(key, :plain) = event else return false
    command = command_for(key) else return false
    app.obey(command)
    true
  })
}

fn show_machine(shift: Shift, quota: Size?, is_hurrying: Bool, columns: Size) {
  instruments.show_header(shift, quota)
  ui.row(height: :fill, gap: 1, padding: (1, 0), () => {
    ui.canvas(width: :weighted(5), draw: (edit screen) => scene.draw(edit screen, shift))
    ui.canvas(width: :weighted(4), draw: (edit screen) => graph.draw(edit screen, shift.trial))
  })

  if shift.trial.outcome is some(outcome) {
    verdict.show(shift.trial, outcome)
    ui.label(if shift.can_move_on() { " Enter move on  Q quit" } else { "" }, style: palette.faint)
  } else {
    instruments.show_gauges(shift.trial, is_hurrying, columns)
    orders = if shift.trial.ram.drive is :lift {
      ""
    } else {
      "↑ press  Space hold  ↓ back off  ← → lean  Enter sell  "
    }

    ui.label(" {orders}P pause  Q quit", style: palette.faint)
  }
}

// This runs again after every key or timer, so change the state only inside a handler, or in a way
// that can be repeated. `size` is the terminal's own, since the one from `ui.with_size` is still
// the old one for a beat that falls due at a resize.
pub fn update(edit app: App, size: (Int, Int)) {
  // The game moves on by one beat at most, and only when a timer of 50 ms has gone off.
  claim before App.play_beat(_) { ui.every(_, 50ms) returned true }
  claim App.play_beat.calls.size <= 1

  // And then only if it needn't wait for the screen.
  claim before App.play_beat(_) { last Pace.take_turn returned :play }

  // So only time can add to a warning.
  claim if App.play_beat never called { app.warnings == old app.warnings }

  // Only F starts a hurry.
  claim if app.is_hurrying and not old app.is_hurrying { App.hurry called }
  claim before App.hurry(_) { is_letter_pressed('f') returned true }

  // Nothing happens to a shift in a terminal that's too small, and it isn't left running.
  claim app.has_room == (size.0 >= 80 and size.1 >= 24)
  claim if size.0 < 80 or size.1 < 24 { identical(app.shift, old app.shift) }

  // In the middle of a shift, it quits only if the question was already up.
  claim before ui.quit() {
    old app.mode is :opening | :asking or old app.shift.stage is :over
  }

  app.set_room(size.0 >= needed_size.0 and size.1 >= needed_size.1)
  if not app.is_running() { Pace.rest() }
  handle_keys(edit app)
  if app.is_running() and ui.every("beat", beat_length) {
    match Pace.take_turn(Clock.monotonic()) {
      :play => app.play_beat()
      :wait => {}
      :pause => app.pause()
    }
  }
}

// `is_file_lost` says that a career's file is gone or changed.
pub fn draw(app: App, size: (Int, Int), is_file_lost: Bool) {
  claim ui.quit never called

  match app.mode {
    _ if not app.has_room => pages.show_notice(app, needed_size, size, is_file_lost)
    :opening | :paused => pages.show_instructions(app)
    :asking => pages.show_question(app, is_file_lost)
    :playing if app.shows_report() => pages.show_report(app)
    :playing => ui.with_size((columns, _) => {
      show_machine(app.shift, app.quota(), app.is_hurrying, columns)
    })
  }
}
