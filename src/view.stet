// What the screen shows, and what each key does.
import extra/term_ui as ui
import extra/tui
import ./app { App }
import ./graph
import ./instruments
import ./pages
import ./palette
import ./ram { tick_length }
import ./scene
import ./shift { Shift }
import ./trial { Command }
import ./verdict

fn command_for(key: tui.Key) -> Command? {
  match key {
    :up | :char('w' | 'W') => :drive(:press)
    :char(' ') => :drive(:hold)
    :down | :char('s' | 'S') => :drive(:back_off)
    :left | :char('a' | 'A') => :lean_back
    :right | :char('d' | 'D') => :lean_forward
    else => none
  }
}

fn handle_keys(edit app: App) {
  if ui.is_pressed(:char('q')) or ui.is_pressed(:char('Q')) { ui.quit() }
  if ui.is_pressed(:char('p')) or ui.is_pressed(:char('P')) { app.toggle_pause() }
  if ui.is_pressed(:enter) { app.confirm() }
  ui.on_event(event => {
    :key(key, :plain) = event else return false
    command = command_for(key) else return false
    app.obey(command)
    true
  })
}

fn show_machine(shift: Shift, columns: Size) {
  instruments.show_header(shift)
  ui.row(height: :fill, gap: 1, padding: (1, 0), () => {
    ui.canvas(width: :weighted(5), draw: (edit screen) => scene.draw(edit screen, shift))
    ui.canvas(width: :weighted(4), draw: (edit screen) => graph.draw(edit screen, shift.trial))
  })

  if shift.trial.outcome is some(outcome) {
    verdict.show(shift.trial, outcome)
    ui.label(if shift.can_move_on() { " Enter move on  Q quit" } else { "" }, style: palette.faint)
  } else {
    instruments.show_gauges(shift.trial, columns)
    orders = if shift.trial.ram.drive is :lift {
      ""
    } else {
      "↑ press  Space hold  ↓ back off  ← → lean  Enter sell  "
    }

    ui.label(" {orders}P pause  Q quit", style: palette.faint)
  }
}

// This runs again after every key or timer, so change the state only inside a handler.
pub fn show(edit app: App) {
  // The game moves on by one tick at most, and only when a timer of 50 ms has gone off.
  claim before App.tick(_) { ui.every(_, 50ms) returned true }
  claim App.tick.calls.size <= 1

  handle_keys(edit app)
  if app.is_running() and ui.every("tick", tick_length) { app.tick() }

  if app.is_paused {
    pages.show_instructions()
  } else if app.shift.stage is :over {
    pages.show_report(app)
  } else {
    ui.with_size((columns, _) => show_machine(app.shift, columns))
  }
}
