// Types into the built program, PROGRAM, on a terminal of its own, and checks what it draws.
//
// Keep this to starting, a key or two and quitting. Test whole screens with a ui.Session.
import exec
import net
import settings
import tasks
import extra/tui

// Plays the program's output on `screen`, which is a terminal emulator, until that shows `text`.
fn wait_for(terminal: net.Conn, edit screen: tui.Pane, text: Str) {
  while not screen.frame(0).text().contains(text) {
    output = tasks.limit_waits(10s, () => terminal.next()) catch _ { none }
    _ = screen.push(output else panic("it didn't show {text}, but {screen.frame(0).text()}"))
  }
}

fn resize(terminal: net.Conn, rows: Int) {
  if Exec.resize(terminal, rows, 80) is not :done { panic("it couldn't be resized") }
}

fn main() {
  program = settings.program("PROGRAM") else panic("PROGRAM isn't set")
  options = exec.Start {
    input: :terminal,
    output: :terminal,
    rows: 24,
    columns: 80,
    input_permit: exec.any_input(),
  }

  :started(child) = exec.start(program, options) else panic("it didn't start")
  terminal = Exec.stream(child, :input) else panic("it has no terminal")
  var screen = tui.Pane.new(80, 24, 0)
  wait_for(terminal, edit screen, "hidden weak joint")
  terminal.add("\raaaw".bytes)
  wait_for(terminal, edit screen, "pressing")
  resize(terminal, 23)
  wait_for(terminal, edit screen, "Needs 80 by 24, has 80 by 23")
  resize(terminal, 24)
  wait_for(terminal, edit screen, "hidden weak joint")
  terminal.add("p".bytes)
  wait_for(terminal, edit screen, "Creak!")
  wait_for(terminal, edit screen, "WRECKED")
  terminal.add("q".bytes)
  wait_for(terminal, edit screen, "give up this shift?")
  terminal.add("y".bytes)

  // Read to the end, since it can't end while the terminal's buffer is full.
  while tasks.limit_waits(10s, () => terminal.next()) is not none {}
  if not exec.wait_for_end(child) is :exited(0) { panic("it didn't end cleanly") }
}
