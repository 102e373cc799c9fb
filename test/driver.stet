// Runs the built program on a terminal of its own, for the scripts beside this file.
import exec
import tasks
import extra/tui

// `screen` is a terminal emulator, on which the program's output is played. If there's a
// `line_speed`, in bytes a second, the output takes that long, and the emulator answers queries.
pub type Game { pub readonly child: exec.Child, screen: tui.Pane, pub line_speed: Int? = none }

pub fn Game.new(command: exec.Command) -> Game {
  options = exec.Start {
    input: :terminal,
    output: :terminal,
    error: :terminal,
    rows: 24,
    columns: 80,
    input_permit: exec.any_input(),
  }

  :started(child) = exec.start(command, options) else panic("it didn't start")
  Game { child, screen: tui.Pane.new(80, 24, 0) }
}

fn Game.next_output(self) -> List<u8>? {
  terminal = Exec.stream(@child, :input) else panic("it has no terminal")
  tasks.limit_waits(10s, () => terminal.next())
}

// Types the keys, and waits until the screen shows `text`.
pub fn Game.press(edit self, keys: Str, text: Str) {
  if not keys.is_empty() { @type_keys(keys) }
  while not @screen.frame(0).text().contains(text) {
    output = @next_output() catch _ { none }
    @show(output else panic("it didn't show {text}, but {@screen.frame(0).text()}"))
  }
}

fn Game.show(edit self, output: [u8]) {
  for piece in output.chunks(256) {
    replies = @screen.push(piece)
    speed = @line_speed else continue
    _ = tasks.sleep(1s * piece.size / speed)
    if not replies.is_empty() { @type_keys(replies) }
  }
}

pub fn Game.type_keys(self, keys: Str) {
  terminal = Exec.stream(@child, :input) else panic("it has no terminal")
  terminal.add(keys.bytes)
}

pub fn Game.resize(self, rows: Int) {
  terminal = Exec.stream(@child, :input) else panic("it has no terminal")
  if Exec.resize(terminal, rows, 80) is not :done { panic("it couldn't be resized") }
}

pub fn Game.wait_for_exit(self, status: Int) {
  // Read to the end, since it can't end while the terminal's buffer is full.
  while @next_output() is not none {}
  :exited(code) = exec.wait_for_end(@child) else panic("it didn't exit")
  if code != status { panic("it exited with {code}, and not {status}") }
}
