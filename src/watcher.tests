// How the tests watch the real main. Each way plays its output on a Display, and they differ only
// in what the game runs on, and when the keys come:
//
// - A Film, in main.tests, has its keys on a schedule, and is looked through afterward. So a key
//   can come at an exact time, whatever the screen shows.
// - A Seat, in terminals.tests, is at the far end of a wire that can be slow or frozen. It's the
//   only one that can answer the game's queries, and it sees only what the wire has carried.
// - A Visit, in visits.tests, is a process on a simulated machine. So it has an exit status, it can
//   be killed, and it can share a disk with other visits.
//
// A Seat and a Visit type in reply to what they see, so they're Watchers. The scripts in test/
// can't import this file, and have a driver of their own.
import extra/tui

// How often the tests look at the output.
pub const glance = 10ms

// A terminal of 80 by 24, and the text that's on it.
pub type Display {
  pane: tui.Pane = tui.Pane.new(80, 24, 0),
  bytes_fed: Size = 0,
  pub readonly text: Text = "",
}

pub fn Display.new() -> Display { Display {} }

// Plays some more output, and returns the answers to any queries in it.
pub fn Display.feed(edit self, output: [u8]) -> Text {
  if output.is_empty() { return "" }
  answers = @pane.push(output)
  @bytes_fed += output.size
  @text = @pane.frame(0).text()
  answers
}

// Plays what's new in all of the output so far, and returns whether there was any.
pub fn Display.catch_up(edit self, all_output: [u8]) -> Bool {
  unseen = all_output[@bytes_fed..]
  _ = @feed(unseen)
  not unseen.is_empty()
}

pub trait Watcher {
  // How long to wait for some text before the test fails.
  const patience: Duration
  type_keys(self, keys: Str)
  screen(edit self) -> Text
  wait(edit self, time: Duration)
}

// Types the keys, and waits until the screen shows the text.
pub fn Watcher.press(edit self, keys: Str, text: Str) {
  start = Clock.monotonic()
  @type_keys(keys)
  while not @screen().contains(text) {
    if Clock.monotonic() - start > Self.patience {
      panic("the screen never showed {text}, but {@screen()}")
    }

    @wait(glance)
  }
}

// The same, and returns how long that took.
pub fn Watcher.time_press(edit self, keys: Str, text: Str) -> Duration {
  start = Clock.monotonic()
  @press(keys, text)
  Clock.monotonic() - start
}
