// Stands between term_ui and the terminal, to see how much of what's drawn has been shown.
import screen_io { ScreenIo }
import tasks
import ./backlog { Backlog }
import ./query { AnswerReader }

pub shared port Pace = Backlog {
  start_writing,
  stop_writing,
  add_frame,
  frames_drawn,
  note_answer,
  is_behind,
  take_turn,
  rest,
}

default Pace = Backlog()

shared port Answers = AnswerReader { sift }

default Answers = AnswerReader()

// How long to wait for the last answers before giving the terminal up.
const time_to_answer = 1s

const time_to_retry = 50ms

// Does the job of `ScreenIo.draw`, but keeps trying. Linux doesn't wake a write to a full
// pseudo-terminal until nearly all of it has been read, so a slow line would look frozen.
fn write_frame(frame: [u8]) -> ScreenIo.draw {
  var written = 0

  // A cancel stops only a frame that hasn't begun. `:canceled` tells term_ui that nothing was
  // written, and half a frame could leave the terminal in the middle of an escape sequence.
  while written > 0 or not tasks.is_canceled() {
    match tasks.uncanceled(time_to_retry, () => Stdout.write_unbuffered(frame[written..], 0)) {
      :torn(count) => written += count
      :timed_out | :canceled => {}
      // If the terminal has gone, the next read ends the game.
      :done | :failed(_) | :malformed => return :done
    }
  }

  :canceled
}

// Returns the keys that come with the next input, which may be none.
fn read_input(max_bytes: Size) -> ScreenIo.read {
  outcome = ScreenIo.read(max_bytes)
  :bytes(input) = outcome else return outcome
  (keys, answered) = Answers.sift(input, Pace.frames_drawn())
  if answered is some(frame) { Pace.note_answer(frame) }
  :bytes(keys)
}

// Reads the answers that are still on their way, which the shell would take for typing.
pub fn collect_answers() {
  tasks.uncanceled(time_to_answer, () => {
    while Pace.is_behind() and read_input(1024) is :bytes(_) {}
  })
}

pub data PacedScreen {}

pub PacedScreen is ScreenIo {
  forward size, palette, is_full_screen, hold, release, write, wait_for_resize

  fn draw(self, text: Str) -> ScreenIo.draw {
    (frame, size) = (Pace.frames_drawn() + 1, ScreenIo.size())
    query_after = query.for_frame(frame, size)

    // A query before the first frame too means that a terminal has answered by the time that the
    // player sees anything.
    query_before = if frame == 1 { query.for_frame(0, size) } else { none }
    Pace.start_writing(Clock.monotonic())
    outcome = write_frame("{query_before else ""}{text}{query_after else ""}")
    Pace.stop_writing()
    if outcome is :done and query_after is not none { Pace.add_frame() }
    outcome
  }

  // term_ui would run the view again for each answer that it got.
  fn read(self, max_bytes: Size) -> ScreenIo.read {
    loop {
      outcome = read_input(max_bytes)
      if outcome is :bytes(keys) and keys.is_empty() { continue }
      return outcome
    }
  }

  fn suspend(self) -> ScreenIo.suspend {
    collect_answers()
    ScreenIo.suspend()
  }
}
