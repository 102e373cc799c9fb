// Keeps track of how far the screen is behind the game, and says when the game has to wait for it.

// A wait that lasts this long pauses the shift.
const long_wait = 1s

// What to do with a beat of the clock.
pub type Turn = play | wait | pause

pub type Backlog {
  // When the frame that the terminal has yet to take was offered to it.
  writing_since: MonotonicTime? = none,
  waiting_since: MonotonicTime? = none,
}

pub fn Backlog.new() -> Backlog { Backlog {} }

pub fn Backlog.start_frame(edit self, now: MonotonicTime) { @writing_since = now }

pub fn Backlog.end_frame(edit self) { @writing_since = none }

pub fn Backlog.take_turn(edit self, now: MonotonicTime) -> Turn {
  // No keys are read during a write, so a pause has to come after it. Otherwise an order that was
  // typed in time would be lost, and a P would undo the pause.
  if @writing_since is some(start) {
    @waiting_since = @waiting_since else start
    return :wait
  }

  if @waiting_since is some(start) and now - start >= long_wait { return :pause }
  @waiting_since = none
  :play
}

// Notes that the game isn't running.
pub fn Backlog.rest(edit self) { @waiting_since = none }
