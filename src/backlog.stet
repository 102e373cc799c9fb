// Keeps track of how far the screen is behind the game, and says when the game has to wait for it.
import ./ram { tick_length }

// The game may run this many beats past the screen, which is a fifth of a second.
const max_unseen_beats = 4

// A wait that lasts this long pauses the shift.
const long_wait = 1s

// What to do with a beat of the clock.
pub type Turn = play | wait | pause

// Frames are numbered from 1.
pub type Backlog {
  drawn: Size = 0,
  // The latest frame that the terminal has confirmed. Until it confirms one, it may be a terminal
  // that never will, so a frame counts as shown once it's written.
  shown: Size? = none,
  // How many frames had been drawn before each of the last four beats. It's empty after a rest.
  marks: List<Size> = [],
  // When the frame that the terminal has yet to take was offered to it.
  writing_since: MonotonicTime? = none,
  waiting_since: MonotonicTime? = none,
}

pub fn Backlog.new() -> Backlog { Backlog {} }

pub fn Backlog.start_writing(edit self, now: MonotonicTime) { @writing_since = now }

pub fn Backlog.stop_writing(edit self) { @writing_since = none }

pub fn Backlog.add_frame(edit self) { @drawn += 1 }

pub fn Backlog.frames_drawn(self) -> Size { @drawn }

// The frames before this one have been shown too, even if their answers were lost.
pub fn Backlog.confirm(edit self, frame: Size) { @shown = max(@shown else 0, frame) }

fn Backlog.has_shown(self, frame: Size) -> Bool { (@shown else @drawn) >= frame }

pub fn Backlog.is_behind(self) -> Bool { not @has_shown(@drawn) }

pub fn Backlog.take_turn(edit self, now: MonotonicTime) -> Turn {
  // No keys are read during a write, so a pause has to come after it. Otherwise an order that was
  // typed in time would be lost, and a P would undo the pause.
  if @writing_since is some(start) {
    // term_ui holds the timer up too, so this isn't the first beat that the write has cost.
    @waiting_since = @waiting_since else (start + tick_length)
    return :wait
  }

  if @waiting_since is some(start) and now - start >= long_wait { return :pause }

  // After a rest the screen has a page on it, so nothing moves until the machine is back.
  if @marks.is_empty() { @marks = List.filled(max_unseen_beats, @drawn) }

  // The oldest of those beats is shown by the next frame, or by the one before if it drew none.
  if not @has_shown(min(@marks[0] + 1, @marks[1])) {
    @waiting_since = @waiting_since else now
    return :wait
  }

  _ = @marks.remove(0)
  @marks.push(@drawn)
  @waiting_since = none
  :play
}

// Notes that the game isn't running. A wait goes on until the screen has caught up, so a key that's
// typed blind can't get out of its pause.
pub fn Backlog.rest(edit self) {
  @marks.clear()
  if not @is_behind() { @waiting_since = none }
}
