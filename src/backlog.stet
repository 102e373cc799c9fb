// Keeps track of how far the screen is behind the game, and says when the game has to wait for it.
import ./app { beat_length }

// The game may run this many beats past the screen, which is a fifth of a second.
const max_unseen_beats = 4

// A wait that lasts this long pauses the shift.
const long_wait = 1s

// What to do with a beat of the clock.
pub type Turn = play | wait | pause

// A beat that has been played. `frame` is the first that's a true picture of it. A frame is drawn
// only when the picture changes, so until the beat has drawn one, that's the frame from before it.
type Beat { frame: Size, has_drawn: Bool = false }

// Frames are numbered from 1.
pub type Backlog {
  drawn: Size = 0,
  // The latest frame that the terminal has answered for. Until its first answer, it may be a
  // terminal that never gives one, so a frame counts as shown once it's written.
  answered: Size? = none,
  // The last four beats, from the oldest. The next has to wait until the oldest has been shown.
  beats: List<Beat> = List.filled(max_unseen_beats, Beat { frame: 0 }),
  // Whether the game has been stopped since those beats.
  has_rested: Bool = true,
  // When the frame that the terminal has yet to take was offered to it.
  writing_since: MonotonicTime? = none,
  waiting_since: MonotonicTime? = none,
}

pub fn Backlog.new() -> Backlog { Backlog {} }

pub fn Backlog.start_writing(edit self, now: MonotonicTime) { @writing_since = now }

pub fn Backlog.stop_writing(edit self) { @writing_since = none }

pub fn Backlog.add_frame(edit self) {
  @drawn += 1
  edit latest = @beats[max_unseen_beats - 1]
  if not latest.has_drawn { latest = Beat { frame: @drawn, has_drawn: true } }
}

pub fn Backlog.frames_drawn(self) -> Size { @drawn }

// The frames before this one have been shown too, even if their answers were lost.
pub fn Backlog.note_answer(edit self, frame: Size) { @answered = max(@answered else 0, frame) }

fn Backlog.has_shown(self, frame: Size) -> Bool { (@answered else @drawn) >= frame }

pub fn Backlog.is_behind(self) -> Bool { not @has_shown(@drawn) }

// Decides what to do with a beat of the clock, and notes that it's being done.
pub fn Backlog.take_turn(edit self, now: MonotonicTime) -> Turn {
  // A frame that's still being written may be the one that puts the machine back on the screen.
  if @has_rested and @writing_since is none { @resume() }

  turn = @turn_at(now)
  match turn {
    :play => @note_beat()
    :wait => @note_wait(now)
    :pause => {}
  }

  turn
}

fn Backlog.turn_at(self, now: MonotonicTime) -> Turn {
  // No keys are read during a write, so a pause has to come after it. Otherwise an order that was
  // typed in time would be lost, and a P would undo the pause.
  if @writing_since is not none { return :wait }
  if @waiting_since is some(start) and now - start >= long_wait { return :pause }
  if @has_shown(@beats[0].frame) { :play } else { :wait }
}

fn Backlog.note_beat(edit self) {
  _ = @beats.remove(0)
  @beats.push(Beat { frame: @drawn })
  @waiting_since = none
}

// Starts the clock of a wait, unless it's running already.
fn Backlog.note_wait(edit self, now: MonotonicTime) {
  if @waiting_since is not none { return }

  // term_ui holds the timer up during a write, so that wait counts from the first beat it cost.
  @waiting_since = if @writing_since is some(start) { start + beat_length } else { now }
}

// Notes that the game isn't running. A wait goes on until the screen has caught up, so a key that's
// typed blind can't get out of its pause.
pub fn Backlog.rest(edit self) {
  @has_rested = true
  if not @is_behind() { @waiting_since = none }
}

// A page has covered the machine since the last beats, so only the latest frame shows them now.
// Nothing moves until that's on the screen.
fn Backlog.resume(edit self) {
  @beats = List.filled(max_unseen_beats, Beat { frame: @drawn })
  @has_rested = false
}
