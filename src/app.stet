// The state of the whole program. This module knows nothing about the screen.
import bytes { Bytes }
import ./career { Career, Settlement }
import ./ram { tick_length }
import ./shift { Bookmark, Shift }
import ./trial { Command, Trial }
import ./warning { Warnings }

// The instructions are shown at the opening and during a pause. `asking` is a pause in which the
// player is asked whether to quit.
pub type Mode = opening | playing | paused | asking

// A beat is one step of the real clock, after which the screen is drawn, and a tick is one step of
// the game's time. At the usual speed a beat has one tick, and so it's just as long.
pub const beat_length = tick_length

// In a hurry, a beat has up to this many ticks.
const hurried_ticks = 5

pub type App {
  pub readonly seed: u64,
  pub readonly shift: Shift,
  pub readonly mode: Mode = :opening,
  // Whether the player can see the whole machine. If not, all that they can do is quit.
  pub readonly has_room: Bool = true,
  pub readonly is_hurrying: Bool = false,
  pub readonly warnings: Warnings = Warnings(),
  // The highest takings of the shifts before this one.
  pub readonly earlier_best: Int? = none,
  // The career as it stood before this shift, if one is being played.
  pub readonly career: Career? = none,
}
  claim @shift.chairs.size == 8

  // A shift's number always gives the same chairs, however it's reached.
  claim identical(@shift.chairs, Shift(@seed).chairs)

  // No shift runs unseen.
  claim @has_room or @mode is not :playing or @shift.stage is :over

  // A hurry lasts only while the game is running, and the ram is at rest in a count with time left.
  claim if @is_hurrying {
    @mode is :playing and @shift.stage is :testing and is_resting_in_count(@shift.trial)
  }

  // Hurried or not, the joint that wrecks a chair was marked for 21 beats, which is over a second.
  claim @warnings.are_in_hand(@shift.trial.joints)
  claim if @shift.trial.outcome is some(:wrecked(at)) {
    at < @warnings.beats.size and @warnings.beats[at] >= 21
  }

  // Nothing has been played at the opening, so there's nothing to lose by quitting there.
  claim if @mode is :opening {
    @shift.stage is not :testing
      and @shift.stage_ticks == 0
      and (@career is not none or (@shift.position == 0 and @shift.stage is :arriving))
  }

  // The till changes only as a shift that's over gives way to the next, and then by its settlement.
  claim every method {
    if @seed == old @seed {
      @career == old @career
    } else {
      old @shift.stage is :over
        and if old @career is some(before) {
          @career == before.next(before.day.quota(old @shift.total_limit), (old @shift).takings())
        } else {
          @career is none
        }
    }
  }

  // Within a shift, no outcome changes, and a chair stays at stake until it has one.
  claim every method {
    if @seed == old @seed { @shift.follows(old @shift) }
  }

pub spec fn is_resting_in_count(trial: Trial) -> Bool {
  trial.outcome is none
    and trial.ram.drive is :hold
    and trial.ram.speed == 0
    and trial.ram.load >= 1000 * (trial.record.rating + 1)
    and trial.readings.size < 600
}

// All that's kept of a career between runs.
pub data Progress {
  seed: u64,
  career: Career = Career(),
  bookmark: Bookmark = Bookmark {},
  earlier_best: Int? = none,
}

pub Progress is Bytes { is_saved = true }

pub fn App.new(seed: u64) -> App { App { seed, shift: Shift(seed) } }

pub fn App.resume(progress: Progress) -> App {
  App {
    seed: progress.seed,
    shift: Shift.resume(progress.seed, progress.bookmark),
    earlier_best: progress.earlier_best,
    career: progress.career,
  }
}

// Returns what the player would come back to if the program ended now, or none outside a career.
pub fn App.progress(self) -> Progress? {
  Progress {
    seed: @seed,
    career: try @career,
    bookmark: @shift.bookmark(),
    earlier_best: @earlier_best,
  }
}

// What holds if the player leaves a career at any moment, and comes back.
pub proof fn leaving_gains_nothing(left: App, back: App) {
  require left.progress() is some(kept) and identical(back, App.resume(kept))

  claim back.seed == left.seed and back.career == left.career
  claim back.earlier_best == left.earlier_best
  claim back.shift.follows(left.shift)

  // A chair that was at stake is abandoned, and its verdict comes first. No other chair is lost.
  claim if left.shift.is_chair_at_stake() {
    back.shift.outcomes == left.shift.outcomes + [:abandoned]
      and back.shift.stage is :verdict
      and back.shift.position == left.shift.position
  } else {
    back.shift.outcomes == left.shift.outcomes
  }

  claim if left.shift.stage is :over { back.settlement() == left.settlement() }
}

pub fn App.quota(self) -> Size? { (try @career).day.quota(@shift.total_limit) }

// Returns none until a career's shift is over.
pub fn App.settlement(self) -> Settlement? {
  claim if @career is some(before) and @shift.stage is :over {
    result == before.settle(before.day.quota(@shift.total_limit), @shift.takings())
  } else {
    result is none
  }

  if @shift.stage is not :over { return none }
  (try @career).settle(try @quota(), @shift.takings())
}

// Returns the career that the next shift would start from.
pub fn App.next_career(self) -> Career? { (try @career).next(try @quota(), @shift.takings()) }

pub fn App.is_running(self) -> Bool { @mode is :playing and @shift.stage is not :over }

pub fn App.shows_report(self) -> Bool { @has_room and @mode is :playing and @shift.stage is :over }

pub fn App.is_mid_shift(self) -> Bool { @mode is not :opening and @shift.stage is not :over }

// Pauses a shift that's being played, and leaves any other page up.
pub fn App.pause(edit self) {
  claim identical(@shift, old @shift) and not @is_running() and not @is_hurrying
  claim if (old self).is_running() { @mode is :paused } else { identical(self, old self) }

  if @is_running() { (@mode, @is_hurrying) = (:paused, false) }
}

pub fn App.set_room(edit self, has_room: Bool) {
  claim identical(@shift, old @shift)

  // Getting the room back doesn't resume the game.
  claim if has_room { @mode == old @mode }

  if not has_room { @pause() }
  @has_room = has_room
}

// Leaves the opening instructions, a pause or the question about quitting. Without room, it can
// only take the question back.
fn App.play_on(edit self) {
  claim identical(@shift, old @shift)

  if @has_room { @mode = :playing } else if @mode is :asking { @mode = :paused }
}

// Does what P does. It brings up the instructions from the report too.
pub fn App.pause_or_play_on(edit self) {
  claim identical(@shift, old @shift)

  if @mode is not :playing { return @play_on() }
  if @has_room { (@mode, @is_hurrying) = (:paused, false) }
}

pub fn App.ask_to_quit(edit self) {
  claim identical(@shift, old @shift)

  (@mode, @is_hurrying) = (:asking, false)
}

pub fn App.hurry(edit self) {
  claim @is_hurrying == (@mode is :playing and is_resting_in_count(@shift.trial))
  claim identical(@shift, old @shift) and @mode == old @mode and @warnings == old @warnings

  if @is_running() and @shift.trial.can_hurry() { @is_hurrying = true }
}

fn a_tick_later(shift: Shift) -> Shift {
  var later = copy shift
  later.tick()
  later
}

// The shift as it would be if the player had just waited for this many ticks.
spec fn after_waiting(shift: Shift, ticks: Int) -> Shift {
  if ticks <= 0 { shift } else { a_tick_later(after_waiting(shift, ticks - 1)) }
}

pub fn App.play_beat(edit self) {
  claim if old @mode is not :playing or old @shift.stage is :over {
    identical(self, old self)
  } else if not old @is_hurrying {
    @shift.is_next_tick(old @shift) and not @is_hurrying
  } else {
    // Hurrying earns nothing and costs nothing.
    1 <= @shift.trial.readings.size - old @shift.trial.readings.size <= 5
      and identical(
        @shift,
        after_waiting(old @shift, @shift.trial.readings.size - old @shift.trial.readings.size),
      )
  }

  // A joint's warning grows by one in each beat that begins with it soft, and starts again
  // otherwise.
  claim if old @mode is :playing and old @shift.stage is not :over {
    every at, joint in old @shift.trial.joints {
      @warnings.beats[at] == if joint.softness > 0 { old @warnings.beats[at] + 1 } else { 0 }
    }
  }

  if not @is_running() { return }
  @warnings.count_beat(@shift.trial.joints)
  @shift.tick()
  if not @is_hurrying { return }
  for done in 1..hurried_ticks {
    // Each extra tick is an ordinary one, and leaves every joint's warning in hand.
    invariant identical(@shift, after_waiting(old @shift, done))
    invariant @warnings.are_in_hand(@shift.trial.joints)
    invariant @shift.trial.readings.size == old @shift.trial.readings.size + done
    invariant @shift.follows(old @shift) and @shift.stage is :testing | :verdict

    if not @shift.trial.can_hurry() or not @warnings.can_spare_a_tick(@shift.trial.joints) { break }
    @shift.tick()
  }

  @is_hurrying = @shift.trial.can_hurry()
}

pub fn App.obey(edit self, command: Command) {
  claim @shift.is_same_tick(old @shift) and not @is_hurrying
  claim if old @mode is not :playing { identical(self, old self) }

  @is_hurrying = false
  if @is_running() { @shift.obey(command) }
}

pub fn App.start_next_shift(edit self) {
  // Only the report leads to the next shift, which has the next number.
  claim if old @has_room and old @mode is :playing and old @shift.stage is :over {
    @seed == old @seed +% 1 and identical(@shift, Shift(@seed))
  } else {
    identical(self, old self)
  }

  if not @shows_report() { return }
  @career = @next_career()
  @earlier_best = max(@earlier_best else 0, @shift.takings())
  @seed = @seed +% 1
  @shift = Shift(@seed)
}

// Does what Enter does, which is to go on to whatever comes next. It stops at the report, since the
// key may still be held from the last verdict.
pub fn App.confirm(edit self) {
  claim @shift.is_same_tick(old @shift) and not @is_hurrying

  // Going back to play doesn't also sell the chair or dismiss its verdict.
  claim if old @mode is not :playing { identical(@shift, old @shift) }

  if @mode is not :playing { return @play_on() }
  match @shift.stage {
    :testing => @obey(:drive(:lift))
    :verdict => @shift.move_on()
    :arriving | :leaving | :over => {}
  }
}
