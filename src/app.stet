// The state of the whole program. This module knows nothing about the screen.
import ./shift { Shift }
import ./trial { Command }

pub type App {
  pub readonly seed: u64,
  pub readonly shift: Shift,
  // The instructions are shown during a pause, so the game begins with one.
  pub readonly is_paused: Bool = true,
  // The highest takings of the shifts before this one.
  pub readonly earlier_best: Int? = none,
}
  claim @shift.chairs.size == 8

pub fn App.new(seed: u64) -> App { App { seed, shift: Shift(seed) } }

pub fn App.is_running(self) -> Bool { not @is_paused and @shift.stage is not :over }

pub fn App.toggle_pause(edit self) {
  claim identical(@shift, old @shift)

  @is_paused = not @is_paused
}

pub fn App.tick(edit self) {
  claim if old @is_paused or old @shift.stage is :over {
    identical(self, old self)
  } else {
    @shift.is_next_tick(old @shift)
  }

  if @is_running() { @shift.tick() }
}

pub fn App.obey(edit self, command: Command) {
  claim @shift.is_same_tick(old @shift)
  claim if old @is_paused { identical(self, old self) }

  if @is_running() { @shift.obey(command) }
}

fn App.start_next_shift(edit self) {
  @earlier_best = max(@earlier_best else 0, @shift.takings())
  @seed = @seed +% 1
  @shift = Shift(@seed)
}

// Does what Enter does, which is to go on to whatever comes next.
pub fn App.confirm(edit self) {
  claim old @shift.stage is :over or @shift.is_same_tick(old @shift)

  if @is_paused { return @toggle_pause() }
  match @shift.stage {
    :testing => @shift.obey(:drive(:lift))
    :verdict => @shift.move_on()
    :over => @start_next_shift()
    :arriving | :leaving => {}
  }
}
