// A shift at the machine: a belt of chairs, and what each one earned.
import random
import ./chair { Chair }
import ./design { Design }
import ./ram { ticks_per_second }
import ./trial { Command, Outcome, Trial }

pub const chairs_per_shift = 8

// How long the belt takes to bring a chair in, or to carry one out.
pub const belt_ticks = 16

// How long a verdict stays up whatever is pressed, since the key for moving on is also the key for
// selling, and a chair may break just as it's pressed.
const verdict_ticks = ticks_per_second

pub type Stage = arriving | testing | verdict | leaving | over

pub type Shift {
  // All of the chairs are made before the shift starts.
  pub readonly chairs: List<Chair>,
  // The sum of their best limits, which is too slow to work out for every frame.
  pub readonly total_limit: Size,
  // One for each chair that has been tested, in order.
  pub readonly outcomes: List<Outcome> = [],
  pub readonly trial: Trial,
  pub readonly stage: Stage = :arriving,
  pub readonly stage_ticks: Size = 0,
  // The chair that's at the machine.
  pub readonly position: Size = 0,
}
  claim @position < @chairs.size and identical(@trial.chair, @chairs[@position])
  claim @total_limit == sum_of_limits(@chairs)

  // Each chair gets one outcome, when its trial ends, and the shift ends after the last chair's.
  claim if @stage is :arriving | :testing {
    @outcomes.size == @position and @trial.outcome is none
  } else {
    @outcomes.size == @position + 1
  }

  // The verdict is that outcome. Only a shift that's resumed at its end has no trial to show for
  // it.
  claim if @stage is :verdict | :leaving | :over {
    @trial.outcome == @outcomes[@position]
      or (@stage is :over and @trial.outcome is none and @trial.readings.is_empty())
  }
  claim if @stage is :over { @outcomes.size == @chairs.size }

  // Nothing happens to a chair before it's under the ram.
  claim if @stage is :arriving { @trial.readings.is_empty() and @trial.ram.load == 0 }

// Whether no time has passed since `before`, and no chair or outcome has changed.
pub spec fn Shift.is_same_tick(self, before: Shift) -> Bool {
  identical(@chairs, before.chairs)
    and @outcomes == before.outcomes
    and @position == before.position
    and @trial.is_same_tick(before.trial)
}

// Whether just one tick has passed since `before`. A chair stays until its verdict is dismissed.
pub spec fn Shift.is_next_tick(self, before: Shift) -> Bool {
  identical(@chairs, before.chairs) and match before.stage {
    :testing => @position == before.position
      and @trial.is_next_tick(before.trial)
      and @stage is :testing | :verdict
    :leaving => @is_same_tick(before) or (@outcomes == before.outcomes and @stage is :arriving)
    :arriving => @is_same_tick(before) and @stage is :arriving | :testing
    :verdict | :over => @is_same_tick(before) and @stage == before.stage
  }
}

// Every design comes up once before any comes up again.
pub fn Shift.new(seed: u64) -> Shift {
  claim result.chairs.size == 8 and result.position == 0 and result.stage is :arriving

  var rng = random.new(seed), chairs = List<Chair>(), designs = List<Design>()
  while chairs.size < chairs_per_shift {
    if designs.is_empty() { designs = rng.sample(Design.all, Design.all.size) }
    chairs.push(Chair(designs.pop() else panic("there are designs"), edit rng))
  }

  Shift.of(chairs)
}

fn sum_of_limits(chairs: [Chair]) -> Int { chairs.sum(chair => chair.best_kg()) }

pub fn Shift.of(take chairs: List<Chair>) -> Shift {
  require not chairs.is_empty()

  Shift { trial: Trial(chairs[0]), total_limit: sum_of_limits(chairs), chairs }
}

// All that's kept of a shift when the program ends. `owes_verdict` says that the last of these
// chairs was abandoned, and that the player has yet to be shown so.
pub data Bookmark { outcomes: List<Outcome> = [], owes_verdict: Bool = false }
  where outcomes.size <= chairs_per_shift and (not owes_verdict or outcomes.last() == :abandoned)

// Whether the chair at the machine would be abandoned if the program ended now.
pub fn Shift.is_chair_at_stake(self) -> Bool {
  claim result
    == (@outcomes.size == @position and any reading in @trial.readings { reading.load > 0 })

  // A chair that's under the ram's weight is never left for free.
  claim if @trial.ram.load > 0 and @trial.outcome is none { result }

  @stage is :testing and @trial.has_had_load()
}

// Whether this shift has all of `before`'s outcomes, and no chair that was at stake is off the
// hook.
pub spec fn Shift.follows(self, before: Shift) -> Bool {
  (every at, outcome in before.outcomes { at < @outcomes.size and @outcomes[at] == outcome })
    and if before.stage is :testing and any reading in before.trial.readings { reading.load > 0 } {
      @outcomes.size > before.position
        or (@position == before.position and any reading in @trial.readings { reading.load > 0 })
    }
}

// A program can be killed without warning, so a chair that's at stake is marked as abandoned
// already. Its real outcome takes the place of that.
pub fn Shift.bookmark(self) -> Bookmark {
  claim if @is_chair_at_stake() {
    result.outcomes == @outcomes + [:abandoned] and result.owes_verdict
  } else {
    result.outcomes == @outcomes
  }

  if @is_chair_at_stake() {
    return Bookmark { outcomes: @outcomes + [:abandoned], owes_verdict: true }
  }

  // Ticks pass only while the machine is on the screen.
  is_unseen = @stage is :verdict and @stage_ticks == 0
  Bookmark { outcomes: @outcomes, owes_verdict: is_unseen and @trial.outcome == :abandoned }
}

pub fn Shift.resume(seed: u64, bookmark: Bookmark) -> Shift {
  claim identical(result.chairs, Shift(seed).chairs) and result.outcomes == bookmark.outcomes
  claim (result.stage is :verdict) == bookmark.owes_verdict

  fresh = Shift(seed)
  done = bookmark.outcomes.size
  (position, stage) = if bookmark.owes_verdict {
    (done - 1, Stage.verdict)
  } else if done == fresh.chairs.size {
    (done - 1, Stage.over)
  } else {
    (done, Stage.arriving)
  }

  chair = fresh.chairs[position]
  trial = if stage is :verdict { Trial.abandoned(chair) } else { Trial(chair) }
  Shift { ..fresh, outcomes: bookmark.outcomes, trial, stage, position }
}

// A chair sells for a dollar a kilogram.
pub fn price(outcome: Outcome) -> Size {
  match outcome {
    :rated(kg) => kg
    :wrecked(_) | :abandoned => 0
  }
}

pub fn Shift.takings(self) -> Int {
  claim result == @outcomes.sum(outcome => if outcome is :rated(kg) { kg } else { 0 })

  @outcomes.sum(outcome => price(outcome))
}

pub fn Shift.obey(edit self, command: Command) {
  claim @is_same_tick(old self) and @stage == old @stage

  if @stage is :arriving | :testing { @trial.obey(command) }
}

pub fn Shift.can_move_on(self) -> Bool { @stage is :verdict and @stage_ticks >= verdict_ticks }

pub fn Shift.move_on(edit self) {
  claim @is_same_tick(old self)

  // A verdict can be dismissed once it has been up for a second, and not before.
  claim if old @stage is :verdict and old @stage_ticks >= 20 {
    @stage is :leaving
  } else {
    identical(self, old self)
  }

  if @can_move_on() { (@stage, @stage_ticks) = (:leaving, 0) }
}

pub fn Shift.tick(edit self) {
  claim @is_next_tick(old self)
  claim every at, outcome in old @outcomes { at < @outcomes.size and @outcomes[at] == outcome }

  // Each stage keeps its own time, and the belt never sticks.
  claim @stage_ticks
    == if @stage == old @stage or @stage is :over { old @stage_ticks + 1 } else { 0 }
  claim if old @stage is :arriving | :leaving { (@stage != old @stage) == (old @stage_ticks >= 15) }

  @stage_ticks += 1
  match @stage {
    :arriving => if @stage_ticks >= belt_ticks { (@stage, @stage_ticks) = (:testing, 0) }
    :testing => {
      @trial.tick()
      outcome = @trial.outcome else return
      @outcomes.push(outcome)
      (@stage, @stage_ticks) = (:verdict, 0)
    }
    :leaving => {
      if @stage_ticks < belt_ticks { return }
      if @position + 1 == @chairs.size {
        @stage = :over
      } else {
        @position += 1
        @trial = Trial(@chairs[@position])
        (@stage, @stage_ticks) = (:arriving, 0)
      }
    }
    :verdict | :over => {}
  }
}
