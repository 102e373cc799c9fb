// One chair's time under the ram, from its arrival until it's sold or wrecked.
import ./chair { Chair }
import ./joint { Joint, Softness }
import ./ram { Drive, Grams, Lean, Ram, ticks_per_second, whole_kg }
import ./rating { Record }

// How long the belt waits for a chair.
pub const ticks_allowed = 30 * ticks_per_second

// `rated` holds kilograms, and `wrecked` the joint that broke. A chair is `abandoned` if the
// program ended after it had been loaded.
pub type Outcome = rated(Size) | wrecked(Size) | abandoned

pub type Command = drive(Drive) | lean_forward | lean_back

// What the instruments read in one tick. `give` is in centimeters.
pub data Reading { load: Grams, lean: Lean, give: F64, is_soft: Bool }

// Whether there are at least this many readings, and that many of the latest are all soft.
pub spec fn ends_soft(readings: [Reading], ticks: Int) -> Bool {
  0 <= ticks <= readings.size
    and every at in readings.size - ticks..readings.size { readings[at].is_soft }
}

// How far along a ram is after lifting for this many ticks. It takes up to 20 to stop rising, 20
// more to reach its full speed, and then 25 to cover its whole travel.
pub spec fn is_lifting(ram: Ram, ticks: Int) -> Bool {
  ram.drive is :lift
    and ram.load > 0
    and ram.speed <= if ticks <= 20 { 1600 - 80 * ticks } else { -600 * min(ticks - 20, 20) }
    and ram.load <= 300_000 - 12_000 * max(ticks - 40, 0)
}

pub type Trial {
  pub readonly chair: Chair,
  pub readonly ram: Ram,
  pub readonly joints: List<Joint>,
  pub readonly record: Record,
  pub readonly readings: List<Reading> = [],
  pub readonly outcome: Outcome? = none,
}
  claim @joints.size == @chair.frame.junctions.size

  // A wreck's broken joint was soft for the 24 ticks before the one in which it broke.
  claim if @outcome is some(:wrecked(at)) { at < @joints.size and @joints[at].soft_ticks >= 25 }
  claim if @outcome is some(:wrecked(at)) { @joints[at].softness == 1000 }

  // Those ticks really passed, and the instruments read soft in each of them.
  claim every joint in @joints { ends_soft(@readings, joint.soft_ticks) }
  claim if @outcome is some(:wrecked(_)) { ends_soft(@readings, 25) }

  // The record has the loads that the instruments read, and no others.
  claim @readings.size == @record.loads.size + if @outcome is some(:wrecked(_)) { 1 } else { 0 }
  claim every at, load in @record.loads { @readings[at].load == load }

  // No load goes unread.
  claim @ram.load == 0 or (@readings.last() is some(reading) and reading.load == @ram.load)

  // However it's played, a trial is over 3.25 seconds after its 30 are up.
  claim @readings.size < 665 or (@readings.size == 665 and @outcome is not none)
  claim if @outcome is none and @readings.size > 600 { is_lifting(@ram, @readings.size - 600) }

  // A chair is only rated once it's unloaded and whole, and then at the rating that it earned.
  claim if @outcome is some(:rated(kg)) { kg == @record.rating and @ram.load == 0 }
  claim @outcome is some(:wrecked(_)) or every joint in @joints { not joint.is_broken() }

  // No chair survives a softness of 1000, which makes the 40 of an overloaded tick a 25th.
  claim @outcome is some(:wrecked(_)) or every joint in @joints { joint.softness < 1000 }

pub fn Trial.new(take chair: Chair) -> Trial {
  claim identical(result.chair, chair) and result.outcome is none and result.readings.is_empty()
  claim result.ram.load == 0 and result.ram.lean == 0

  joints = List.filled(chair.joint_count(), Joint.new())
  Trial { chair, ram: Ram.new(), joints, record: Record.new() }
}

// Stands in for a trial that the player left, of which nothing else was kept.
pub fn Trial.abandoned(take chair: Chair) -> Trial { Trial { ..Trial(chair), outcome: :abandoned } }

// Whether no time has passed since `before`, so that only the ram's orders can differ.
pub spec fn Trial.is_same_tick(self, before: Trial) -> Bool {
  identical(@chair, before.chair)
    and @outcome == before.outcome
    and identical(@readings, before.readings)
    and @joints == before.joints
    and @record == before.record
    and @ram.load == before.ram.load
    and @ram.speed == before.ram.speed
    and @ram.lean == before.ram.lean
}

// Whether just one tick has passed since `before`, in which the ram kept its momentum, even if
// the time ran out.
pub spec fn Trial.is_next_tick(self, before: Trial) -> Bool {
  identical(@chair, before.chair)
    and @readings.size == before.readings.size + 1
    and identical(@readings[..before.readings.size], before.readings)
    and if before.ram.speed > 0 {
      @ram.load >= min(before.ram.load + before.ram.speed - 80, 300_000)
        and (@ram.load == 300_000 or @ram.speed >= before.ram.speed - 80)
    }
}

pub fn Trial.ticks_left(self) -> Size { max(ticks_allowed - @readings.size, 0) }

// Whether the load is one that would raise the rating.
pub fn Trial.is_counting(self) -> Bool { whole_kg(@ram.load) > @record.rating and @outcome is none }

pub fn Trial.can_hurry(self) -> Bool {
  @ram.drive is :hold and @ram.speed == 0 and @is_counting() and @ticks_left() > 0
}

pub fn Trial.has_had_load(self) -> Bool { @readings.any(reading => reading.load > 0) }

pub fn Trial.softnesses(self) -> List<Softness> { @joints.map(joint => joint.softness) }

pub fn Trial.is_soft(self) -> Bool { @joints.any(joint => joint.is_soft()) }

pub fn Trial.give(self) -> F64 { @chair.give(@ram.lean, @ram.load, @softnesses()) }

// Lifting the ram is final. Until there's a rating it only backs off, so that a stray key can't
// give a chair away.
pub fn Trial.obey(edit self, command: Command) {
  claim @is_same_tick(old self)

  // A sale can't be undone.
  claim if old @ram.drive is :lift { identical(self, old self) }

  // Until then, the ram takes every order, and a chair with any rating can be sold.
  claim if @outcome is none and old @ram.drive is not :lift and command is :drive(drive) {
    @ram.drive == if drive is :lift and @record.rating == 0 { :back_off } else { drive }
  }

  if @outcome is not none or @ram.drive is :lift { return }
  match command {
    :drive(:lift) if @record.rating == 0 => @ram.drive = :back_off
    :drive(drive) => @ram.drive = drive
    :lean_forward => @ram.lean_forward()
    :lean_back => @ram.lean_back()
  }
}

pub fn Trial.tick(edit self) {
  claim identical(@chair, old @chair)
  claim if old @outcome is none { @is_next_tick(old self) } else { identical(self, old self) }

  // The new reading is true to the ram and the joints.
  claim if old @outcome is none {
    @readings.last() is some(reading)
      and reading.load == @ram.load
      and reading.lean == @ram.lean
      and reading.is_soft == any joint in @joints { joint.softness > 0 }
  }

  // The record gets the ram's load in each tick that the chair survives.
  claim if old @outcome is none and @outcome is not some(:wrecked(_)) {
    @record.loads == old @record.loads + [@ram.load]
  }

  // Only the player can lift the ram in the first 30 seconds.
  claim if old @readings.size < 600 { @ram.drive == old @ram.drive }
  claim if old @outcome is none and @outcome is some(:rated(_)) { @ram.drive is :lift }

  // A joint's warning is counted in these ticks, so it can't skip any.
  claim @joints.size == old @joints.size
  claim every at, before in old @joints { @joints[at].soft_ticks <= before.soft_ticks + 1 }
  claim every at, before in old @joints { @joints[at].softness <= before.softness + 40 }

  // A chair only breaks at a joint that's overloaded.
  claim if old @outcome is none and @outcome is some(:wrecked(at)) {
    @chair.stress(at, @ram.lean, @ram.load) > joint.full_strength
  }

  // So it never breaks while the gauge, which rounds down, reads its limit at this lean or less.
  claim if old @outcome is none and @outcome is some(:wrecked(_)) {
    @ram.load / 1000 > @chair.limit_kg(@ram.lean)
  }

  // And no overload goes unpunished, or the ratings would mean nothing.
  claim if old @outcome is none and @outcome is not some(:wrecked(_)) {
    every at, before in old @joints {
      if @chair.stress(at, @ram.lean, @ram.load) > 1_000_000 {
        @joints[at].softness >= before.softness + 40
      }
    }
  }

  // Each joint softens by its own stress and its own condition.
  claim if old @outcome is none and @outcome is not some(:wrecked(_)) {
    every at, before in old @joints {
      @joints[at].softness
        == joint.settled_softness(
          @chair.stress(at, @ram.lean, @ram.load),
          @chair.condition(at).onset,
        ).clamp(before.softness - 20, before.softness + 40)
    }
  }

  if @outcome is not none { return }
  if @ticks_left() == 0 { @ram.drive = :lift }
  @ram.tick()
  broken = bear_load(edit @joints, @chair, @ram)
  if broken is some(at) {
    proof chair.holds_its_limit(@chair, at, @ram.lean, @ram.load)
    @outcome = :wrecked(at)
  } else {
    @record.add(@ram.load)
    if @ram.drive is :lift and @ram.load == 0 { @outcome = :rated(@record.rating) }
  }

  @readings.push(read_instruments(@chair, @ram, @joints))
}

fn read_instruments(chair: Chair, ram: Ram, joints: [Joint]) -> Reading {
  Reading {
    load: ram.load,
    lean: ram.lean,
    give: chair.give(ram.lean, ram.load, joints.map(joint => joint.softness)),
    is_soft: joints.any(joint => joint.is_soft()),
  }
}

// Puts the ram's load on every joint for a tick, and returns a joint that broke under it.
fn bear_load(edit joints: List<Joint>, chair: Chair, ram: Ram) -> Size? {
  for at in 0..joints.size {
    joints[at].bear(chair.stress(at, ram.lean, ram.load), chair.condition(at).onset)
    if joints[at].is_broken() { return at }
  }

  none
}
