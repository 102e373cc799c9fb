// How a glued joint gives way. It softens as its stress nears its strength, and firms up again,
// more slowly, when the stress is taken off.

// A stress is in millionths of the joint's strength.
pub const full_strength = 1_000_000
pub const breaking_softness = 1000

// Glue takes time to yield, which is why even a sudden overload gives a warning.
pub const softening_per_tick = 40
const recovery_per_tick = 20

// The stress at which a joint starts to soften.
pub type Onset = Int where 0 < it < full_strength
pub type Softness = Int where 0 <= it <= breaking_softness

// `soft_ticks` is how long the joint has been soft without a pause.
pub type Joint { pub readonly softness: Softness = 0, pub readonly soft_ticks: Size = 0 }
  claim @softness <= @soft_ticks * softening_per_tick
  claim (@soft_ticks > 0) == (@softness > 0)

  // A broken joint was soft for the 24 ticks before the one in which it broke.
  claim if @softness == breaking_softness { @soft_ticks >= 25 }

pub fn Joint.new() -> Joint { Joint {} }

pub fn Joint.is_soft(self) -> Bool { @softness > 0 }

pub fn Joint.is_broken(self) -> Bool { @softness == breaking_softness }

// Returns how soft a joint ends up under a steady stress.
pub fn settled_softness(stress: Size, onset: Onset) -> Softness {
  if stress <= onset { return 0 }
  if stress > full_strength { return breaking_softness }
  (stress - onset) * (breaking_softness - 1) / (full_strength - onset)
}

// Puts the joint under this stress for a tick.
pub fn Joint.bear(edit self, stress: Size, onset: Onset) {
  require not @is_broken()
  claim @soft_ticks == if @is_soft() { old @soft_ticks + 1 } else { 0 }

  // Only an overload breaks a joint, and each tick of one takes it a 25th of the way there.
  claim if @is_broken() { stress > full_strength }
  claim if stress > full_strength { @is_broken() or @softness >= old @softness + 40 }

  // There are no false alarms.
  claim if stress <= onset { @softness == max(old @softness - 20, 0) }

  settled = settled_softness(stress, onset)
  @softness = settled.clamp(@softness - recovery_per_tick, @softness + softening_per_tick)
  @soft_ticks = if @softness > 0 { @soft_ticks + 1 } else { 0 }
}
