// The ram that loads a chair. It's heavy, so its load goes on rising for a while after it's told to
// stop.

pub const tick_length = 50ms
pub const ticks_per_second = 20
pub const grams_per_kg = 1000
pub const max_kg = 300
pub const max_lean = 3

// The other claims count in ticks. This is what makes 24 of them 1.2 seconds, and 60 of them three.
claim tick_length == 50ms and tick_length * ticks_per_second == 1s

const max_grams = max_kg * grams_per_kg

// Speeds are in grams per tick, and accelerations in grams per tick per tick.
const top_speed = 1600
const lift_speed = 12_000
const acceleration = 80
const lift_acceleration = 600

// How long the ram rests at one notch of lean before it can move to the next.
const ticks_per_notch = 4

pub type Grams = Int where 0 <= it <= max_grams

// Returns what the gauge reads at this load.
pub fn whole_kg(load: Grams) -> Int { load / grams_per_kg }

// In notches from upright. Forward is positive.
pub type Lean = Int where -max_lean <= it <= max_lean

type Speed = Int where -lift_speed <= it <= top_speed

// What the motor has been told to do. `lift` takes the ram off the chair altogether.
pub table Drive | speed: Speed {
  press         | top_speed
  hold          | 0
  back_off      | -top_speed
  lift          | -lift_speed
}

pub type Ram {
  pub drive: Drive = :hold,
  pub readonly load: Grams = 0,
  pub readonly speed: Speed = 0,
  pub readonly lean: Lean = 0,
  // The lean that the ram is on its way to.
  pub readonly aim: Lean = 0,
  rest_ticks: Size = 0,
}

pub fn Ram.new() -> Ram { Ram {} }

pub fn Ram.lean_forward(edit self) { @aim = min(@aim + 1, max_lean) }

pub fn Ram.lean_back(edit self) { @aim = max(@aim - 1, -max_lean) }

pub fn Ram.tick(edit self) {
  // Whatever the drive, a rising ram loses at most a twentieth of its top speed in a tick, unless
  // it has reached the end of its travel.
  claim if old @speed > 0 and @load < max_grams { @speed >= old @speed - 80 }
  claim if old @speed > 0 { @load >= min(old @load + old @speed - 80, max_grams) }
  claim @load <= old @load + 1600
  claim if 0 < @load < max_grams { @load == old @load + @speed }

  // It does reach a top speed of 1600, so losing 80 a tick is far from stopping dead.
  claim if @drive is :press and 0 < @load < max_grams { @speed == min(old @speed + 80, 1600) }

  // The load never rises by itself.
  claim if old @speed <= 0 and @drive is not :press { @load <= old @load and @speed <= 0 }
  claim @drive == old @drive

  change = if @drive is :lift and @speed <= 0 { lift_acceleration } else { acceleration }
  @speed = @drive.speed.clamp(@speed - change, @speed + change)

  // The ram stops at each end of its travel.
  @load = (@load + @speed).clamp(0, max_grams)
  if @load == 0 or @load == max_grams { @speed = 0 }

  if @rest_ticks > 0 { @rest_ticks -= 1 }
  if @rest_ticks == 0 and @lean != @aim {
    @lean += (@aim - @lean).sign()
    @rest_ticks = ticks_per_notch
  }
}

// Returns the load at which the ram would come to rest, if it were told to hold now.
pub fn Ram.resting_load(self) -> Grams {
  var coasting = Ram { ..self, drive: :hold }
  while coasting.speed != 0 { coasting.tick() }
  coasting.load
}
