// Keeps a hurry from cutting a joint's warning short. The joints count their warnings in ticks, but
// the player gets them in beats of the clock, which a hurry fills with extra ticks.
import ./joint { Joint, breaking_softness, softening_per_tick }

// A second, and a beat to spare in case the first mark is drawn late.
const warning_beats = 21

// `beats` has how many beats in a row each joint has been marked as soft for.
pub type Warnings { pub readonly beats: List<Size> = [] }

pub fn Warnings.new() -> Warnings { Warnings {} }

// Whether every soft joint would have been marked for 21 beats by the time it broke, if it softened
// by 40 in each beat from now on.
pub spec fn Warnings.are_in_hand(self, joints: [Joint]) -> Bool {
  every at, joint in joints {
    if joint.softness > 0 {
      at < @beats.size and joint.softness + 40 * (20 - @beats[at]) < 1000
    }
  }
}

// Counts a beat for which these joints have been on the screen.
pub fn Warnings.count_beat(edit self, joints: [Joint]) {
  @beats = List.filled_by(joints.size, at => if joints[at].is_soft() { @beats[at] + 1 } else { 0 })
}

// Whether every joint would still get its warning if it softened as fast as it can, in an extra
// tick now and then at the usual speed. The stress is left out, since the next key could raise it,
// and since the speed of a hurry would then give away whether the chair is going to hold.
pub fn Warnings.can_spare_a_tick(self, joints: [Joint]) -> Bool {
  require @beats.size == joints.size
  claim result == every at, joint in joints { joint.softness + 40 + 40 * (20 - @beats[at]) < 1000 }

  for at, joint in joints {
    ticks_to_break = (breaking_softness - joint.softness).ceil_div(softening_per_tick)
    if @beats[at] + ticks_to_break - 1 < warning_beats { return false }
  }

  true
}
