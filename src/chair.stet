// A chair as it comes from the factory. Its frame and its flaw are settled here, and with them how
// it will bend and where it will break at every lean.
import random { Rng }
import ./design { Design, between, sitter_forces }
import ./frame { Frame, Shape }
import ./joint { Onset, Softness, breaking_softness, full_strength }
import ./ram { Grams, Lean, grams_per_kg, max_kg, max_lean, whole_kg }

// How a joint fails. `extra_give` is how much it has added to the chair's give when it breaks.
pub table Condition | title: Str      | onset: Onset | extra_give: F64 {
  sound             | "sound"         | 740_000      | 0.6
  dry_glue          | "dry glue"      | 800_000      | 0.45
  knot              | "a knot"        | 720_000      | 0.6
  woodworm          | "woodworm"      | 640_000      | 0.75
  loose_tenon       | "a loose tenon" | 550_000      | 0.9
}

const flaws: List<Condition> = [:dry_glue, :knot, :woodworm, :loose_tenon]

// The furthest that a joint is shown to slip, in radians, so that a bar never folds over.
const max_slip = 0.5

// What a kilogram of load does at one lean while the joints are firm. The lists go by joint.
data Response { shape: Shape, give: F64, torques: List<F64> }

pub type Chair {
  pub readonly design: Design,
  pub readonly frame: Frame,
  pub readonly weak_joint: Size,
  pub readonly flaw: Condition,
  // The torque that each joint can bear.
  strengths: List<F64>,
  // The shape that the frame takes when each joint slips.
  slips: List<Shape>,
  // One for each lean, from the back.
  responses: List<Response>,
}

fn response(built: Frame, lean: Lean) -> Response {
  forces = sitter_forces(lean)
  shape = built.bent_by(forces)
  Response {
    shape,
    give: shape.work(forces),
    torques: List.filled_by(built.junctions.size, at => built.torque(shape, at)),
  }
}

pub fn Chair.new(design: Design, edit rng: Rng) -> Chair {
  built = design.build(edit rng)
  Chair.glued(design, built, edit rng)
}

// The factory sizes each joint to bear some load at the lean that's hardest on it. The weak joint
// bears about half of that.
pub fn Chair.glued(design: Design, take built: Frame, edit rng: Rng) -> Chair {
  responses = List.filled_by(2 * max_lean + 1, at => response(built, at - max_lean))
  grade_kg = between(edit rng, 100.0, 170.0)
  weak_joint = rng.below(built.junctions.size)
  var strengths = List<F64>()
  for at in 0..built.junctions.size {
    var worst_torque = 0.0
    for each_lean in responses {
      worst_torque = max(worst_torque, each_lean.torques[at].abs())
    }

    quality = if at == weak_joint {
      between(edit rng, 0.35, 0.6)
    } else {
      between(edit rng, 1.0, 1.3)
    }

    strengths.push(worst_torque * grade_kg * quality)
  }

  Chair {
    design,
    frame: built,
    weak_joint,
    flaw: flaws[rng.below(flaws.size)],
    strengths,
    slips: List.filled_by(built.junctions.size, at => built.slipped_at(at)),
    responses,
  }
}

pub fn Chair.joint_count(self) -> Size { @frame.junctions.size }

pub fn Chair.condition(self, at: Size) -> Condition {
  if at == @weak_joint { @flaw } else { :sound }
}

pub fn kilograms(load: Grams) -> F64 { F64(load) / F64(grams_per_kg) }

// A joint feels only the whole kilograms that the gauge reads, since its limit is in those too.
pub fn Chair.stress(self, at: Size, lean: Lean, load: Grams) -> Size {
  claim if load < 1000 { result == 0 }

  torque = @responses[lean + max_lean].torques[at].abs() * F64(whole_kg(load))
  (F64(full_strength) * torque / @strengths[at]).to_int() else panic("a joint has some strength")
}

// Returns the highest whole load that the ram could keep on the chair at this lean.
pub fn Chair.limit_kg(self, lean: Lean) -> Size {
  claim result <= 300
  claim every kg in 1..=result {
    every at in 0..@joint_count() { @stress(at, lean, kg * 1000) <= 1_000_000 }
  }

  claim result == 300
    or any at in 0..@joint_count() { @stress(at, lean, (result + 1) * 1000) > 1_000_000 }

  for kg in 1..=max_kg {
    for at in 0..@joint_count() {
      if @stress(at, lean, kg * grams_per_kg) > full_strength { return kg - 1 }
    }
  }

  max_kg
}

// No load that the gauge reads as the limit, or less, overstresses a joint.
pub proof fn holds_its_limit(chair: Chair, at: Size, lean: Lean, load: Grams) {
  require at < chair.joint_count()
  claim if load / 1000 <= chair.limit_kg(lean) { chair.stress(at, lean, load) <= 1_000_000 }

  // The limit was found by trying whole kilograms, and a joint feels only those.
  prove chair.stress(at, lean, load) == chair.stress(at, lean, load / 1000 * 1000)
}

// Returns the lean at which the chair holds most. Of several, it's the most upright.
pub fn Chair.best_lean(self) -> Lean {
  claim every lean in -3..=3 { @limit_kg(lean) <= @limit_kg(result) }
  claim every lean in -3..=3 {
    if lean.abs() < result.abs() { @limit_kg(lean) < @limit_kg(result) }
  }

  var best: Lean = 0
  for notches in 1..=max_lean {
    for lean in [-notches, notches] {
      if @limit_kg(lean) > @limit_kg(best) { best = lean }
    }
  }

  best
}

pub fn Chair.best_kg(self) -> Size {
  claim every lean in -3..=3 { @limit_kg(lean) <= result }
  claim any lean in -3..=3 { @limit_kg(lean) == result }

  @limit_kg(@best_lean())
}

// Returns how far the sitter sinks while every joint is firm, in centimeters.
pub fn Chair.firm_give(self, lean: Lean, load: Grams) -> F64 {
  @responses[lean + max_lean].give * kilograms(load)
}

// A joint starts to give at once, so that it shows, and gives faster as it nears its end.
fn Chair.extra_give(self, at: Size, softness: Softness) -> F64 {
  share = F64(softness) / F64(breaking_softness)
  @condition(at).extra_give * share * (0.4 + 0.6 * share)
}

// Returns how far the sitter sinks when the joints are this soft, in centimeters.
pub fn Chair.give(self, lean: Lean, load: Grams, softnesses: [Softness]) -> F64 {
  var factor = 1.0
  for at, softness in softnesses { factor += @extra_give(at, softness) }
  factor * @firm_give(lean, load)
}

// Returns the frame's shape when the joints are this soft. By virtual work, a joint's slip adds to
// the give in proportion to its torque, and that says how far it has slipped.
pub fn Chair.shape(self, lean: Lean, load: Grams, softnesses: [Softness]) -> Shape {
  firm = @responses[lean + max_lean]
  var shape = @frame.unbent()
  shape.add(firm.shape, kilograms(load))
  for at, softness in softnesses {
    if firm.torques[at] == 0.0 { continue }
    slip = @firm_give(lean, load) * @extra_give(at, softness) / firm.torques[at]
    shape.add(@slips[at], slip.clamp(-max_slip, max_slip))
  }

  shape
}
