import random
import ./chair { Chair }
import ./design { Design }
import ./ram { Lean }

// Leans, and then presses until the chair breaks or the ram lifts.
fn pressed_to_the_end(kind: Design, seed: u64, lean: Lean) -> Trial {
  var rng = random.new(seed)
  var trial = Trial(Chair(kind, edit rng))
  for _ in 0..lean.abs() {
    trial.obey(if lean > 0 { :lean_forward } else { :lean_back })
  }

  trial.obey(:drive(:press))
  while trial.outcome is none { trial.tick() }
  trial
}

test "at 80 by 24, the trace is a row above the dotted line before any break" (
  kind: Design,
  seed: u64,
  lean: Lean,
) {
  trial = pressed_to_the_end(kind, seed, lean)
  plot = Plot(trial, 30, 15)
  for at, reading in trial.readings {
    firm = plot.project(reading.load, trial.chair.firm_give(reading.lean, reading.load))
    rise = plot.project(reading.load, reading.give).y - firm.y
    if not reading.is_soft { expect rise == 0.0 }
    if trial.outcome is some(:wrecked(_)) and at == trial.readings.size - 6 { expect rise >= 4.0 }
  }
}

test "the graph has its axes, and says how far the give is over the line" {
  var screen = tui.Frame.new((34, 18))
  draw(edit screen, pressed_to_the_end(:kitchen, 1, 0))
  expect screen.text().contains("% over") and screen.text().contains(" kg")
}
