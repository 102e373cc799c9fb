// What the player is told about a chair once its trial is over.
import extra/term_ui as ui
import extra/tui { Run }
import ./chair { Chair }
import ./instruments { lean_name }
import ./palette
import ./ram { max_kg, max_lean, whole_kg }
import ./shift { price }
import ./styled { line, run }
import ./trial { Outcome, Trial }

pub fn weakness(chair: Chair) -> Text {
  "{chair.flaw.title} at the {chair.frame.junctions[chair.weak_joint].name}"
}

// A chair that's stronger than the ram has no known limit.
pub fn limit_text(kg: Size) -> Text {
  if kg == max_kg { "{kg}+" } else { "{kg}" }
}

fn headline(trial: Trial, outcome: Outcome) -> List<Run> {
  match outcome {
    :rated(0) => [run(" UNSOLD ", palette.alarm), run(" It held no load for the full count.")]
    :rated(kg) => [
      run(" SOLD ", palette.stamp),
      run(" Rated {kg} kg, and sold for ${price(outcome)}."),
    ]
    :wrecked(at) => [
      run(" WRECKED ", palette.alarm),
      run(" The {trial.chair.frame.junctions[at].name} gave way"),
      run(" at {whole_kg(trial.ram.load)} kg (lean: {lean_name(trial.ram.lean)})."),
    ]
    :abandoned => [
      run(" ABANDONED ", palette.alarm),
      run(" You abandoned this chair after loading it, so it earns nothing."),
    ]
  }
}

// The lean that the ram ended at is in brackets, though an abandoned chair's isn't known.
fn limits(trial: Trial) -> List<Run> {
  best = trial.chair.best_lean()
  var runs: List<Run> = [run(" Limit at each lean:  back ")]
  for lean in -max_lean..=max_lean {
    kg = limit_text(trial.chair.limit_kg(lean))
    style = if lean == best { palette.good } else { palette.plain }
    is_last_lean = lean == trial.ram.lean and trial.outcome != :abandoned
    runs.push(run(if is_last_lean { "[{kg}]" } else { " {kg} " }, style))
  }

  runs + [run(" forward")]
}

// Takes four rows.
pub fn show(trial: Trial, outcome: Outcome) {
  ui.label("")
  line([run(" ")] + headline(trial, outcome))
  line([run(" Its weakness was "), run(weakness(trial.chair), palette.strong), run(".")])
  line(limits(trial))
}
