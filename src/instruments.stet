// The rows of text and gauges above and below the picture.
import extra/term_ui as ui
import extra/tui { Run }
import ./palette
import ./ram { Lean, Ram, max_kg, max_lean, ticks_per_second, whole_kg }
import ./rating { count_ticks }
import ./shift { Shift }
import ./styled { line, run }
import ./trial { Trial }

const count_cells = 15
const urgent_seconds = 6

pub fn lean_name(lean: Lean) -> Text {
  if lean > 0 { "forward {lean}" } else if lean < 0 { "back {-lean}" } else { "upright" }
}

// Has a mark for each chair of the shift: unsold or abandoned, sold, wrecked, at the machine or
// still to come.
fn belt_marks(shift: Shift) -> List<Run> {
  List.filled_by(shift.chairs.size, at => match shift.outcomes.get(at) {
    some(:rated(0) | :abandoned) => run("- ", palette.danger)
    some(:rated(_)) => run("$ ", palette.good)
    some(:wrecked(_)) => run("x ", palette.danger)
    none => run("h ", if at == shift.position { palette.strong } else { palette.faint })
  })
}

pub fn show_header(shift: Shift, quota: Size?) {
  target = if quota is some(dollars) { "of ${dollars} quota " } else { "" }
  ui.row(() => {
    line([
      run(" Chair {shift.position + 1} of {shift.chairs.size}  "),
      run(shift.trial.chair.design.title, palette.strong),
    ])
    ui.spacer()
    line(
      belt_marks(shift) + [run("  Takings "), run("${shift.takings()} ", palette.good), run(target)]
    )
  })
}

fn motion(ram: Ram) -> Str {
  match ram.drive {
    :press => if ram.speed < 0 { "↓ braking" } else { "↑ pressing" }
    _ if ram.speed > 0 => "↑ braking"
    :hold => if ram.speed < 0 { "↓ braking" } else { "= holding" }
    :back_off => "↓ easing"
    :lift => "↓ lifting"
  }
}

// The bar is solid up to the load, and shaded on to where the ram could stop.
fn show_load(ram: Ram, columns: Size) {
  cells = max(columns - 46, 0)
  stop = ram.resting_load()

  // A ram that's being lifted still brakes at the top, but it can't be stopped on its way down.
  can_stop = ram.speed > 0 or (ram.speed < 0 and ram.drive is not :lift)
  solid = whole_kg(ram.load) * cells / max_kg
  shaded = max(whole_kg(stop) * cells / max_kg - solid, 0)
  line([
    run(" Load   "),
    run("{whole_kg(ram.load)} kg ".pad_start(7), palette.strong),
    run("█".repeat(solid) + "▒".repeat(shaded), palette.machine),
    run("·".repeat(cells - solid - shaded), palette.faint),
    run(" {motion(ram)}", palette.strong),
    run(if can_stop { ", can stop at {whole_kg(stop)}" } else { "" }),
  ])
}

// The count is shown while the load is one that would raise the rating.
fn show_rating(trial: Trial, is_hurrying: Bool) {
  kg = whole_kg(trial.ram.load)
  is_counting = trial.is_counting()
  done = if is_counting { trial.record.ticks_counted(kg) * count_cells / count_ticks } else { 0 }
  verb = if is_hurrying { "hurrying" } else { "counting" }
  line([
    run(" Rating "),
    run("{trial.record.rating} kg ".pad_start(7), palette.good),
    run("█".repeat(done), palette.good),
    run("·".repeat(count_cells - done), palette.faint),
    run(if is_counting { " {verb} for {kg} kg" } else { "" }),
    run(if trial.can_hurry() and not is_hurrying { "  F hurries" } else { "" }, palette.faint),
  ])
}

fn lean_marks(ram: Ram) -> List<Run> {
  List.filled_by(2 * max_lean + 1, at => {
    if at - max_lean == ram.lean { return run("● ", palette.machine) }
    if at - max_lean == ram.aim { run("○ ", palette.machine) } else { run("· ", palette.faint) }
  })
}

fn show_time_and_lean(trial: Trial) {
  seconds = trial.ticks_left().ceil_div(ticks_per_second)
  time = [
    run(" Time   "),
    run(
      "{seconds} s  ".pad_start(7),
      if seconds <= urgent_seconds { palette.danger } else { palette.strong },
    ),
  ]

  line(copy time[..] + lean_marks(trial.ram) + [run("  lean: {lean_name(trial.ram.lean)}")])
}

fn show_advice(trial: Trial) {
  soft = trial.joints.find_max_by(joint => joint.softness) else panic("a chair has joints")
  if trial.is_soft() {
    name = trial.chair.frame.junctions[soft].name
    line([run(" "), run(" Creak! ", palette.alarm), run(" The joint at the {name} is softening.")])
  } else if trial.ticks_left() == 0 {
    ui.label(" Time's up, and the ram is lifting.")
  } else if trial.ram.drive is :lift {
    ui.label(" The ram is lifting, and the sale can't be undone.")
  } else if trial.record.rating > 0 {
    ui.label(" Press on for more, or Enter sells it for ${trial.record.rating}.")
  } else {
    ui.label(" Raise the load, and hold it for {rating.count_seconds} seconds to earn a rating.")
  }
}

// Takes four rows.
pub fn show_gauges(trial: Trial, is_hurrying: Bool, columns: Size) {
  show_load(trial.ram, columns)
  show_rating(trial, is_hurrying)
  show_time_and_lean(trial)
  show_advice(trial)
}
