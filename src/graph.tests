import ./chair { Chair }
import ./design { Design }
import ./picture { Picture, is_near }
import ./player { Machine, trial_from }
import ./ram { Drive, Lean }
import ./shift { Shift }
import ./trial { Command, Reading }

test "at 80 by 24, the trace is a row above the dotted line before any break" (
  kind: Design,
  seed: u64,
  lean: Lean,
) {
  var trial = trial_from(kind, seed)
  trial.press_to_the_end(lean)
  plot = Plot(trial, 30, 15)
  for at, reading in trial.readings {
    firm = plot.project(reading.load, trial.chair.firm_give(reading.lean, reading.load))
    rise = plot.project(reading.load, reading.give).y - firm.y
    if not reading.is_soft { expect rise == 0.0 }
    if trial.outcome is some(:wrecked(_)) and at == trial.readings.size - 6 { expect rise >= 4.0 }
  }
}

test "the graph has its axes, and says how far the give is over the line" {
  var trial = trial_from(:kitchen, 1), screen = tui.Frame.new((34, 18))
  trial.press_to_the_end(0)
  draw(edit screen, trial)
  expect screen.text().contains("% over") and screen.text().contains(" kg")
}

// Presses for up to this many ticks, and leans a notch after `turn` of them. Returns the trial, and
// the test's own note of each tick.
fn pressed_for(kind: Design, seed: u64, ticks: Int, turn: Int) -> (Trial, List<Reading>) {
  var trial = trial_from(kind, seed), notes = List<Reading>()
  trial.obey(:drive(:press))
  while trial.outcome is none and notes.size < ticks {
    if notes.size == turn {
      trial.obey(if seed % 2 == 0 { :lean_forward } else { :lean_back })
    }

    trial.tick()
    (load, lean) = (trial.ram.load, trial.ram.lean)
    softnesses = trial.joints.map(joint => joint.softness)
    give = trial.chair.give(lean, load, softnesses)
    notes.push(Reading { load, lean, give, is_soft: softnesses.sum() > 0 })
  }

  (trial, notes)
}

// The graph as it is on a terminal of 80 by 24, where its plot is 62 dots wide and 60 high.
type Chart { lines: List<Text>, picture: Picture, top_kg: Int, top_give: F64 }

fn Chart.new(trial: Trial) -> Chart {
  var screen = tui.Frame.new((35, 18))
  draw(edit screen, trial)
  lines = screen.text().lines().map(line => "{line}")
  top_kg = lines[17].words().get(2)?.to_int() else panic("the load axis has no end")
  top_give = 1.8 * trial.chair.firm_give(trial.ram.lean, top_kg * 1000)
  Chart { lines, picture: Picture(screen), top_kg, top_give }
}

fn Chart.place(self, load: Int, give: F64) -> Point {
  Point(8.5 + 61.0 * F64(load) / F64(1000 * @top_kg), 8.5 + 59.0 * min(give / @top_give, 1.0))
}

// Returns points all along the strokes between these readings.
fn Chart.path(self, notes: [Reading]) -> List<Point> {
  var path = List<Point>()
  for at in 1..notes.size {
    from = @place(notes[at - 1].load, notes[at - 1].give)
    to = @place(notes[at].load, notes[at].give)
    for step in 0..=4 { path.push(from.toward(to, F64(step) / 4.0)) }
  }

  path
}

test "the trace passes through each reading at the present lean, and nowhere else" (
  kind: Design,
  seed: u64,
  turn: u8,
  ticks: u8,
) {
  (trial, notes) = pressed_for(kind, seed, each(Int(ticks) + 1, 700), turn)
  expect trial.readings == notes
  chart = Chart(trial)
  path = chart.path(notes.filter(note => note.lean == trial.ram.lean))
  now = chart.place(trial.ram.load, notes[notes.size - 1].give)
  drawn = [palette.machine, palette.danger, palette.strong].flat_map(style => {
    chart.picture.dots_in(style)
  })

  expect path.all(at => is_near(at, drawn, 1.5)) and chart.picture.style_at(now) is not none

  // A cell has one style, so a dot of the firm line can take the trace's.
  expect drawn.all(dot => is_near(dot, path, 4.6) or is_near(dot, [now], 5.0))
}

fn check_redness(kind: Design, seed: u64) {
  (_, notes) = pressed_for(kind, seed, 700, -1)
  start = notes.find_where(note => note.is_soft) else notes.size
  expect Chart(pressed_for(kind, seed, start, -1).0).picture.dots_in(palette.danger).is_empty()

  // A chair that outlasts the ram firms up again as it lifts.
  end = start + (notes[start..].find_where(note => not note.is_soft) else (notes.size - start))
  chart = Chart(pressed_for(kind, seed, end, -1).0)
  red = chart.picture.dots_in(palette.danger)
  expect chart.path(notes[start - 1..end]).all(at => is_near(at, red, 1.5))
}

test "the trace is red from where a joint softened, and not before" (kind: Design, seed: u64) {
  check_redness(kind, seed)
}

test "the trace is red for a chair that softens but outlasts the ram" {
  check_redness(:bar_stool, 5_242_882)
}

test "the dotted line is the firm chair's, and the labels are true to the plot" (
  kind: Design,
  seed: u64,
  turn: u8,
  ticks: u8,
) {
  (trial, notes) = pressed_for(kind, seed, Int(ticks) + 1, turn)
  (chart, now) = (Chart(trial), notes[notes.size - 1])
  expect now.load <= 1000 * chart.top_kg <= now.load + 60_000
  expect chart.lines[17].words().list() == ["0", "{chart.top_kg / 2}", "{chart.top_kg}", "kg"]
  expect chart.lines[1].trim_start().starts_with("{(10.0 * chart.top_give).round()}│")

  for column in 0..62 by 3 {
    load = 1000 * chart.top_kg * column / 62
    at = chart.place(load, trial.chair.firm_give(now.lean, load))
    expect is_near(at, chart.picture.all_dots(), 1.0)
  }

  over = 100.0 * (now.give / trial.chair.firm_give(now.lean, now.load) - 1.0)
  expect chart.lines[0].trim()
    == "Give {(10.0 * now.give).round()} mm"
      + if now.is_soft { ", {over.round()}% over" } else { "" }
}

// A trial that remembers how it stood in the last five ticks. In a hurry, any of those can be the
// last that's drawn before a break.
type Play { trial: Trial, earlier: List<Trial> = [] }

fn Play.new(chair: Chair) -> Play { Play { trial: Trial(chair) } }

Play is Machine {
  fn present_trial(self) -> read Trial { @trial }
  fn order(edit self, command: Command) { @trial.obey(command) }

  fn step(edit self) {
    if @trial.outcome is not none { return }
    if @earlier.size == 5 { _ = @earlier.remove(0) }
    @earlier.push(@trial)
    @trial.tick()
  }
}

// Leans, and then drives the ram until it would come to rest at about this load.
fn Play.go_to(edit self, lean: Lean, kg: Int) {
  @lean_to(lean)
  is_rising = @trial.ram.load < 1000 * kg
  @trial.obey(:drive(if is_rising { :press } else { :back_off }))
  while @trial.outcome is none and (@trial.ram.resting_load() < 1000 * kg) == is_rising { @wait(1) }
  @trial.obey(:drive(:hold))
  while @trial.outcome is none and @trial.ram.speed != 0 { @wait(1) }
}

fn Play.last_rise(self) -> F64 { @earlier.map(trial => recent_rise(trial)).min() else 0.0 }

// Returns how many dots the trace of the last second is above the line.
fn recent_rise(trial: Trial) -> F64 {
  chart = Chart(trial)
  var rise = 0.0
  for reading in trial.readings.last_items(20) {
    if reading.lean != trial.ram.lean or reading.load > 1000 * chart.top_kg { continue }
    firm = chart.place(reading.load, trial.chair.firm_give(reading.lean, reading.load))
    rise = max(rise, chart.place(reading.load, reading.give).y - firm.y)
  }

  rise
}

test "the trace rises by a row before a break, even after a far greater load" (
  kind: Design,
  seed: u64,
) {
  chair = trial_from(kind, seed).chair
  best = chair.best_lean()
  worst = List.filled_by(7, at => Lean(at - 3)).min_by(lean => chair.limit_kg(lean)) else 0
  var play = Play(chair)
  play.go_to(best, chair.limit_kg(best) - 4)
  play.go_to(best, chair.limit_kg(worst) + 5)
  play.go_to(worst, chair.limit_kg(worst) + 5)
  play.wait(700)
  expect play.trial.outcome is some(:wrecked(_)) and play.last_rise() >= 4.0
}

test "the trace rises by a row before a break, whatever the loads and leans before it" (
  kind: Design,
  seed: u64,
  detours: List<(Lean, u8)>,
  last: Lean,
  ending: Drive,
) {
  chair = trial_from(kind, seed).chair
  best = chair.best_lean()
  var play = Play(chair)
  play.go_to(best, chair.limit_kg(best) - 4)
  for (lean, ticks) in detours.first_items(2) {
    play.lean_to(lean)
    play.wait(Int(ticks) % 16)
  }

  play.go_to(best, min(chair.limit_kg(last) + 5, 300))
  play.lean_to(last)
  play.wait(24)
  play.trial.obey(:drive(ending))
  play.wait(700)
  expect play.trial.outcome is some(:rated(_)) or play.last_rise() >= 4.0
}

test "a brittle joint lifts the trace by a row, after 270 kg at another lean" {
  // This chair has dry glue. It holds 277 kg leaning forward, but only 42 kg leaning back.
  var play = Play(Shift(99).chairs[0])
  play.go_to(3, 270)
  play.go_to(3, 45)
  play.go_to(-3, 45)
  play.wait(700)
  expect play.trial.outcome is some(:wrecked(_)) and play.last_rise() >= 4.0
}

test "back at a lean with less load, the axes are shorter, and its old trace runs off their end" {
  var play = Play(Shift(99).chairs[0])
  play.go_to(3, 120)
  play.go_to(3, 30)
  expect Chart(play.trial).top_kg == 150

  for lean in [2, 3] {
    play.lean_to(lean)
    play.wait(4)
  }

  chart = Chart(play.trial)
  end = chart.place(50_000, play.trial.chair.firm_give(3, 50_000))
  expect chart.top_kg == 50 and is_near(end, chart.picture.dots_in(palette.machine), 1.0)
}
