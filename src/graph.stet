// The graph of a chair's give against its load, at the ram's present lean. A firm chair follows a
// straight dotted line, and a softening one curls up from it.
import extra/tui
import ./chair { kilograms }
import ./dots { Dots }
import ./palette
import ./point { Point }
import ./ram { Grams, grams_per_kg, max_kg, whole_kg }
import ./trial { Trial }

// The load axis grows in steps, to keep the trace large.
const axis_step_kg = 50

// The give axis goes this many times as high as the dotted line does.
const headroom = 1.8

// The room for the axes and their labels.
const left_margin = 4
const top_margin = 1
const bottom_margin = 2

// `top_load` and `top_give` are where the axes end.
type Plot { dots: Dots, top_load: Grams, top_give: F64 }

// The axes fit the loads since the ram came to its present lean. Another lean may hold six times as
// much, and at that scale a softening joint would hardly lift the trace.
fn Plot.new(trial: Trial, columns: Size, rows: Size) -> Plot {
  before_lean = trial.readings.find_last_where(reading => reading.lean != trial.ram.lean) else -1
  loads = trial.readings[before_lean + 1..].map(reading => reading.load)
  peak_kg = whole_kg(loads.max() else 0)
  top_load = min((peak_kg + 10).round_up(axis_step_kg), max_kg) * grams_per_kg
  top_give = headroom * trial.chair.firm_give(trial.ram.lean, top_load)
  Plot { dots: Dots(columns, rows), top_load, top_give }
}

// A give that's off the top of the graph is pinned there.
fn Plot.project(self, load: Grams, give: F64) -> Point {
  Point(
    0.5 + kilograms(load) / kilograms(@top_load) * (@dots.width() - 1.0),
    0.5 + min(give / @top_give, 1.0) * (@dots.height() - 1.0),
  )
}

fn Plot.draw_firm_line(edit self) {
  (start, end) = (@project(0, 0.0), @project(@top_load, @top_give / headroom))
  var x = 0.0
  while x < @dots.width() {
    @dots.dot(start.toward(end, x / @dots.width()), palette.faint)
    x += 3.0
  }
}

// Each lean has a line of its own, so readings that were taken at other leans are left out.
fn Plot.draw_trace(edit self, trial: Trial) {
  for at in 1..trial.readings.size {
    (from, to) = (trial.readings[at - 1], trial.readings[at])
    if from.lean != trial.ram.lean or to.lean != trial.ram.lean { continue }
    style = if to.is_soft { palette.danger } else { palette.machine }
    @dots.line(@project(from.load, from.give), @project(to.load, to.give), 0.55, style)
  }
}

fn millimeters(centimeters: F64) -> Text { (10.0 * centimeters).to_fixed(0) }

fn draw_axes(edit screen: tui.Frame, plot: Plot) {
  axis_row = screen.rows - bottom_margin
  for row in top_margin..axis_row { screen.put(left_margin - 1, row, "│", palette.faint) }
  screen.put(
    left_margin - 1,
    axis_row,
    "└" + "─".repeat(screen.columns - left_margin),
    palette.faint,
  )
  screen.put(0, top_margin, millimeters(plot.top_give).pad_start(left_margin - 1), palette.faint)

  top_kg = whole_kg(plot.top_load)
  end_label = "{top_kg} kg"
  screen.put(left_margin - 1, axis_row + 1, "0", palette.faint)
  screen.put((left_margin + screen.columns) / 2 - 1, axis_row + 1, "{top_kg / 2}", palette.faint)
  screen.put(screen.columns - end_label.size, axis_row + 1, end_label, palette.faint)
}

pub fn draw(edit screen: tui.Frame, trial: Trial) {
  (columns, rows) = (screen.columns - left_margin, screen.rows - top_margin - bottom_margin)
  if columns <= 0 or rows <= 0 { return }
  var plot = Plot(trial, columns, rows)
  draw_axes(edit screen, plot)
  plot.draw_firm_line()
  plot.draw_trace(trial)
  now = plot.project(trial.ram.load, trial.give())
  plot.dots.line(now, now, 1.5, if trial.is_soft() { palette.danger } else { palette.strong })
  plot.dots.paint(edit screen, left_margin, top_margin)

  title = "Give {millimeters(trial.give())} mm"
  screen.put(left_margin, 0, title, palette.strong)
  if trial.is_soft() and trial.ram.load > 0 {
    extra = trial.give() / trial.chair.firm_give(trial.ram.lean, trial.ram.load) - 1.0
    screen.put(left_margin + title.size, 0, ", {(100.0 * extra).to_fixed(0)}% over", palette.danger)
  }
}
