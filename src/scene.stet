// The side view of the machine: the belt, the chair and the sitter. Lengths are in centimeters,
// from the middle of the belt.
import math { pi }
import extra/tui { Style }
import ./chair { Chair }
import ./design { hips, shoulders, thighs }
import ./dots { Dots }
import ./frame { Shape }
import ./palette
import ./point { Point }
import ./ram { max_lean }
import ./shift { Shift, belt_ticks }
import ./trial { Trial }

// The picture shows at least this much.
const view_width = 110.0
const view_height = 122.0

const bar_radius = 1.8
const belt_depth = 4.0

// How far the sitter is hoisted to let a chair pass, and how long that takes.
const hoist_height = 56.0
const hoist_ticks = 6

const collapse_ticks = 10

// `scale` is in dots per centimeter.
type Scene { dots: Dots, scale: F64 }

fn Scene.new(columns: Size, rows: Size) -> Scene {
  dots = Dots(columns, rows)
  Scene { scale: min(dots.width() / view_width, dots.height() / view_height), dots }
}

// The middle of the belt is at the corner of a dot, so that upright bars are drawn evenly.
fn Scene.project(self, at: Point) -> Point {
  Point(@dots.width() / 2.0, (belt_depth * @scale).ceil() + 2.0).plus(at.times(@scale))
}

fn Scene.half_width(self) -> F64 { @dots.width() / 2.0 / @scale }

fn Scene.line(edit self, from: Point, to: Point, radius: F64, style: Style) {
  @dots.line(@project(from), @project(to), max(radius * @scale, 0.55), style)
}

fn Scene.curve(edit self, points: [Point], radius: F64, style: Style) {
  for at in 1..points.size { @line(points[at - 1], points[at], radius, style) }
}

// Goes from 0 to 1 as `ticks` goes from `start` to `end`.
fn progress(ticks: Int, start: Int, end: Int) -> F64 {
  (F64(ticks - start) / F64(end - start)).clamp(0.0, 1.0)
}

// Returns how far the belt has carried the chair from under the ram.
fn Scene.belt_offset(self, shift: Shift) -> F64 {
  travel = @half_width() + 40.0
  match shift.stage {
    :arriving => -travel * (1.0 - progress(shift.stage_ticks, 0, belt_ticks - hoist_ticks)).powi(2)
    :testing | :verdict => 0.0
    :leaving | :over => travel * progress(shift.stage_ticks, 0, belt_ticks).powi(2)
  }
}

fn hoist(shift: Shift) -> F64 {
  hoist_height * match shift.stage {
    :arriving => 1.0 - progress(shift.stage_ticks, belt_ticks - hoist_ticks, belt_ticks)
    :testing => 0.0
    :verdict => progress(shift.stage_ticks, 0, hoist_ticks)
    :leaving | :over => 1.0
  }
}

fn Scene.draw_belt(edit self, offset: F64) {
  top = @project(Point(0.0, -bar_radius)).y.floor() - 0.5
  for y in [top, 0.5] {
    @dots.line(Point(0.0, y), Point(@dots.width(), y), 0.5, palette.faint)
  }

  // The slats move with the chair.
  spacing = 8.0
  var x = (offset * @scale) % spacing
  while x < @dots.width() {
    @dots.line(Point(x.floor() + 0.5, 0.5), Point(x.floor() + 0.5, top), 0.5, palette.faint)
    x += spacing
  }
}

// The sitter rests on the bent seat, and touches the backrest when it leans right back.
fn Scene.draw_sitter(edit self, trial: Trial, shape: Shape, height: F64) {
  built = trial.chair.frame
  pad = 4.0
  lift = Point(0.0, pad + bar_radius + 2.5 + height)
  hip = built.position(shape, hips).plus(lift)
  knee = hip.toward(built.position(shape, thighs).plus(lift), 1.25)
  reclined = built.position(shape, shoulders).plus(Point(pad + bar_radius + 4.0, height))
  forward = F64(trial.ram.lean + max_lean) / F64(2 * max_lean)
  spine = reclined.minus(hip).toward(Point(20.0, 24.0), forward)
  neck = hip.plus(spine.times(27.0 / spine.length()))
  head = hip.plus(spine.times(38.0 / spine.length()))

  // The piston hangs from above the picture.
  ceiling = Point(head.x, @dots.height() / @scale)
  @line(head, ceiling, 1.0, palette.faint)
  @line(Point(head.x, 106.0 + height), ceiling.plus(Point(0.0, height)), 4.0, palette.faint)
  @line(hip, knee, pad, palette.machine)
  @line(hip, neck, pad, palette.machine)
  @line(head, head, 6.0, palette.machine)
}

fn Scene.draw_chair(edit self, trial: Trial, shape: Shape, offset: F64, radius: F64, style: Style) {
  built = trial.chair.frame
  for bar in 0..built.bars.size {
    points = built.curve(shape, bar).map(at => at.plus(Point(offset, 0.0)))
    @curve(points, radius, style)
  }
}

// Each bar is thrown clear of the broken joint, and topples onto the heap. `fallen` goes from 0
// to 1.
fn Scene.draw_wreck(edit self, trial: Trial, shape: Shape, broken: Size, fallen: F64, offset: F64) {
  built = trial.chair.frame
  origin = built.position(shape, built.junctions[broken].point)
  for bar in 0..built.bars.size {
    points = built.curve(shape, bar)
    (first, last) = (points[0], points[points.size - 1])
    middle = first.toward(last, 0.5)
    slope = (last.y - first.y).atan2(last.x - first.x)
    flat = if slope > pi / 2.0 { pi } else { 0.0 }
    tilt = F64(bar) * if bar % 2 == 0 { 0.05 } else { -0.05 }
    landing = Point(middle.x + 0.4 * (middle.x - origin.x), 1.0 + 1.6 * F64(bar))
    center =
      Point(middle.toward(landing, fallen).x + offset, middle.toward(landing, fallen * fallen).y)
    turn = (flat + tilt - slope) * fallen
    moved = points.map(at => center.plus(at.minus(middle).turned(turn)))
    @curve(moved.map(at => Point(at.x, max(at.y, 0.0))), 0.7 * bar_radius, palette.wood)
  }
}

fn Scene.mark_weak_joint(self, edit screen: tui.Frame, chair: Chair, offset: F64) {
  at = chair.frame.points[chair.frame.junctions[chair.weak_joint].point].plus(Point(offset, 0.0))
  (column, row) = @dots.cell_at(@project(at)) else return
  screen.put(column, row, "X", palette.alarm)
  if at.x < offset {
    screen.put(column - 6, row, "weak →", palette.danger)
  } else {
    screen.put(column + 1, row, "← weak", palette.danger)
  }
}

fn Scene.mark_soft_joints(self, edit screen: tui.Frame, trial: Trial, shape: Shape) {
  built = trial.chair.frame
  for at, joint in trial.joints {
    if not joint.is_soft() { continue }
    place = @project(built.position(shape, built.junctions[at].point))

    // An overloaded chair can bend out of the picture, and the warning mustn't go with it.
    (column, row) = @dots.nearest_cell(place)
    screen.put(column, row, "!", palette.alarm)
  }
}

pub fn draw(edit screen: tui.Frame, shift: Shift) {
  if screen.columns == 0 or screen.rows == 0 { return }
  trial = shift.trial
  var scene = Scene(screen.columns, screen.rows)
  shape = trial.chair.shape(trial.ram.lean, trial.ram.load, trial.softnesses())
  offset = scene.belt_offset(shift)
  scene.draw_belt(offset)
  scene.draw_sitter(trial, shape, hoist(shift))
  if trial.outcome is some(:wrecked(broken)) {
    // An outline of the chair as it was shows where the weak joint belonged.
    fallen = if shift.stage is :verdict {
      progress(shift.stage_ticks, 0, collapse_ticks)
    } else {
      1.0
    }

    if fallen == 1.0 {
      scene.draw_chair(trial, trial.chair.frame.unbent(), offset, 0.0, palette.faint)
    }

    scene.draw_wreck(trial, shape, broken, fallen, offset)
  } else {
    scene.draw_chair(trial, shape, offset, bar_radius, palette.wood)
  }

  scene.dots.paint(edit screen)
  if trial.outcome is none {
    scene.mark_soft_joints(edit screen, trial, shape)
  } else {
    scene.mark_weak_joint(edit screen, trial.chair, offset)
  }
}
