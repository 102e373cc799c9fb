// How a flat frame of elastic bars bends, by the stiffness method. Lengths are in centimeters and
// forces in kilograms.
import ./point { Point }
import ./springs { Springs, Stretch }

// A bar is far harder to stretch than to bend, and a foot is clamped harder still.
const stretching_stiffness = 1e6
const foot_stiffness = 1e8

// A firm joint turns as much as this length of bar bends.
const joint_length = 12.0

// One piece of wood, as the indexes of the points that it passes through.
pub type Bar = List<Size>

// A bar that's glued to another at a point. The other bar sets that point's angle, and this one can
// turn against it.
pub data Junction { name: Text, bar: Size, point: Size }

pub data Frame {
  points: List<Point>,
  bars: List<Bar>,
  junctions: List<Junction>,
  // The points that are clamped to the belt. They can turn, but not move.
  feet: List<Size>,
  // The bars' resistance to bending, which engineers call EI.
  rigidity: F64,
}

pub data Force { point: Size, push: Point }

// How far a frame has moved: the x, y and angle of each point, and then the angle of the glued bar
// at each junction.
pub type Shape { values: List<F64> }

pub fn Shape.shift(self, point: Size) -> Point { Point(@values[3 * point], @values[3 * point + 1]) }

pub fn Shape.add(edit self, other: Shape, factor: F64) {
  for at, value in other.values { @values[at] += factor * value }
}

// Returns how far these forces travel when the frame takes this shape, weighted by their sizes.
pub fn Shape.work(self, forces: [Force]) -> F64 {
  var total = 0.0
  for force in forces { total += force.push.dot(@shift(force.point)) }
  total
}

fn Frame.unknowns(self) -> Size { 3 * @points.size + @junctions.size }

// Returns which unknown is this bar's angle at this point.
fn Frame.angle_index(self, bar: Size, point: Size) -> Size {
  glued = @junctions.find_where(junction => junction.bar == bar and junction.point == point)
  if glued is some(junction) { 3 * @points.size + junction } else { 3 * point + 2 }
}

// How far a junction's bar has turned against the bar that it's glued to.
fn Frame.turn(self, junction: Size) -> Stretch {
  [(3 * @points.size + junction, 1.0), (3 * @junctions[junction].point + 2, -1.0)]
}

fn Frame.joint_stiffness(self) -> F64 { @rigidity / joint_length }

// How much further `to` has moved in this direction than `from` has.
fn relative_shift(from: Size, to: Size, direction: Point) -> Stretch {
  Point { x, y } = direction
  [(3 * to, x), (3 * to + 1, y), (3 * from, -x), (3 * from + 1, -y)]
}

// A straight length of bar acts as three springs. One resists stretching, one resists bending into
// an arc, and one resists bending into an S.
fn Frame.add_span(self, edit system: Springs, bar: Size, from: Size, to: Size) {
  along = @points[to].minus(@points[from])
  length = along.length()
  (start, end) = (@angle_index(bar, from), @angle_index(bar, to))
  system.add(stretching_stiffness / length, relative_shift(from, to, along.times(1.0 / length)))
  system.add(@rigidity / length, [(start, 1.0), (end, -1.0)])

  var s_bend = relative_shift(from, to, along.quarter_turned().times(-2.0 / (length * length)))
  s_bend.extend([(start, 1.0), (end, 1.0)])
  system.add(3.0 * @rigidity / length, s_bend)
}

fn Frame.solve(self, take forces: List<F64>) -> Shape {
  var system = Springs.new(@unknowns())
  for index, bar in @bars {
    for at in 1..bar.size { @add_span(edit system, index, bar[at - 1], bar[at]) }
  }

  for junction in 0..@junctions.size { system.add(@joint_stiffness(), @turn(junction)) }
  for foot in @feet {
    for axis in 0..2 { system.add(foot_stiffness, [(3 * foot + axis, 1.0)]) }
  }

  Shape { values: system.solve(forces) }
}

pub fn Frame.unbent(self) -> Shape { Shape { values: List.filled(@unknowns(), 0.0) } }

pub fn Frame.bent_by(self, forces: [Force]) -> Shape {
  var totals = List.filled(@unknowns(), 0.0)
  for force in forces {
    totals[3 * force.point] += force.push.x
    totals[3 * force.point + 1] += force.push.y
  }

  @solve(totals)
}

// Returns the shape that the frame takes when this junction's glue slips by a radian.
pub fn Frame.slipped_at(self, junction: Size) -> Shape {
  var torques = List.filled(@unknowns(), 0.0)
  for (index, weight) in @turn(junction) { torques[index] = weight * @joint_stiffness() }
  @solve(torques)
}

// Returns the torque on a junction's glue, in a shape from `bent_by`.
pub fn Frame.torque(self, shape: Shape, junction: Size) -> F64 {
  var angle = 0.0
  for (index, weight) in @turn(junction) { angle += weight * shape.values[index] }
  angle * @joint_stiffness()
}

pub fn Frame.position(self, shape: Shape, point: Size) -> Point {
  @points[point].plus(shape.shift(point))
}

// Returns points along a bent bar. Between two of the frame's points, it follows a cubic curve.
pub fn Frame.curve(self, shape: Shape, bar: Size) -> List<Point> {
  steps = 8
  points = @bars[bar]
  var curve: List<Point> = [@position(shape, points[0])]
  for at in 1..points.size {
    (from, to) = (points[at - 1], points[at])
    (start, end) = (@position(shape, from), @position(shape, to))
    across = @points[to].minus(@points[from]).quarter_turned()
    tilt = shape.shift(to).minus(shape.shift(from)).dot(across) / across.dot(across)
    start_angle = shape.values[@angle_index(bar, from)] - tilt
    end_angle = shape.values[@angle_index(bar, to)] - tilt
    for step in 1..=steps {
      share = F64(step) / F64(steps)
      bow = share * (1.0 - share) * (start_angle * (1.0 - share) - end_angle * share)
      curve.push(start.toward(end, share).plus(across.times(bow)))
    }
  }

  curve
}
