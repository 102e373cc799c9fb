import ./picture { Picture, is_near }
import ./player { Machine }
import ./ram { Lean }

// Where the middle of the belt is in dots, and how many dots a centimeter takes. `small` is the
// scene's share of a terminal of 80 by 24.
table Camera | columns: Size | rows: Size | x: F64 | y: F64 | scale: F64 {
  small      | 42            | 18         | 42.0   | 5.0    | 72.0 / 122.0
  large      | 55            | 31         | 55.0   | 6.0    | 1.0
}

fn Camera.place(self, at: Point) -> Point { Point(@x + @scale * at.x, @y + @scale * at.y) }

fn Camera.photograph(self, shift: Shift) -> Picture {
  var screen = tui.Frame.new((@columns, @rows))
  draw(edit screen, shift)
  Picture(screen)
}

// Returns the shift in each tick of its first trial. The ram presses all the while, and changes
// its lean after `turn` ticks, so that sound joints soften and break too.
fn history_of_pressing(seed: u64, first: Lean, second: Lean, turn: Int) -> List<Shift> {
  var shift = Shift(seed), history = List<Shift>()
  shift.lean_to(first)
  shift.wait(belt_ticks)
  shift.obey(:drive(:press))
  while shift.stage is :testing {
    if history.size == turn { shift.lean_to(second) }
    history.push(shift)
    shift.tick()
  }

  history + [shift]
}

fn present_shape(trial: Trial) -> Shape {
  trial.chair.shape(trial.ram.lean, trial.ram.load, trial.joints.map(joint => joint.softness))
}

fn joint_cell(
  picture: Picture,
  camera: Camera,
  chair: Chair,
  shape: Shape,
  at: Size,
) -> (Int, Int) {
  picture.cell_of(camera.place(chair.frame.position(shape, chair.frame.junctions[at].point)))
}

// A ! is at each soft joint and nowhere else, and at one that breaks for the 24 ticks before.
fn check_marks(history: [Shift], camera: Camera) {
  outcome = history[history.size - 1].trial.outcome
  for tick, shift in history[..history.size - 1] {
    is_last_24 = tick >= history.size - 25
    if not is_last_24 and tick % 16 != 0 { continue }
    (trial, picture) = (shift.trial, camera.photograph(shift))
    shape = present_shape(trial)
    var soft = Set<(Int, Int)>()
    for at, joint in trial.joints {
      if joint.softness > 0 {
        soft.add(joint_cell(picture, camera, trial.chair, shape, at))
      }
    }

    expect picture.cells_with('!') == soft and picture.cells_with('X').is_empty()
    if is_last_24 and outcome is some(:wrecked(at)) {
      expect picture.cells_with('!').has(joint_cell(picture, camera, trial.chair, shape, at))
    }
  }
}

test "the soft joints are marked, and no others" (
  seed: u64,
  first: Lean,
  second: Lean,
  turn: u8,
  camera: Camera,
) {
  check_marks(history_of_pressing(seed, first, second, turn), camera)
}

test "a soft joint that bends out of the picture is marked at its edge" {
  // The last three of these chairs break at that joint.
  history = each(
    history_of_pressing(18, 3, 0, 80),
    history_of_pressing(130, 3, 3, 0),
    history_of_pressing(305, -3, 3, 100),
    history_of_pressing(9, 3, -3, 190),
  )

  check_marks(history, each(Camera.all))
}

test "the X is at the weak joint, whichever joint broke" (
  seed: u64,
  first: Lean,
  second: Lean,
  turn: u8,
  camera: Camera,
) {
  var history = history_of_pressing(seed, first, second, turn)
  var shift = history.pop() else panic("time passed")
  chair = copy shift.trial.chair
  for _ in 0..3 {
    picture = camera.photograph(shift)
    weak = joint_cell(picture, camera, chair, chair.frame.unbent(), chair.weak_joint)
    expect picture.cells_with('X') == Set.of([weak]) and picture.cells_with('!').is_empty()
    shift.wait(collapse_ticks / 2)
  }
}

test "the X is at the weak joint of a chair that's sold, or that nobody loaded" (
  seed: u64,
  is_loaded: Bool,
  camera: Camera,
) {
  var shift = Shift(seed)
  shift.wait(belt_ticks)
  if is_loaded { shift.obey(:drive(:press)) }
  shift.wait(10)
  shift.obey(:drive(:hold))
  shift.wait(700)
  expect shift.outcomes == [:rated(if is_loaded { 8 } else { 0 })]

  (chair, picture) = (shift.trial.chair, camera.photograph(shift))
  weak = joint_cell(picture, camera, chair, chair.frame.unbent(), chair.weak_joint)
  expect picture.cells_with('X') == Set.of([weak])
}

test "the chair is drawn in the shape that its load and its soft joints give it" (
  seed: u64,
  first: Lean,
  second: Lean,
  turn: u8,
  camera: Camera,
) {
  history = history_of_pressing(seed, first, second, turn)
  for tick in [0, history.size / 2, history.size - 2] {
    (trial, picture) = (history[tick].trial, camera.photograph(history[tick]))
    (built, shape) = (trial.chair.frame, present_shape(trial))
    curves = List.filled_by(built.bars.size, bar => built.curve(shape, bar))
    wood = curves.flat_map(curve => curve.map(at => camera.place(at)))
    for at in wood.filter(at => picture.has_room_for(at)) {
      expect picture.style_at(at) == palette.wood or picture.letters.has(picture.cell_of(at))
    }

    // A cell has one style, so dots of the sitter or the belt can take the wood's.
    expect picture.dots_in(palette.wood).all(dot => is_near(dot, wood, 6.0))
  }
}

// Returns the mean position of the dots that have this style, in the large picture.
fn center_of(shift: Shift, style: Style) -> Point {
  dots = Camera.large.photograph(shift).dots_in(style)
  expect not dots.is_empty()
  var total = Point(0.0, 0.0)
  for dot in dots { total = total.plus(dot) }
  total.times(1.0 / F64(dots.size))
}

test "the sitter's lap rests on the bent seat" (seed: u64, lean: Lean) {
  history = history_of_pressing(seed, lean, lean, 0)
  for shift in [history[0], history[history.size / 2]] {
    picture = Camera.large.photograph(shift)
    seat =
      [hips, thighs].map(at => shift.trial.chair.frame.position(present_shape(shift.trial), at))

    // The lap is 8 cm thick, and its middle is 8.3 cm above the middle of the seat.
    for (at, height) in [(0, 5.3), (0, 11.3), (1, 5.3), (1, 11.3)] {
      lap = Camera.large.place(seat[at].plus(Point(0.0, height)))
      expect picture.style_at(lap) is not none or picture.letters.has(picture.cell_of(lap))
    }
  }
}

test "the sitter leans the way that the ram does" (seed: u64) {
  centers = [-3, 0, 3].map(lean => {
    var shift = Shift(seed)
    shift.lean_to(lean)
    shift.wait(belt_ticks + 12)
    center_of(shift, palette.machine).x
  })

  expect centers[0] < centers[1] < centers[2]
}

test "the belt brings a chair in from the left, and takes it out to the right" (seed: u64) {
  var shift = Shift(seed)
  shift.wait(5)
  arriving = center_of(shift, palette.wood).x
  shift.wait(700)
  at_rest = center_of(shift, palette.wood).x
  shift.move_on()
  shift.wait(10)
  expect arriving + 10.0 < at_rest < center_of(shift, palette.wood).x - 10.0
}

test "a wreck falls in a heap, and the sitter is hoisted clear" (seed: u64) {
  var history = history_of_pressing(seed, -3, -3, 0)
  var shift = history.pop() else panic("time passed")
  shift.wait(collapse_ticks)
  picture = Camera.large.photograph(shift)
  heap = picture.dots_in(palette.wood)
  heap_top = 45.0
  expect not heap.is_empty() and heap.all(dot => dot.y < heap_top)
  expect picture.dots_in(palette.machine).all(dot => dot.y > heap_top)
}
