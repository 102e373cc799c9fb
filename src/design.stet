// The kinds of chair that the factory makes, and how the sitter's weight falls on them.
import random { Rng }
import ./frame { Bar, Force, Frame, Junction }
import ./point { Point }
import ./ram { Lean, max_lean }

// Each design's rigidity is chosen so that its bending is easy to see.
pub table Design | title: Str         | rigidity: F64 {
  kitchen        | "Kitchen chair"    | 30_000.0
  cafe           | "Cafe chair"       | 28_000.0
  armchair       | "Armchair"         | 28_000.0
  bar_stool      | "Bar stool"        | 11_000.0
  cantilever     | "Cantilever chair" | 1_800_000.0
  zigzag         | "Zigzag chair"     | 1_800_000.0
}

// Every frame begins with the points of its seat and its back.
const seat_rear = 0
pub const hips = 1
pub const thighs = 2
const seat_front = 3
const elbows = 4
pub const shoulders = 5
const back_top = 6

pub fn between(edit rng: Rng, low: F64, high: F64) -> F64 { low + (high - low) * rng.float() }

// Returns the forces of one kilogram of load. Leaning forward moves it to the thighs and shoves the
// seat forward. Leaning back moves it to the hips and presses on the backrest.
pub fn sitter_forces(lean: Lean) -> List<Force> {
  forward = F64(lean + max_lean) / F64(2 * max_lean)
  on_thighs = 0.1 + 0.8 * forward
  [
    Force { point: hips, push: Point(0.0, on_thighs - 1.0) },
    Force { point: thighs, push: Point(0.16 * forward, -on_thighs) },
    Force { point: shoulders, push: Point(0.11 * forward - 0.13, 0.0) },
  ]
}

// The seat is centered on x = 0, and `rake` is how far the top of the back is behind it.
fn seat_and_back(height: F64, depth: F64, back_height: F64, rake: F64, rigidity: F64) -> Frame {
  (rear, front) = (Point(-depth / 2.0, height), Point(depth / 2.0, height))
  top = rear.plus(Point(-rake, back_height))
  var chair = Frame {
    points: [
      rear,
      rear.toward(front, 0.28),
      rear.toward(front, 0.72),
      front,
      rear.toward(top, 0.5),
      rear.toward(top, 0.8),
      top,
    ],
    bars: [[seat_rear, hips, thighs, seat_front]],
    junctions: [],
    feet: [],
    rigidity,
  }

  add_bar(edit chair, [seat_rear, elbows, shoulders, back_top], [(seat_rear, "backrest")])
  chair
}

fn add_point(edit chair: Frame, point: Point) -> Size {
  chair.points.push(point)
  chair.points.size - 1
}

fn add_foot(edit chair: Frame, x: F64) -> Size {
  foot = add_point(edit chair, Point(x, 0.0))
  chair.feet.push(foot)
  foot
}

// `glued_at` has the point and the name of each joint that fixes the new bar to an earlier one.
fn add_bar(edit chair: Frame, take bar: Bar, glued_at: [(Size, Str)]) {
  for (point, name) in glued_at {
    chair.junctions.push(Junction { name, bar: chair.bars.size, point })
  }

  chair.bars.push(bar)
}

// Returns the point that's `rung_share` of the way up the new leg, where a rung can go.
fn add_leg(edit chair: Frame, name: Str, top: Size, splay: F64, rung_share: F64 = 0.5) -> Size {
  foot = add_foot(edit chair, chair.points[top].x + splay)
  middle = add_point(edit chair, chair.points[foot].toward(chair.points[top], rung_share))
  add_bar(edit chair, [foot, middle, top], [(top, name)])
  middle
}

fn add_legs_and_rung(edit chair: Frame, splay: F64, rung_share: F64) {
  rear = add_leg(edit chair, "rear leg", seat_rear, -splay, rung_share)
  front = add_leg(edit chair, "front leg", seat_front, splay, rung_share)
  add_bar(edit chair, [rear, front], [(rear, "rear of the rung"), (front, "front of the rung")])
}

fn add_legs(edit chair: Frame, rear_splay: F64, front_splay: F64) {
  _ = add_leg(edit chair, "rear leg", seat_rear, -rear_splay)
  _ = add_leg(edit chair, "front leg", seat_front, front_splay)
}

fn add_arm(edit chair: Frame) {
  hand = add_point(edit chair, Point(chair.points[seat_front].x, chair.points[elbows].y))
  add_bar(edit chair, [seat_front, hand], [(seat_front, "arm post")])
  add_bar(edit chair, [elbows, hand], [(elbows, "rear of the arm"), (hand, "front of the arm")])
}

// Stands the seat on one post, which rises from the front end of a runner on the floor.
fn add_post_and_runner(edit chair: Frame, top: Size, overhang: F64) {
  heel = add_foot(edit chair, chair.points[seat_rear].x - overhang)
  toe = add_foot(edit chair, chair.points[seat_front].x + overhang / 2.0)
  add_bar(edit chair, [heel, toe], [])
  add_bar(edit chair, [toe, top], [(toe, "foot of the post"), (top, "top of the post")])
}

// Builds a frame to this design. No two have quite the same proportions.
pub fn Design.build(self, edit rng: Rng) -> Frame {
  is_tall = self is :bar_stool
  var chair = seat_and_back(
    height: between(edit rng, 40.0, 47.0) + if is_tall { 12.0 } else { 0.0 },
    depth: between(edit rng, 42.0, 52.0) - if is_tall { 8.0 } else { 0.0 },
    back_height: between(edit rng, 38.0, 46.0) - if is_tall { 12.0 } else { 0.0 },
    rake: between(edit rng, 3.0, 11.0),
    rigidity: @rigidity,
  )

  splay = between(edit rng, 1.0, 7.0)
  match self {
    :kitchen => add_legs_and_rung(edit chair, splay, between(edit rng, 0.3, 0.5))
    :cafe => add_legs(edit chair, splay + 4.0, between(edit rng, 2.0, 10.0))
    :armchair => {
      add_legs(edit chair, splay, 0.0)
      add_arm(edit chair)
    }
    :bar_stool => add_legs_and_rung(edit chair, splay + 6.0, between(edit rng, 0.3, 0.45))
    :cantilever => add_post_and_runner(edit chair, seat_front, splay)
    :zigzag => add_post_and_runner(edit chair, seat_rear, splay)
  }

  chair
}
