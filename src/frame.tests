// The expected values here come from the textbook formulas for beams.

const rigidity = 100_000.0

fn is_close(actual: F64, expected: F64) -> Bool {
  (actual - expected).abs() < 0.002 * expected.abs()
}

// A beam of 100 cm on two feet. If it's glued, it's made of two halves.
fn beam(is_glued: Bool) -> Frame {
  Frame {
    points: [Point(0.0, 0.0), Point(50.0, 0.0), Point(100.0, 0.0)],
    bars: if is_glued { [[0, 1], [1, 2]] } else { [[0, 1, 2]] },
    junctions: if is_glued { [Junction { name: "middle", bar: 1, point: 1 }] } else { [] },
    feet: [0, 2],
    rigidity,
  }
}

const weight: List<Force> = [Force { point: 1, push: Point(0.0, -10.0) }]
const beam_sag = 10.0 * 100.0 * 100.0 * 100.0 / (48.0 * rigidity)

test "a beam sags by PL³/48EI in the middle, and 11/16 of that at a quarter" {
  frame = beam(false)
  shape = frame.bent_by(weight)
  expect is_close(shape.shift(1).y, -beam_sag)
  expect is_close(frame.curve(shape, 0)[4].y, -beam_sag * 11.0 / 16.0)
}

test "a joint in the middle of a beam carries PL/4, and adds its own turn to the sag" {
  frame = beam(true)
  shape = frame.bent_by(weight)
  expect is_close(frame.torque(shape, 0), 250.0)
  expect is_close(shape.shift(1).y, -beam_sag - 25.0 * 250.0 * joint_length / rigidity)
}

test "a joint that slips lets the beam fold, with its halves straight" {
  frame = beam(true)
  shape = frame.slipped_at(0)
  expect is_close(shape.shift(1).y, -25.0)
  expect is_close(frame.curve(shape, 1)[4].y, -12.5)
}

test "a push from the side puts Ph/2 on each corner of a portal" {
  frame = Frame {
    points: [Point(0.0, 0.0), Point(0.0, 40.0), Point(60.0, 40.0), Point(60.0, 0.0)],
    bars: [[1, 2], [0, 1], [3, 2]],
    junctions: [
      Junction { name: "left", bar: 1, point: 1 },
      Junction { name: "right", bar: 2, point: 2 },
    ],
    feet: [0, 3],
    rigidity,
  }

  shape = frame.bent_by([Force { point: 1, push: Point(10.0, 0.0) }])
  expect is_close(frame.torque(shape, each(0, 1)).abs(), 200.0)
  expect shape.shift(2).x > 0.0
}
