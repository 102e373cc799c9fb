test "every design stands, and gives by a visible amount at every lean" (seed: u64) {
  var rng = random.new(seed)
  for design in Design.all {
    built = design.build(edit rng)
    for lean in -max_lean..=max_lean {
      forces = sitter_forces(lean)
      give_at_100_kg = 100.0 * built.bent_by(forces).work(forces)
      expect 0.5 < give_at_100_kg < 15.0
    }
  }
}

test "the whole load is carried at every lean" {
  var down = 0.0
  for force in sitter_forces(each(-max_lean..=max_lean)) { down -= force.push.y }
  expect (down - 1.0).abs() < 1e-9
}

test "leaning back loads the backrest" {
  var rng = random.new(1)
  built = each(Design.all).build(edit rng)
  torques = [-3, 3].map(lean => built.torque(built.bent_by(sitter_forces(lean)), 0).abs())
  expect built.junctions[0].name == "backrest" and torques[0] > torques[1]
}

test "each joint has a name of its own, which says where it is" (seed: u64) {
  var rng = random.new(seed)
  for design in Design.all {
    built = design.build(edit rng)
    expect Set.of(built.junctions.map(junction => junction.name)).size == built.junctions.size
    seat = built.points[hips].y
    for junction in built.junctions {
      Point { x, y } = built.points[junction.point]
      expect match junction.name {
        "backrest" | "rear leg" => x < 0.0 and y == seat
        "front leg" | "arm post" => x > 0.0 and y == seat
        "rear of the rung" => x < 0.0 and 0.0 < y < seat
        "front of the rung" => x > 0.0 and 0.0 < y < seat
        "rear of the arm" => x < 0.0 and y > seat
        "front of the arm" => x > 0.0 and y > seat
        "foot of the post" => y == 0.0
        "top of the post" => y == seat
        else => false
      }
    }
  }
}
