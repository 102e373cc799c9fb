fn chair_from(kind: Design, seed: u64) -> Chair {
  var rng = random.new(seed)
  Chair(kind, edit rng)
}

// Every joint is firm but one.
fn softnesses(chair: Chair, soft: Size, softness: Softness) -> List<Softness> {
  List.filled_by(chair.joint_count(), at => if at == soft { softness } else { 0 })
}

fn most_stressed(chair: Chair, lean: Lean) -> Size {
  stresses = List.filled_by(chair.joint_count(), at => chair.stress(at, lean, 100_000))
  stresses.find_max_by(stress => stress) else panic("a chair has joints")
}

test "every chair can be rated, and can be broken at its weak joint" (kind: Design, seed: u64) {
  chair = chair_from(kind, seed)
  leans = List.filled_by(7, at => Lean(at - 3))
  expect leans.all(lean => 34 <= chair.limit_kg(lean) <= chair.limit_kg(chair.best_lean()))
  expect leans.any(
    lean => chair.limit_kg(lean) < 103 and most_stressed(chair, lean) == chair.weak_joint
  )
}

test "a weak backrest is spared by leaning forward, and a weak front leg by leaning back" {
  kind = each(Design.kitchen, Design.bar_stool)
  for seed in 0..60 {
    chair = chair_from(kind, u64(seed))
    name = chair.frame.junctions[chair.weak_joint].name
    if name == "backrest" { expect chair.best_lean() > 0 }
    if name == "front leg" { expect chair.best_lean() < 0 }
  }
}

test "a joint halfway to breaking adds an eighth or more to the give" (
  kind: Design,
  seed: u64,
  lean: Lean,
) {
  chair = chair_from(kind, seed)
  for at in 0..chair.joint_count() {
    give = chair.give(lean, 50_000, softnesses(chair, at, 500))
    expect give >= 1.125 * chair.firm_give(lean, 50_000)
  }
}

test "the give is how far the bent frame lets the sitter sink" (
  kind: Design,
  seed: u64,
  lean: Lean,
) {
  chair = chair_from(kind, seed)
  soft = softnesses(chair, most_stressed(chair, lean), 50)
  sunk = chair.shape(lean, 20_000, soft).work(sitter_forces(lean))
  expect (sunk / chair.give(lean, 20_000, soft) - 1.0).abs() < 1e-6
}

test "a chair's bending says nothing of its flaw while its joints are firm" (
  kind: Design,
  seed: u64,
  lean: Lean,
  load: Grams,
) {
  chair = chair_from(kind, seed)
  other = Chair {
    ..chair,
    weak_joint: (chair.weak_joint + 1) % chair.joint_count(),
    flaw: :sound,
    strengths: chair.strengths.reversed(),
  }

  firm = softnesses(chair, 0, 0)
  expect other.shape(lean, load, firm) == chair.shape(lean, load, firm)
  expect other.give(lean, load, firm) == chair.give(lean, load, firm)
}

test "a joint's stress is the torque that the gauge's load puts on it, over its strength" (
  kind: Design,
  seed: u64,
  lean: Lean,
  load: Grams,
) {
  chair = chair_from(kind, seed)
  forces = sitter_forces(lean).map(force => {
    frame.Force { ..force, push: force.push.times(F64(load / 1000)) }
  })

  bent = chair.frame.bent_by(forces)
  for at, strength in chair.strengths {
    expected = 1e6 * chair.frame.torque(bent, at).abs() / strength
    expect (F64(chair.stress(at, lean, load)) - expected).abs() < 2.0
  }
}

test "every joint but the weak one bears 100 kg at every lean" (kind: Design, seed: u64) {
  chair = chair_from(kind, seed)
  leans = List.filled_by(7, at => Lean(at - 3))
  for at in 0..chair.joint_count() {
    worst = leans.map(lean => chair.stress(at, lean, 100_000)).max() else panic("there are leans")
    if at == chair.weak_joint {
      expect worst > 980_000 and chair.condition(at) == chair.flaw and chair.flaw is not :sound
    } else {
      expect worst <= 1_000_000 and chair.condition(at) is :sound
    }
  }
}

test "each flaw breaks as far over the line as the instructions say" {
  (flaw, factor) = each((Condition.dry_glue, 1.45), (Condition.loose_tenon, 1.9))
  chair = Chair { ..chair_from(:kitchen, 1), flaw }
  give = chair.give(0, 50_000, softnesses(chair, chair.weak_joint, breaking_softness))
  expect (give / chair.firm_give(0, 50_000) - factor).abs() < 1e-9
}

test "the flaw can be of any kind, and at any joint" {
  kind = each(Design.all)
  chairs = List.filled_by(60, seed => chair_from(kind, u64(seed)))
  expect Set.of(chairs.map(chair => chair.weak_joint)).size == chairs[0].joint_count()
  expect Set.of(chairs.map(chair => chair.flaw.title)).size == 4
}
