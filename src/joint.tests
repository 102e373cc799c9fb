const onset = 600_000

fn Joint.bear_for(edit self, stress: Size, ticks: Int) {
  for _ in 0..ticks { @bear(stress, onset) }
}

test "a joint is firm up to its onset, and softer from there to its strength" {
  expect settled_softness(onset, onset) == 0
  expect settled_softness(800_000, onset) == 499
  expect settled_softness(full_strength, onset) == 999
}

test "a joint holds its full strength for ever, and breaks at any more" {
  var joint = Joint.new()
  joint.bear_for(full_strength, 1000)
  expect joint.is_soft() and not joint.is_broken()
  joint.bear_for(full_strength + 1, 1)
  expect joint.is_broken()
}

test "even a huge overload takes more than a second to break a firm joint" {
  var joint = Joint.new()
  joint.bear_for(50 * full_strength, 24)
  expect not joint.is_broken()
  joint.bear_for(50 * full_strength, 1)
  expect joint.is_broken()
}

test "a joint firms up half as fast as it softens" {
  var joint = Joint.new()
  joint.bear_for(full_strength, 10)
  joint.bear_for(0, 19)
  expect joint.is_soft()
  joint.bear_for(0, 1)
  expect joint == Joint.new()
}
