import ./player { Machine }

test "a shift is eight chairs, and only those that are sold earn anything" (seed: u64) {
  var shift = Shift(seed)
  for at in 0..8 {
    expect shift.stage is :arriving and shift.position == at
    if at % 2 == 0 { shift.sell_cheaply() } else { shift.wreck() }
    shift.wait(verdict_ticks)
    shift.move_on()
    shift.wait(belt_ticks)
  }

  expect shift.stage is :over and shift.takings() == 4 * 32
  expect shift.outcomes.count(outcome => outcome is :wrecked(_)) == 4
}

test "a wreck earns nothing, whatever rating it had" {
  var shift = Shift(1)
  shift.wreck()
  expect shift.trial.record.rating > 0 and shift.takings() == 0
}

test "a verdict can't be skipped in its first second, and then waits for the player" {
  var shift = Shift(1)
  shift.wreck()
  shift.wait(19)
  shift.move_on()
  shift.wait(1000)
  expect shift.stage is :verdict
  shift.move_on()
  expect shift.stage is :leaving
}

test "a seed always brings the same chairs, with every design among them" (seed: u64) {
  expect Shift(seed).chairs == Shift(seed).chairs and Shift(seed).chairs != Shift(seed +% 1).chairs
  expect Design.all.all(kind => Shift(seed).chairs.any(made => made.design == kind))
}

test "every design comes up once before any comes up again" (seed: u64) {
  designs = Shift(seed).chairs.map(made => made.design)
  expect Set.of(designs[..6]).size == 6 and designs[6] != designs[7]
}

test "a shift adds up the best limits of its chairs" {
  totals = [1, 2, 3, 4, 5, 10].map(seed => Shift(u64(seed)).total_limit)
  expect totals == [1436, 1364, 1380, 1558, 1414, 997]
}

fn Shift.next_chair(edit self) {
  @wait(verdict_ticks)
  @move_on()
  @wait(belt_ticks)
}

test "a shift is resumed at the next untested chair, or else at its end" {
  var shift = Shift(1)
  for at in 0..8 {
    expect Shift.resume(1, shift.bookmark()) == shift
    if at % 2 == 0 { shift.sell_cheaply() } else { shift.wreck() }
    resumed = Shift.resume(1, shift.bookmark())
    shift.next_chair()
    expect resumed.outcomes == shift.outcomes
    expect resumed.stage == shift.stage and resumed.position == shift.position
  }
}

test "a chair that has had no load arrives afresh, though the ram has leaned and has its orders" {
  var shift = Shift(1)
  shift.obey(:lean_back)
  shift.wait(500)
  shift.obey(:drive(:press))
  expect not shift.is_chair_at_stake() and Shift.resume(1, shift.bookmark()) == Shift(1)
}

test "a chair that has had any load is abandoned, even after backing off" {
  var shift = Shift(1)
  shift.wait_for_chair()
  shift.obey(:drive(:press))
  shift.wait(each(1, 20))
  shift.obey(:drive(each(:hold, :back_off)))
  shift.wait(each(0, 100))
  resumed = Shift.resume(1, shift.bookmark())
  expect shift.is_chair_at_stake() and not resumed.is_chair_at_stake()
  expect resumed.outcomes == [:abandoned] and resumed.takings() == 0
  expect resumed.stage is :verdict and resumed.position == 0
}

test "an abandoned chair's verdict is owed until it has been shown" {
  bookmark = Bookmark { outcomes: [:rated(84), :abandoned], owes_verdict: true }
  var shift = Shift.resume(1, bookmark)
  expect shift.bookmark() == bookmark
  shift.tick()
  resumed = Shift.resume(1, shift.bookmark())
  expect resumed.stage is :arriving and resumed.outcomes == bookmark.outcomes
}
