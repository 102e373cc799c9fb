import random
import ./design { Design }
import ./player { Machine, trial_from }

// Long enough for the ram to lean all the way from upright.
const ticks_to_lean = 12

test "a chair holds at its limit, and breaks a kilogram over it" (
  kind: Design,
  seed: u64,
  lean: Lean,
) {
  var trial = trial_from(kind, seed)
  limit = trial.chair.limit_kg(lean)
  trial.lean_to(lean)
  trial.wait(ticks_to_lean)
  trial.rest_at(limit)
  trial.wait(60)
  expect trial.outcome is none and trial.record.rating == limit

  if limit < ram.max_kg {
    trial.rest_at(limit + 1)
    trial.wait(60)
    expect trial.outcome is some(:wrecked(_)) and trial.record.rating <= limit
  }
}

test "wherever the ram stops, a chair breaks just if the gauge is over its limit" (
  kind: Design,
  seed: u64,
  lean: Lean,
) {
  var trial = trial_from(kind, seed)
  limit = trial.chair.limit_kg(lean)
  trial.lean_to(lean)
  trial.wait(ticks_to_lean)

  // Each tick at full speed adds 1.6 kg, so these stops fall on both sides of the limit.
  trial.obey(:drive(:press))
  while trial.ram.resting_load() < (limit - 2) * 1000 { trial.tick() }
  trial.wait(each(0..4))
  gauge = trial.ram.resting_load() / 1000
  trial.obey(:drive(:hold))
  trial.wait(200)
  if gauge <= limit {
    expect trial.outcome is none and trial.record.rating == gauge
  } else {
    expect trial.outcome is some(:wrecked(_)) and trial.ram.load / 1000 > limit
  }
}

test "selling lifts the ram for good, and rates the chair" {
  var trial = trial_from(:kitchen, 1)
  trial.rest_at(30)
  trial.wait(60)
  trial.obey(:drive(:lift))
  trial.obey(:drive(:press))
  trial.wait(20)
  expect trial.outcome == :rated(30)
}

test "the lean may change during a count" {
  var trial = trial_from(:kitchen, 1)
  trial.rest_at(30)
  trial.lean_to(3)
  trial.wait(ticks_to_lean)
  expect trial.ram.lean == 3 and trial.record.rating < 30
  trial.wait(48)
  expect trial.record.rating == 30
}

test "a chair can't be sold before it has a rating, and the ram backs off instead" {
  var trial = trial_from(:kitchen, 1)
  trial.obey(:drive(:press))
  trial.wait(10)
  trial.obey(:drive(:lift))
  trial.wait(100)
  expect trial.outcome is none and trial.ram.load == 0
}

test "the ram lifts when the time is up" {
  var trial = trial_from(:kitchen, 1)
  kg = each(0, 30)
  trial.rest_at(kg)
  trial.wait(trial.ticks_left())
  expect trial.outcome is none
  trial.wait(20)
  expect trial.outcome == :rated(kg)
}

test "selling at the last moment doesn't save a chair from the ram's momentum" {
  var trial = trial_from(:kitchen, 1)
  trial.rest_at(10)
  trial.wait(60)
  trial.obey(:drive(:press))
  while trial.softnesses().all(softness => softness < 800) { trial.tick() }
  trial.obey(:drive(:lift))
  expect trial.ram.drive is :lift
  trial.wait(60)
  expect trial.outcome is some(:wrecked(_))
}

fn Trial.best_limit(self) -> Int { @chair.limit_kg(@chair.best_lean()) }

// Rocks between two leans, `half` ticks at each, up to a load that's 10% over the best limit.
fn Trial.rock(edit self, from: Lean, half: Int, after_tick: fn(Trial)) {
  best = @best_limit()
  @lean_to(from)
  @wait(ticks_to_lean)
  @obey(:drive(:press))
  for tick in 0..700 {
    if tick % (2 * half) == 0 { @obey(:lean_forward) }
    if tick % (2 * half) == half { @obey(:lean_back) }
    if @ram.resting_load() > best * 1100 { @obey(:drive(:hold)) }
    @tick()
    if @outcome is not none { return }
    after_tick(self)
  }
}

// `earned` is the most that a sale at any tick would have brought.
data Rocking { best_limit: Int, rating: Int, earned: Int }

fn rock(kind: Design, seed: u64, from: Lean, half: Int) -> Rocking {
  var trial = trial_from(kind, seed), earned = 0
  trial.rock(from, half, now => {
    if now.record.rating == 0 { return }
    var sold = copy now
    sold.obey(:drive(:lift))
    sold.wait_for_outcome()
    if sold.outcome is some(:rated(kg)) { earned = max(earned, kg) }
  })

  Rocking { best_limit: trial.best_limit(), rating: trial.record.rating, earned }
}

// Rocks this many drawn chairs, and counts those whose rating is over 5% above their best limit.
fn count_large_gains(seed: u64, plays: Int) -> Int {
  var rng = random.new(seed), large_gains = 0
  for _ in 0..plays {
    var trial = Trial(Chair(Design.all[rng.below(Design.all.size)], edit rng))
    trial.rock(rng.below(7) - 3, 4 + rng.below(12), _ => {})
    if 100 * trial.record.rating > 105 * trial.best_limit() { large_gains += 1 }
  }

  large_gains
}

// About one play in 10,000 gains more. At that rate, one batch in 400,000 has three.
test "rocking raises the rating of a drawn chair by 5% at most, with rare exceptions" (seed: u64) {
  expect count_large_gains(seed, 250) <= 2
}

test "of 10,000 chairs, rocking raises the rating of only a few by over 5%" {
  set_time_limit(120s)
  expect count_large_gains(0, 10_000) <= 4
}

test "rocking between two leans never earns 10% more than the best steady lean" (
  kind: Design,
  seed: u64,
  from: Lean,
  period: u8,
) {
  rocking = rock(kind, seed, from, 4 + Int(period) % 12)
  expect 100 * rocking.earned < 110 * rocking.best_limit
}

test "rocking an ordinary chair raises its rating by 5% at most" {
  kind = each(Design.all)
  for seed in 0..48 {
    rocking = rock(kind, u64(seed), seed % 7 - 3, 4 + seed % 12)
    expect rocking.rating <= rocking.best_limit * 105 / 100
  }
}

test "a rare chair gains more by rocking, though it may not survive the sale" {
  expect rock(:kitchen, 640_001, 2, 4) == Rocking { best_limit: 138, rating: 146, earned: 139 }
  expect rock(:bar_stool, 6_799_373_659_849_874_567, 2, 7)
    == Rocking { best_limit: 113, rating: 123, earned: 119 }
}

test "however it's played, a chair leaves in time, and warns before it breaks" (
  kind: Design,
  seed: u64,
  moves: List<(Command, u8)>,
) {
  var trial = trial_from(kind, seed)
  trial.obey(:drive(:press))
  for (command, pause) in moves {
    trial.wait(Int(pause) % 64)
    trial.obey(command)
  }

  trial.wait(700 - trial.readings.size)
  match trial.outcome else panic("it's still under the ram") {
    :rated(kg) => expect kg == trial.record.rating
    :abandoned => panic("nobody left it")
    :wrecked(_) => {
      expect trial.readings.last_items(25).count(reading => reading.is_soft) == 25
      expect trial.give() >= 1.44 * trial.chair.firm_give(trial.ram.lean, trial.ram.load)
    }
  }
}

// A player who reacts 0.3 s late. They press until a joint creaks, slowly if they're careful, back
// off if the give is far over the line, and sell once the count is up.
fn play_by_eye(edit trial: Trial, is_careful: Bool) {
  var ticks_held = 0
  while trial.outcome is none {
    trial.tick()
    seen = trial.readings.get(trial.readings.size - 7) else continue
    over = if seen.is_soft {
      seen.give / trial.chair.firm_give(seen.lean, max(seen.load, 1))
    } else {
      1.0
    }

    if seen.is_soft or ticks_held > 0 { ticks_held += 1 }
    is_too_fast = is_careful and seen.load > 30_000 and trial.ram.speed >= 640
    drive: Drive = if ticks_held > 100 {
      :lift
    } else if over > 1.3 {
      :back_off
    } else if ticks_held > 0 or is_too_fast {
      :hold
    } else {
      :press
    }

    trial.obey(:drive(drive))
  }
}

fn wrecks_in_120_chairs(is_careful: Bool) -> Int {
  var wrecks = 0
  for seed in 0..120 {
    var trial = trial_from(Design.all[seed % Design.all.size], u64(seed))
    play_by_eye(edit trial, is_careful)
    if trial.outcome is some(:wrecked(_)) { wrecks += 1 }
  }

  wrecks
}

test "the warning comes in time for a careful player, but not always for a hasty one" {
  expect wrecks_in_120_chairs(true) <= 6
  expect 12 <= wrecks_in_120_chairs(false) <= 48
}
