import ./career { Day }
import ./player { Machine, come_back, move_on, start_career, take_in_all }
import ./ram { Lean }
import ./trial { Outcome }

test "a week of perfect sales scores $1226, and the next week starts afresh" {
  var app = start_career(1)
  for at, (quota, till) in [(550, 443), (750, 750), (950, 965), (1200, 1144), (1250, 1226)] {
    expect app.seed == u64(1 + at) and app.career?.day == Day.all[at]
    expect app.quota() == Size(quota) and app.settlement() is none
    take_in_all(edit app, app.shift.total_limit)
    expect app.settlement()?.till == Size(till)
    app.start_next_shift()
  }

  app = come_back(app)
  expect app.seed == 6 and app.quota() == 550 and app.earlier_best == 1558
  expect app.career is some(now) and now.day is :monday and now.till == 0 and now.best_week == 1226
}

test "every quota can be met, since every chair can be sold for its best limit" (seed: u64) {
  var app = start_career(seed)
  take_in_all(edit app, app.shift.total_limit)
  expect Day.all.all(day => day.quota(app.shift.total_limit) <= app.shift.takings())
}

test "a shift is settled once, however often the player comes back to its report" {
  var app = start_career(1)
  take_in_all(edit app, 705)
  for _ in 0..3 {
    app = come_back(app)
    app.start_next_shift()
    expect app.mode is :opening
    app.confirm()
    expect app.shows_report() and app.seed == 1 and app.settlement()?.till == 77
  }

  app.start_next_shift()
  app.start_next_shift()
  expect app.seed == 2 and come_back(app).career?.till == 77
}

// A career by the rules alone. `outcomes` has those of this shift that the player could know.
type Model {
  seed: u64,
  day: Int = 0,
  till: Int = 0,
  best_week: Int? = none,
  outcomes: List<Outcome> = [],
  loaded_chairs: Set<Int> = Set(),
}

fn Model.watch(edit self, app: App) {
  if app.shift.trial.ram.load > 0 { @loaded_chairs.add(app.shift.position) }
  if app.shift.trial.outcome is some(outcome) and @outcomes.size == app.shift.position {
    @outcomes.push(outcome)
  }
}

fn Model.leave(edit self) {
  if @loaded_chairs.has(@outcomes.size) { @outcomes.push(:abandoned) }
}

fn Model.start_next_shift(edit self) {
  limits = Shift(@seed).chairs.sum(chair => chair.limit_kg(chair.best_lean()))
  var quota = 0
  while 100 * (quota + 50) <= [40, 55, 70, 80, 90][@day] * limits { quota += 50 }
  takings = @outcomes.sum(outcome => if outcome is :rated(kg) { kg } else { 0 })
  @till += if takings > quota { (takings - quota) / 2 } else { takings - quota }
  @day += 1
  if @day == 5 and @till >= 0 { @best_week = max(@best_week else 0, @till) }
  if @day == 5 or @till < 0 { (@day, @till) = (0, 0) }
  (@seed, @outcomes, @loaded_chairs) = (@seed +% 1, [], Set())
}

// `sell_well` sells up to 32 chairs at their limits, so that weeks get finished.
type Step = order(Command) | press | wait(u8) | enter | pause | next | leave | sell_well(u8)

fn sell_well(edit app: App, edit model: Model) {
  if app.mode is not :playing { app.confirm() }
  if app.shift.stage is :verdict | :leaving { move_on(edit app) }
  if app.shift.stage is not :arriving { return }
  player.sell(edit app, app.shift.trial.chair.best_kg())
  model.watch(app)
}

fn take_step(edit app: App, edit model: Model, step: Step) {
  match step {
    :order(command) => app.obey(command)
    :press => {
      app.obey(:drive(:press))
      take_step(edit app, edit model, :wait(17))
    }
    :wait(ticks) => for _ in 0..ticks {
      app.play_beat()
      model.watch(app)
    }
    :enter => app.confirm()
    :pause => app.pause_or_play_on()
    :next => {
      if app.shows_report() { model.start_next_shift() }
      app.start_next_shift()
    }
    :leave => {
      model.leave()
      app = come_back(app)
    }
    :sell_well(chairs) => for _ in 0..=Int(chairs) % 32 {
      if app.shows_report() { take_step(edit app, edit model, :next) }
      sell_well(edit app, edit model)
    }
  }
}

test "however it's played and left, a career follows the model" (seed: u64, steps: List<Step>) {
  var app = start_career(seed), model = Model { seed }
  for step in steps.first_items(32) {
    take_step(edit app, edit model, step)
    now = app.career else panic("it's a career")
    expect app.seed == model.seed and app.shift.outcomes == model.outcomes
    expect Int(now.day) == model.day and now.till == model.till
    expect now.best_week.map(score => Int(score)) == model.best_week

    // No chair that has been loaded comes back for another go.
    if app.shift.stage is :arriving { expect not model.loaded_chairs.has(app.shift.position) }
  }
}

fn resting_at(seed: u64, kg: Int) -> App {
  var app = App(seed)
  app.confirm()
  app.rest_at(kg)
  app
}

// Hurries, and returns how many ticks passed in each beat of the hurry.
fn ticks_in_each_beat(edit app: App) -> List<Int> {
  var ticks = List<Int>()
  app.hurry()
  while app.is_hurrying {
    before = app.shift.trial.readings.size
    app.play_beat()
    ticks.push(app.shift.trial.readings.size - before)
  }

  ticks
}

test "a hurry has five ticks in a beat, and stops at the very tick that earns the rating" {
  var waited = resting_at(1, 40)
  waited.wait(each(0..5))
  var hurried = copy waited
  ticks = ticks_in_each_beat(edit hurried)
  expect ticks.size <= 12 and ticks[..ticks.size - 1].all(count => count == 5)
  while waited.shift.trial.record.rating < 40 { waited.play_beat() }
  expect hurried == waited
}

// `rest` raises the load by up to 63 kg and stops there, so that there are counts to hurry.
type Move = order(Command) | rest(u8) | wait(u8) | hurry | enter | pause | ask | room(Bool)

// One game in which the player hurries, and its twin, which gets the same orders at the same ticks.
// `should_hurry` is what the rules say of the first, and `shown` has its softnesses in each beat.
type Twins { hurried: App, waited: App, should_hurry: Bool = false, shown: List<List<Int>> = [] }

fn Twins.new(seed: u64) -> Twins {
  Twins { hurried: resting_at(seed, 0), waited: resting_at(seed, 0) }
}

fn Twins.beats_marked(self, joint: Int) -> Int {
  @shown.size - 1 - (@shown.find_last_where(softnesses => softnesses[joint] == 0) else -1)
}

// Whether a joint that softened in an extra tick now, and then once a beat, would break too soon.
fn Twins.is_warning_at_risk(self) -> Bool {
  for at, joint in @waited.shift.trial.joints {
    var softness = joint.softness + 40, beats = @beats_marked(at)
    while softness < 1000 { (softness, beats) = (softness + 40, beats + 1) }
    if beats < 21 { return true }
  }

  false
}

fn is_resting_in_a_count(app: App) -> Bool {
  trial = app.shift.trial
  app.mode is :playing
    and app.shift.stage is :testing
    and trial.ram.drive is :hold
    and trial.ram.speed == 0
    and trial.ram.load >= 1000 * (trial.record.rating + 1)
    and trial.readings.size < 600
}

fn Twins.beat(edit self) {
  was_testing = @hurried.is_running() and @hurried.shift.stage is :testing
  if was_testing {
    @shown.push(@hurried.shift.trial.joints.map(joint => Int(joint.softness)))
  }

  @hurried.play_beat()
  if was_testing and @hurried.shift.trial.outcome is some(:wrecked(at)) {
    expect 50ms * @beats_marked(at) > 1s
  }

  for tick in 0..if @should_hurry { 5 } else { 1 } {
    if tick > 0 and @is_warning_at_risk() { break }
    @waited.play_beat()
    if not is_resting_in_a_count(@waited) {
      @should_hurry = false
      break
    }
  }
}

fn make_move(edit app: App, move: Move) {
  match move {
    :order(command) => app.obey(command)
    :enter => app.confirm()
    :pause => app.pause_or_play_on()
    :ask => app.ask_to_quit()
    :room(has_room) => app.set_room(has_room)
    :rest(_) | :wait(_) | :hurry => {}
  }
}

Twins is Machine {
  fn present_trial(self) -> read Trial { @hurried.shift.trial }
  fn is_arriving(self) -> Bool { @hurried.is_arriving() }
  fn order(edit self, command: Command) { @play(:order(command)) }
  fn step(edit self) { @beat() }
}

// Unlike the player's `rest_at`, this may find the game paused, or the ram on its way down.
fn Twins.try_to_rest_at(edit self, kg: Int) {
  loop {
    @steer_to(kg)
    ram = @hurried.shift.trial.ram
    if not @hurried.is_running() or @hurried.shift.stage is not :testing { return }
    if ram.speed == 0 and ram.load >= 1000 * kg { return @play(:order(:drive(:hold))) }
    @beat()
  }
}

fn Twins.play(edit self, move: Move) {
  match move {
    :rest(kg) => @try_to_rest_at(min(@hurried.shift.trial.ram.load / 1000 + Int(kg) % 64, 300))
    :wait(beats) => @wait(Int(beats) % 32)
    :hurry => {
      @hurried.hurry()
      @should_hurry = is_resting_in_a_count(@waited)
    }
    else => {
      make_move(edit @hurried, move)
      make_move(edit @waited, move)
      if move is not :room(true) { @should_hurry = false }
    }
  }

  expect @hurried.shift == @waited.shift and @hurried.is_hurrying == @should_hurry
}

test "however it's played, a hurried game follows the model, and is the game of one who waited" (
  seed: u64,
  rounds: List<(u8, Move, u8, Move)>,
) {
  var twins = Twins(seed)
  for (kg, before, beats, during) in rounds.first_items(8) {
    for move in [Move.rest(kg), before, :hurry, :wait(beats), during, :wait(2), :room(true)] {
      twins.play(move)
    }

    if not twins.waited.is_running() { twins.play(:enter) }
  }
}

test "a joint has its second's warning, even if it's hurried near its limit and then pressed" (
  seed: u64,
  lean: Lean,
  over: u8,
  beats: u8,
) {
  var twins = Twins(seed)
  chair = copy twins.hurried.shift.trial.chair
  twins.lean_to(chair.best_lean())
  twins.play(:wait(12))
  twins.try_to_rest_at(min(chair.limit_kg(lean) - 4 + Int(over) % 16, 300))
  twins.lean_to(lean)
  for move in [Move.hurry, :wait(beats), :order(:drive(:press)), :wait(31), :wait(31)] {
    twins.play(move)
  }
}

test "a hurry waits only while a warning is at risk, and then picks up again" {
  // At 60 kg this chair is firm upright, creaks two notches forward, and just holds at three.
  var app = resting_at(1, 60)
  is_warned = each(false, true)
  for _ in 0..2 { app.obey(:lean_forward) }
  if is_warned { app.wait(25) }
  app.obey(:lean_forward)
  ticks = ticks_in_each_beat(edit app)
  expect app.shift.trial.record.rating == 60
  expect ticks.has(1) == not is_warned and ticks[ticks.size - 2] == 5
}
