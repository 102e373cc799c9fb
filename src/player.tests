// A player for the tests, who has only the orders that the keys give.
import random
import ./app { App, Progress }
import ./chair { Chair }
import ./design { Design }
import ./ram { Lean }
import ./shift { Shift }
import ./trial { Command, Trial }

// Whatever the player can work the ram of. A step is a tick, or for an app, a beat.
pub trait Machine {
  present_trial(self) -> read Trial
  is_arriving(self) -> Bool { false }
  order(edit self, command: Command)
  step(edit self)
}

Trial is Machine {
  fn present_trial(self) -> read Trial { self }
  fn order(edit self, command: Command) { @obey(command) }
  fn step(edit self) { @tick() }
}

Shift is Machine {
  fn present_trial(self) -> read Trial { @trial }
  fn is_arriving(self) -> Bool { @stage is :arriving }
  fn order(edit self, command: Command) { @obey(command) }
  fn step(edit self) { @tick() }
}

App is Machine {
  fn present_trial(self) -> read Trial { @shift.trial }
  fn is_arriving(self) -> Bool { @shift.is_arriving() }
  fn order(edit self, command: Command) { @obey(command) }
  fn step(edit self) { @play_beat() }
}

pub fn trial_from(kind: Design, seed: u64) -> Trial {
  var rng = random.new(seed)
  Trial(Chair(kind, edit rng))
}

pub fn Machine.wait(edit self, steps: Int) {
  for _ in 0..steps { @step() }
}

pub fn Machine.wait_for_chair(edit self) {
  while @is_arriving() { @step() }
}

pub fn Machine.has_outcome(self) -> Bool { @present_trial().outcome is not none }

pub fn Machine.wait_for_outcome(edit self) {
  while not @has_outcome() { @step() }
}

// Only gives the orders. The ram then takes up to four ticks for each notch.
pub fn Machine.lean_to(edit self, lean: Lean) {
  notches = lean - @present_trial().ram.aim
  for _ in 0..notches.abs() {
    @order(if notches > 0 { :lean_forward } else { :lean_back })
  }
}

// Presses if the ram could still stop at this load after a tick of that, and otherwise holds.
pub fn Machine.steer_to(edit self, kg: Int) {
  var pressed = copy @present_trial().ram
  pressed.drive = :press
  pressed.tick()
  @order(:drive(if pressed.resting_load() < (kg + 1) * 1000 { :press } else { :hold }))
}

// Brings the ram to rest at just this load, which mustn't be less than it has now. It stops short
// if the chair gets its outcome first.
pub fn Machine.rest_at(edit self, kg: Int) {
  @wait_for_chair()
  while not @has_outcome() and @present_trial().ram.load < kg * 1000 {
    @steer_to(kg)
    @step()
  }

  @order(:drive(:hold))
  while not @has_outcome() and @present_trial().ram.speed != 0 { @step() }
}

// Leans, and then presses until the chair breaks or the time runs out.
pub fn Machine.press_to_the_end(edit self, lean: Lean) {
  @lean_to(lean)
  @order(:drive(:press))
  @wait_for_outcome()
}

// Leaning back, the full ram is too much for any chair.
pub fn Machine.wreck(edit self) { @press_to_the_end(-3) }

// Takes the ram to 32 kg, which any chair holds, and sells.
pub fn Machine.sell_cheaply(edit self) {
  @wait_for_chair()
  @order(:drive(:press))
  @wait(20)
  @order(:drive(:hold))
  @wait(80)
  @order(:drive(:lift))
  @wait_for_outcome()
}

// Leans the way that suits the next chair best, and has it rated at just this load.
pub fn earn_rating(edit app: App, kg: Int) {
  lean = app.shift.trial.chair.best_lean()
  app.lean_to(lean)
  while app.shift.stage is :arriving or app.shift.trial.ram.lean != lean { app.play_beat() }
  while app.shift.stage is :testing and app.shift.trial.record.rating < kg {
    app.steer_to(kg)
    app.play_beat()
  }
}

// Sells the next chair for this much, and stops at its verdict.
pub fn sell(edit app: App, dollars: Int) {
  earn_rating(edit app, dollars)
  app.confirm()
  app.wait_for_outcome()
}

pub fn move_on(edit app: App) {
  app.wait(20)
  app.confirm()
  while app.shift.stage is :leaving { app.play_beat() }
}

// Sells each chair for its best limit until the takings come to this, and leaves the rest unsold.
pub fn take_in_all(edit app: App, dollars: Int) {
  while app.shift.stage is not :over {
    sell(edit app, min(app.shift.trial.chair.best_kg(), dollars - app.shift.takings()))
    move_on(edit app)
  }

  expect app.shift.takings() == dollars
}

// Returns the app that the player would come back to.
pub fn come_back(app: App) -> App { App.resume(app.progress() else panic("it's not a career")) }

// Starts a career, and gets past its instructions.
pub fn start_career(seed: u64) -> App {
  var app = App.resume(Progress { seed })
  app.confirm()
  app
}
