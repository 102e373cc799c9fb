// A player for the tests, who has only the orders that the keys give.
import ./app { App, Progress }
import ./trial { Command }

pub fn wait(edit app: App, ticks: Int) {
  for _ in 0..ticks { app.play_beat() }
}

// Brings the ram to rest at just this load, which mustn't be less than it has now.
pub fn rest_at(edit app: App, kg: Int) {
  while app.shift.stage is :arriving { app.play_beat() }
  while app.shift.stage is :testing and app.shift.trial.ram.load < kg * 1000 {
    app.obey(order_to_reach(app, kg))
    app.play_beat()
  }

  app.obey(:drive(:hold))
  while app.shift.stage is :testing and app.shift.trial.ram.speed != 0 { app.play_beat() }
}

// Presses if the ram could still stop at this load after a tick of that, and otherwise holds.
pub fn order_to_reach(app: App, kg: Int) -> Command {
  var pressed = copy app.shift.trial.ram
  pressed.drive = :press
  pressed.tick()
  :drive(if pressed.resting_load() < (kg + 1) * 1000 { :press } else { :hold })
}

// Leans the way that suits the next chair best, and has it rated at just this load.
pub fn earn_rating(edit app: App, kg: Int) {
  lean = app.shift.trial.chair.best_lean()
  notches = lean - app.shift.trial.ram.aim
  for _ in 0..notches.abs() {
    app.obey(if notches > 0 { :lean_forward } else { :lean_back })
  }

  while app.shift.stage is :arriving or app.shift.trial.ram.lean != lean { app.play_beat() }
  while app.shift.stage is :testing and app.shift.trial.record.rating < kg {
    app.obey(order_to_reach(app, kg))
    app.play_beat()
  }
}

// Sells the next chair for this much, and stops at its verdict.
pub fn sell(edit app: App, dollars: Int) {
  earn_rating(edit app, dollars)
  app.confirm()
  while app.shift.stage is :testing { app.play_beat() }
}

pub fn move_on(edit app: App) {
  wait(edit app, 20)
  app.confirm()
  while app.shift.stage is :leaving { app.play_beat() }
}

// Sells each chair for its best limit until the takings come to this, and leaves the rest unsold.
pub fn take_in_all(edit app: App, dollars: Int) {
  while app.shift.stage is not :over {
    sell(edit app, min(app.shift.trial.chair.best_kg(), dollars - app.shift.takings()))
    move_on(edit app)
  }

  expect app.shift.takings() == dollars
}

// Returns the app that the player would come back to.
pub fn come_back(app: App) -> App { App.resume(app.progress() else panic("it's not a career")) }

// Starts a career, and gets past its instructions.
pub fn start_career(seed: u64) -> App {
  var app = App.resume(Progress { seed })
  app.confirm()
  app
}
