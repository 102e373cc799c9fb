// The hurry, as the keys and the screen have it. app.tests has its model.
import ./game { Game, ctrl_z, down, left, right, up }
import ./player { Machine }

// Starts shift 1, and brings the ram to rest at this load.
fn Game.resting_at(kg: Int) -> Game {
  var game = Game(1)
  game.app.rest_at(kg)
  game
}

fn Game.rating_line(edit self) -> Text { @screen().lines()[20].words().list().join(" ") }

// Lets beats of the clock pass until the screen shows the text, and returns how long that took.
fn Game.time_until(edit self, text: Str) -> Duration {
  for beats in 0..100 {
    if @screen().contains(text) { return 50ms * beats }
    @play("", 1)
  }

  panic("the screen never showed {text}, but {@screen()}")
}

fn Game.ticks_in_a_second(edit self) -> Int {
  before = @app.shift.trial.readings.size
  @play("", 20)
  @app.shift.trial.readings.size - before
}

fn Game.expect_f_to_do_nothing(edit self) {
  (before, screen) = (copy @app, @screen())
  @play("fF", 0)
  expect @app == before and @screen() == screen and not screen.contains("F hurries")
}

test "F hurries a count, which ends as it would have, and the game goes on at its usual speed" {
  var game = Game.resting_at(40), waited = Game.resting_at(40)
  expect game.rating_line().ends_with(" counting for 40 kg F hurries")
  game.play(each("f", "F"), 0)
  expect game.rating_line().ends_with(" hurrying for 40 kg")

  // The count began 6 ticks before the ram came to rest, which leaves 54.
  game.play("", 6)
  expect game.rating_line().ends_with(" █████████······ hurrying for 40 kg")
  expect game.time_until("Rating  40 kg") == 250ms
  expect waited.time_until("Rating  40 kg") == 2700ms
  expect game.app.shift == waited.app.shift and game.screen() == waited.screen()
  expect game.ticks_in_a_second() == 20
  game.play("\r", 20)
  expect game.screen().contains("Rated 40 kg, and sold for $40.")
}

test "a chair that has been creaking is hurried at full speed, right up to its limit" {
  var game = Game.resting_at(70)
  _ = game.time_until("Rating  70 kg")
  expect game.screen().contains("The joint at the front leg is softening.")
  kg = each(80, 84)
  game.app.rest_at(kg)
  game.play("f", 0)
  expect game.time_until("Rating  {kg} kg") <= 600ms
  game.play("\r", 40)
  expect game.screen().contains("sold for ${kg}.")
}

test "F does nothing before the ram is at rest in a count, or after, and isn't remembered" {
  var game = Game(1), waited = Game.resting_at(40)
  while game.app.shift.trial.readings.size < waited.app.shift.trial.readings.size {
    game.expect_f_to_do_nothing()
    game.app.steer_to(40)
    game.play("", 1)
  }

  expect game.time_until("Rating  40 kg") == waited.time_until("Rating  40 kg")
  game.expect_f_to_do_nothing()
}

test "F does nothing on a pause, the question, the notice, a verdict or the report" {
  var game = Game.resting_at(40)
  match each("pause", "question", "notice", "verdict", "report") {
    "pause" => game.play("p", 0)
    "question" => game.play("q", 0)
    "notice" => game.resize((79, 24))
    "verdict" => game.skip(up, 700)
    else => game.finish_shift()
  }

  _ = game.screen()
  game.expect_f_to_do_nothing()
}

test "a pause ends a hurry, and F is offered again" {
  var game = Game.resting_at(40)
  game.play("f", 4)
  if each("p", "q", ctrl_z, none) is some(key) {
    game.play(key, 10)
  } else {
    game.resize((80, 23))
    game.play("", 10)
    game.resize((80, 24))
  }

  game.play("\r", 0)
  expect game.rating_line().ends_with(" counting for 40 kg F hurries")
  expect game.ticks_in_a_second() == 20
}

test "an order ends a hurry, and does its usual job" {
  var game = Game.resting_at(20)
  if each(false, true) { game.skip("", 60) }
  game.app.rest_at(40)
  var waited = Game.of(game.app)
  game.play("f", 4)
  waited.play("", 20)
  key = each(up, down, left, right, " ", "\r", "w", "a", "s", "d")
  game.play(key, 10)
  waited.play(key, 10)
  expect game.app.shift == waited.app.shift and game.screen() == waited.screen()
}

test "a hurry ends when the time runs out, and the ram lifts at its usual speed" {
  var game = Game(1)
  game.skip("", 580 - Game.resting_at(40).app.shift.trial.readings.size)
  game.app.rest_at(40)
  expect game.app.shift.trial.ticks_left() == 20
  var waited = Game.of(game.app)
  game.play("f", 0)
  expect game.time_until("Time's up") == 200ms and waited.time_until("Time's up") == 1s
  game.expect_f_to_do_nothing()
  expect game.time_until("Its weakness") == waited.time_until("Its weakness")
  expect game.screen() == waited.screen()
}

test "holding F down, or pressing a key with no job, changes neither this count nor the next" {
  var game = Game.resting_at(40), once = Game.resting_at(40)
  once.play("f", 7)
  key = each("f", "n", "y", "x")
  game.play("f", 0)
  for _ in 0..9 {
    game.session.advance(37ms)
    game.play(key, 0)
  }

  game.session.advance(17ms)
  expect game.screen() == once.screen()
  expect game.time_until("Rating  40 kg") == once.time_until("Rating  40 kg")
  game.skip("\r", 40)
  game.move_on()
  game.app.rest_at(40)
  expect game.screen().contains("Chair 2 of 8") and game.ticks_in_a_second() == 20
}
