// A Session runs the view with no terminal.

const up = "\x1b[A"
const down = "\x1b[B"
const right = "\x1b[C"
const left = "\x1b[D"

type Game { app: App, session: ui.Session }

// Starts a game, and waits for the first chair to arrive.
fn Game.new(seed: u64, size: (Int, Int) = (80, 24)) -> Game {
  var game = Game { app: App(seed), session: ui.Session.new(size) }
  game.play("\r", shift.belt_ticks)
  game
}

// Returns the screen without the rows of text, which can have a ! of their own.
fn Game.picture(edit self) -> Text { @screen().lines()[1..19].join("\n") }

fn Game.screen(edit self) -> Text {
  @session.render((edit provider) => with ui.View = edit provider { show(edit @app) }).text()
}

// Types the keys, and then lets some ticks pass.
fn Game.play(edit self, keys: Str, ticks: Int) {
  @session.send_keys(keys)
  _ = @screen()
  for _ in 0..ticks {
    @session.advance(tick_length)
    _ = @screen()
  }
}

test "the arrows and WASD drive the ram" {
  (press, back_off, back, forward) = each((up, down, left, right), ("w", "s", "a", "d"))
  var game = Game(1)
  game.play(press, 20)
  game.play(" {forward}", 20)
  expect game.app.shift.trial.ram.load == 32_000 and game.app.shift.trial.ram.lean == 1
  game.play("{back_off}{back}{back}", 40)
  expect game.app.shift.trial.ram.load == 0 and game.app.shift.trial.ram.lean == -1
}

// Counts the marks on the picture, and lets a tick pass, until the trial ends.
fn Game.marks_in_each_tick(edit self) -> List<Int> {
  var marks = List<Int>()
  while @app.shift.stage is :testing {
    marks.push(@picture().count("!"))
    @play("", 1)
  }

  marks
}

test "a joint is marked for over a second before the chair breaks" {
  var game = Game(u64(each(0..12)))
  lean = each(left.repeat(3), "", right.repeat(3))
  game.play("{lean}{up}", 0)
  marks = game.marks_in_each_tick()
  expect marks[0] == 0
  if game.app.shift.outcomes[0] is :wrecked(_) {
    expect marks.last_items(24).count(marked => marked > 0) == 24
  } else {
    expect game.app.shift.trial.chair.limit_kg(game.app.shift.trial.ram.lean) == ram.max_kg
  }
}

test "the gauges follow the ram, the count and the rating" {
  var game = Game(1)
  game.play(up, 20)
  expect game.screen().contains("16 kg █▒▒···")
    and game.screen().contains("pressing, can stop at 32")
  game.play(" ", 48)
  expect game.screen().contains("███████········ counting for 32 kg")
  game.play(right, 30)
  expect game.screen().contains("Rating  32 kg") and game.screen().contains("sells it for $32")
  expect game.screen().contains("26 s  · · · · ● · ·   lean: forward 1")
  game.play("\r", 20)
  expect game.screen().contains("$ h h h h h h h   Takings $32")
}

test "the weak joint is revealed when a chair is sold or wrecked, and not before" {
  var game = Game(u64(each(0..6)))
  weakness = verdict.weakness(game.app.shift.trial.chair)
  game.play("{left}{left}{left}{up}", 15)
  game.play(" ", 80)
  expect not game.screen().contains("weak") and not game.screen().contains(weakness)

  (key, headline) = each(("\r", "SOLD  Rated 18 kg, and sold for $18."), (up, "WRECKED"))
  game.play(key, 0)
  while game.app.shift.stage is :testing { game.play("", 1) }
  game.play("\r", 20)
  expect game.screen().contains(headline) and game.screen().contains(weakness)
  expect game.picture().contains("X← weak") or game.picture().contains("weak →X")
  expect game.screen().contains("back [{game.app.shift.trial.chair.limit_kg(-3)}]")

  game.play("\r", shift.belt_ticks)
  expect game.screen().contains("Chair 2 of 8") and not game.screen().contains("weak")
}

test "the game begins with its instructions, and nothing moves during a pause" {
  var game = Game { app: App(1), session: ui.Session.new((80, 24)) }
  expect game.screen().contains("hidden weak joint") and not game.screen().contains("…")
  game.play("\r{up}", 30)
  before = copy game.app.shift
  game.play("p{down}{left}", 100)
  expect game.app.shift == before and game.screen().contains("hidden weak joint")
  game.play("p", 1)
  expect game.app.shift.trial.ram.load > before.trial.ram.load
}

// Sells every chair that's left at 32 kg. Most of the ticks aren't drawn, to save time.
fn Game.finish_shift(edit self) {
  while @app.shift.stage is not :over {
    for (keys, ticks) in [(up, 20), (" ", 80), ("\r", 40), ("\r", 2 * shift.belt_ticks)] {
      @play(keys, 0)
      for _ in 0..ticks { @app.tick() }
    }
  }
}

test "a shift ends with a report, and Enter starts the next" {
  var game = Game(7)
  game.finish_shift()
  expect game.screen().contains("End of shift 7") and game.screen().contains("Takings $256")
  expect game.screen().count("    $32") == 8 and not game.screen().contains("…")
  report = game.screen()
  expect game.app.shift.chairs.all(made => report.contains(verdict.weakness(made)))

  game.play("\r", shift.belt_ticks)
  expect game.screen().contains("Chair 1 of 8") and game.screen().contains("Takings $0")
  game.finish_shift()
  expect game.screen().contains("End of shift 8") and game.screen().contains("Your best is $256.")
}

test "any keys can be played on a screen of any size" (
  seed: u64,
  columns: u8,
  rows: u8,
  moves: List<(u8, u8)>,
) {
  keys = [up, up, " ", down, left, right, "\r", "p", "x"]
  var game = Game { app: App(seed), session: ui.Session.new((Int(columns), Int(rows) % 64)) }
  game.play("\r", 0)
  for (key, ticks) in moves.first_items(24) {
    for _ in 0..Int(ticks) % 100 { game.app.tick() }
    game.play(keys[Int(key) % keys.size], 0)
  }

  expect not game.session.has_quit()
}
