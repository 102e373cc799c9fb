// The keys, and the screen as a whole. The tests of each of its parts are beside that part's code.
import random
import ./chair { Chair }
import ./design { Design }
import ./game { Game, down, left, question, right, up }
import ./player { Machine }
import ./ram

test "the README's first chair goes as it says, for a Space at any load from 50 to 69 kg" {
  var game = Game.of(App(1))
  game.play("\r", 20)
  expect game.screen().contains("Chair 1 of 8  Cafe chair")
  game.skip("w", each(41..=53))
  expect 50 <= game.app.shift.trial.ram.load / 1000 <= 69
  game.skip(" ", 80)
  kg = game.app.shift.trial.record.rating
  expect 65 <= kg <= 84 and game.screen().contains("Rating  {kg} kg")
  expect game.screen().contains("Creak!  The joint at the front leg is softening.")
  expect game.picture().contains("!") and game.picture().contains("% over")

  game.skip("\r", 40)
  expect game.rows()[20..24] == [
    "SOLD  Rated {kg} kg, and sold for ${kg}.",
    "Its weakness was a knot at the front leg.",
    "Limit at each lean:  back  135  112  96 [84] 74  67  61  forward",
    "Enter move on  Q quit",
  ]
}

test "the arrows and WASD drive the ram" {
  (press, back_off, back, forward) =
    each((up, down, left, right), ("w", "s", "a", "d"), ("W", "S", "A", "D"))
  var game = Game(1)
  game.play(press, 20)
  game.play(" {forward}", 20)
  expect game.app.shift.trial.ram.load == 32_000 and game.app.shift.trial.ram.lean == 1
  game.play("{back_off}{back}{back}", 40)
  expect game.app.shift.trial.ram.load == 0 and game.app.shift.trial.ram.lean == -1
}

test "P pauses, and Q and then Y quit, in either case" {
  (pause, quit) = each(("p", "qy"), ("P", "QY"))
  var game = Game(1)
  game.play(pause, 0)
  expect game.app.mode is :paused and not game.session.has_quit()
  game.play(quit, 0)
  expect game.session.has_quit()
}

test "Q asks first, and Enter goes back to the chair without selling it" {
  var game = Game(1)
  game.play(up, 20)
  game.play(" ", 80)
  (shift_before, screen_before) = (copy game.app.shift, game.screen())
  expect screen_before.contains("= holding") and screen_before.contains("sells it for $32")

  game.play("qqw", 100)
  expect not game.session.has_quit() and game.screen().contains(question)
  game.play("\r", 0)
  expect game.app.shift == shift_before and game.screen() == screen_before
  game.play("qy", 0)
  expect game.session.has_quit()
}

test "Q quits at once from the opening instructions, but asks during a pause" {
  var opening = Game.of(App(1))
  opening.play("q", 0)
  expect opening.session.has_quit()

  var game = Game.of(App(1))
  game.play("y\rypy", 0)
  expect not game.session.has_quit() and game.screen().contains("hidden weak joint")
  game.play("q", 0)
  expect not game.session.has_quit() and game.screen().contains(question)
}

// Counts the marks on the picture, and lets a beat pass, until the trial ends.
fn marks_in_each_beat(edit game: Game) -> List<Int> {
  var marks = List<Int>()
  while game.app.shift.stage is :testing {
    marks.push(game.picture().count("!"))
    game.play("", 1)
  }

  marks
}

test "a joint is marked for over a second before the chair breaks" {
  var game = Game(u64(each(0..12)))
  lean = each(left.repeat(3), "", right.repeat(3))
  game.play("{lean}{up}", 0)
  marks = marks_in_each_beat(edit game)
  expect marks[0] == 0
  if game.app.shift.outcomes[0] is :wrecked(_) {
    expect marks.last_items(24).count(marked => marked > 0) == 24
  } else {
    expect game.app.shift.trial.chair.limit_kg(game.app.shift.trial.ram.lean) == ram.max_kg
  }
}

test "a wreck is crossed off, and Enter is offered only once it works" {
  var game = Game(1)
  game.play(up, 0)
  game.wait_for_outcome()
  game.play("", 19)
  expect game.screen().contains("x h h h h h h h   Takings $0")
  expect not game.screen().contains("Enter move on")
  game.play("", 1)
  expect game.screen().contains("Enter move on")
}

// Returns a shift of one chair, with a frame that comes from one seed and a flaw from the other.
fn shift_of_one(kind: Design, frame_seed: u64, flaw_seed: u64) -> Shift {
  var frame_rng = random.new(frame_seed), flaw_rng = random.new(flaw_seed)
  Shift.of([Chair.glued(kind, kind.build(edit frame_rng), edit flaw_rng)])
}

fn styled_screen(shift: Shift) -> List<List<tui.Run>> {
  var session = ui.Session.new((80, 24))
  session
    .render((edit provider) => with ui.View = edit provider {
      show_machine(shift, none, false, 80)
    })
    .runs()
}

test "until a joint softens, the screen is the same whatever the flaw, even in its colors" (
  kind: Design,
  frame_seed: u64,
  flaw_seed: u64,
  moves: List<Command>,
) {
  var twins = [flaw_seed, flaw_seed +% 1].map(seed => shift_of_one(kind, frame_seed, seed))
  for command in [Command.drive(:press), :drive(:press), :drive(:press)] + moves.first_items(12) {
    expect styled_screen(twins[0]) == styled_screen(twins[1])
    for edit twin in twins {
      twin.obey(command)
      for _ in 0..10 { twin.tick() }
    }

    has_softened = twins.any(twin => twin.trial.readings.any(reading => reading.is_soft))
    if has_softened or twins[0].trial.outcome is not none { return }
  }
}

test "the screen has the scene and the graph side by side, as their own tests see them" {
  var game = Game(u64(each(0..3)))
  game.skip(up, each(30, 70, 700))
  var expected = tui.Frame.new((80, 18))
  var left_side = tui.Frame.new((42, 18)), right_side = tui.Frame.new((35, 18))
  scene.draw(edit left_side, game.app.shift)
  graph.draw(edit right_side, game.app.shift.trial)
  expected.put_frame(1, 0, left_side)
  expected.put_frame(44, 0, right_side)
  expect game.picture() == expected.text().lines().join("\n")
}

test "the game begins with its instructions, and nothing moves during a pause" {
  var game = Game.of(App(1))
  expect game.screen().contains("hidden weak joint") and not game.screen().contains("…")
  expect game.screen().contains("holds for 3 seconds")
  game.play("\r{up}", 30)
  before = copy game.app.shift
  game.play("p{down}{left}", 100)
  expect game.app.shift == before and game.screen().contains("hidden weak joint")
  game.play("p", 1)
  expect game.app.shift.trial.ram.load > before.trial.ram.load
}

test "a held Enter doesn't skip the report, and N does nothing during a trial" {
  var game = Game(1)
  for _ in 0..7 {
    game.follow(:sell)
    game.move_on()
  }

  before = copy game.app
  game.play("nN", 0)
  expect game.app == before

  game.follow(:sell)
  for _ in 0..60 { game.play("\r\r", 1) }
  expect game.screen().contains("End of shift 1 ") and game.screen().contains("N next shift")
  expect not game.screen().contains("Enter")
}

test "the shift that N starts is the one that its number starts" {
  (seed, next) = each((u64(1), u64(2)), (u64.max_value(), u64(0)))
  var reached = Game(seed), started = Game(next)
  reached.finish_shift()
  reached.play(each("n", "N"), shift.belt_ticks)
  expect reached.app.shift == started.app.shift

  // The verdicts have each chair's weakness and limits.
  for _ in 0..8 {
    reached.follow(:wreck)
    started.follow(:wreck)
    expect reached.screen() == started.screen()
    reached.move_on()
    started.move_on()
  }

  expect reached.screen().contains("End of shift {next} ")
}

test "a terminal that shrinks stops the game, which is paused when there's room again" {
  var game = Game(1)
  game.play("{right}{up}", 20)
  (shift_before, screen_before) = (copy game.app.shift, game.screen())
  expect screen_before.contains("pressing")

  game.resize((80, 23))
  game.play("\rps", 100)
  expect game.screen().contains("Needs 80 by 24, has 80 by 23")
  game.resize((80, 24))
  game.play("", 20)
  expect game.screen().contains("hidden weak joint")
  game.play("p", 0)
  expect game.app.shift == shift_before and game.screen() == screen_before
}

test "no key that's held from the last verdict gets past the report" {
  var game = Game(1)
  game.follow(:ignore)
  while game.app.shift.position < 7 {
    game.move_on()
    game.follow(:ignore)
  }

  key = each(up, down, left, right, " ", "\r", "w", "a", "s", "d", "p", "q", "y", "n")
  for _ in 0..2 * shift.belt_ticks { game.play(key, 1) }
  expect game.app.seed == 1 and game.app.shift.outcomes.size == 8
}

test "any keys can be played on a screen of any size" (
  seed: u64,
  columns: u8,
  rows: u8,
  moves: List<(u8, u8)>,
) {
  keys = [up, up, " ", down, left, right, "\r", "p", "n", "f", "x"]
  var game = Game.of(App(seed), (Int(columns), Int(rows) % 64))
  game.play("\r", 0)
  for (key, ticks) in moves.first_items(24) {
    for _ in 0..Int(ticks) % 100 { game.app.play_beat() }
    game.play(keys[Int(key) % keys.size], 0)
  }

  expect not game.session.has_quit()
}
