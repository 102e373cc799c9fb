// A game for the tests of the keys and the screen. A Session runs its view with no terminal.
import extra/term_ui as ui
import extra/tui
import ./app { App, Progress, beat_length }
import ./chair { Chair }
import ./player { Machine }
import ./shift
import ./trial { Command, Trial }
import ./view

pub const up = "\x1b[A"
pub const down = "\x1b[B"
pub const right = "\x1b[C"
pub const left = "\x1b[D"
pub const ctrl_z = "\x1a"

pub const question = "Quit, and give up this shift?"

pub data Game { app: App, session: ui.Session, size: (Int, Int) }

pub fn Game.of(take app: App, size: (Int, Int) = (80, 24)) -> Game {
  Game { app, session: ui.Session.new(size), size }
}

// Starts a game, and waits for the first chair to arrive.
pub fn Game.new(seed: u64) -> Game {
  var game = Game.of(App(seed))
  game.play("\r", shift.belt_ticks)
  game
}

pub fn Game.career(seed: u64) -> Game { Game.of(App.resume(Progress { seed })) }

pub fn Game.frame(edit self) -> tui.Frame {
  @session.render((edit provider) => with ui.View = edit provider {
    view.update(edit @app, @size)
    view.draw(@app, @size, is_file_lost: false)
  })
}

pub fn Game.screen(edit self) -> Text { @frame().text() }

// Returns the screen without the rows of text, which can have a ! of their own.
pub fn Game.picture(edit self) -> Text { @screen().lines()[1..19].join("\n") }

// Returns the rows of the screen, without the page's border.
pub fn Game.rows(edit self) -> List<Text> {
  screen = @screen()
  expect not screen.contains("…")
  screen.lines().map(row => "{row.replace("│", "").trim()}")
}

// Types the keys, and then lets some beats pass.
pub fn Game.play(edit self, keys: Str, beats: Int) {
  @session.send_keys(keys)
  _ = @screen()

  // Nothing resumes a Session after Ctrl-Z, so it would take no more keys.
  if keys == ctrl_z { @session = ui.Session.new(@size) }
  for _ in 0..beats {
    @session.advance(beat_length)
    _ = @screen()
  }
}

// Lets beats pass without drawing them, to save time.
pub fn Game.skip(edit self, keys: Str, beats: Int) {
  @play(keys, 0)
  @app.wait(beats)
}

pub fn Game.resize(edit self, size: (Int, Int)) {
  @size = size
  @session.resize(size)
}

// The player's orders go in as keys, and the beats between them aren't drawn.
pub Game is Machine {
  fn present_trial(self) -> read Trial { @app.shift.trial }
  fn is_arriving(self) -> Bool { @app.is_arriving() }
  fn order(edit self, command: Command) { @play(key_for(command), 0) }
  fn step(edit self) { @app.play_beat() }
}

table key_for(command: Command) -> Str {
  :drive(:press)    => up
  :drive(:hold)     => " "
  :drive(:back_off) => down
  :drive(:lift)     => "\r"
  :lean_forward     => right
  :lean_back        => left
}

// How to play a chair, and what the verdict, the header and the report should then say of it.
pub table Plan | stamp: Str | mark: Str | sale: Str {
  sell         | "SOLD"     | "$"       | "$32"
  wreck        | "WRECKED"  | "x"       | "wrecked"
  ignore       | "UNSOLD"   | "-"       | "unsold"
}

// Plays one chair to this plan, and waits until its verdict can be dismissed.
pub fn Game.follow(edit self, plan: Plan) {
  match plan {
    :sell => @sell_cheaply()
    :wreck => @wreck()
    :ignore => @wait_for_outcome()
  }

  @wait(20)
}

pub fn Game.move_on(edit self) { @skip("\r", 2 * shift.belt_ticks) }

// Sells every chair that's left at 32 kg.
pub fn Game.finish_shift(edit self) {
  while @app.shift.stage is not :over {
    @follow(:sell)
    @move_on()
  }
}

// These two say what the screen should, without the help of the code that draws it.
pub fn true_weakness(chair: Chair) -> Text {
  "{chair.flaw.title} at the {chair.frame.junctions[chair.weak_joint].name}"
}

pub fn true_limit(kg: Int) -> Text {
  if kg < 300 { "{kg}" } else { "300+" }
}
