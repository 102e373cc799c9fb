import ./game { Game, down, right, up }
import ./player { Machine }
import ./shift { Bookmark }
import ./trial { Command }

test "the gauges follow the ram, the count and the rating" {
  var game = Game(1)
  game.play(up, 20)
  expect game.screen().contains("16 kg █▒▒···")
    and game.screen().contains("pressing, can stop at 32")
  game.play(" ", 48)
  expect game.screen().contains("███████········ counting for 32 kg")
  game.play(right, 30)
  expect game.screen().contains("Rating  32 kg") and game.screen().contains("sells it for $32")
  expect game.screen().contains("26 s  · · · · ● · ·   lean: forward 1")
  game.play("\r", 20)
  expect game.screen().contains("$ h h h h h h h   Takings $32")
}

test "the gauge says that the ram is braking until its load turns" {
  var game = Game(1)
  for (keys, ticks, motion) in [
    (up, 20, "16 kg ↑ pressing, can stop at 32"),
    (down, 19, "32 kg ↑ braking, can stop at 32"),
    ("", 11, "27 kg ↓ easing, can stop at 24"),
    (up, 1, "26 kg ↓ braking, can stop at 24"),
    (" ", 1, "26 kg ↓ braking, can stop at 24"),
    ("", 8, "24 kg = holding"),
  ] {
    game.play(keys, ticks)
    words = game.screen().lines()[19].words().list()
    expect words[1..3].join(" ") + " " + words[4..].join(" ") == motion
  }
}

test "the count stops once its load is the rating, and the lean shows where it's going" {
  var game = Game(1)
  game.play(up, 20)
  game.play(" ", 80)
  game.play(right.repeat(3), 1)
  expect game.screen().contains("Rating  32 kg") and not game.screen().contains("counting")
  expect game.screen().contains("· · · · ● · ○   lean: forward 1")
}

test "a chair that's stopped at its limit creaks, holds and sells for it" {
  var game = Game(1)
  game.play(up, 53)
  expect game.screen().contains("can stop at 84")
  game.play(" ", 20 + 200)
  expect not game.screen().contains("gave way")
  expect game.screen().contains("Load    84 kg") and game.screen().contains("= holding")
  expect game.screen().contains("Creak!  The joint at the front leg is softening.")
  game.play("\r", 40)
  expect game.screen().contains("Rated 84 kg, and sold for $84")
  expect game.screen().contains("back  135  112  96 [84] 74  67  61  forward")
}

test "a chair that's stopped a tick later gives way, above its limit" {
  var game = Game(1)
  game.play(up, 54)
  expect game.screen().contains("can stop at 86")
  game.play(" ", 20 + 200)
  expect game.screen().contains("The front leg gave way at 86 kg")
}

test "once a chair is being sold, the gauges no longer offer to press on or to stop" {
  var game = Game(9)
  game.lean_to(3)
  game.skip(up, 100)
  game.skip(" ", 80)
  game.play("\r", 5)
  rows = game.screen().lines()
  expect rows[22].trim() == "The ram is lifting, and the sale can't be undone."
  expect rows[19].ends_with("↓ lifting")
}

// The screen invites a press or a hurry just when it would work, and Space stops the ram where the
// gauge says.
fn Game.check_offers(edit self) {
  rows = @screen().lines().map(row => "{row}")
  var pressed = copy @app
  pressed.obey(:drive(:press))
  would_press = pressed.shift.trial.ram.drive is :press
  expect rows[23].contains("↑ press") == would_press
  var hurried = copy @app
  hurried.hurry()
  expect rows[20].ends_with("F hurries") == hurried.is_hurrying
  expect hurried.is_hurrying
    == (rows[19].ends_with("= holding")
      and rows[20].contains("counting")
      and not rows[22].contains("Time's up"))
  expect would_press or not (rows[22].contains("Press on") or rows[22].contains("Raise the load"))

  (_, some(promised)) = rows[19].cut_text("can stop at ") else {
    expect @app.shift.trial.ram.speed <= 0
    return
  }

  var held = copy @app.shift.trial
  held.obey(:drive(:hold))
  while held.outcome is none and held.ram.speed != 0 { held.tick() }
  ran_out_of_time = @app.shift.trial.ram.drive is not :lift and held.ram.drive is :lift
  if ran_out_of_time or held.outcome is some(:wrecked(_)) { return }
  expect promised.to_int() == held.ram.load / 1000
}

test "the screen offers only what the ram will do" (
  seed: u64,
  moves: List<(Command, u8)>,
  is_sold: Bool,
) {
  var game = Game(seed)
  game.skip(up, 20)
  game.skip(" ", 80)
  for (command, ticks) in moves.first_items(6) {
    game.app.obey(command)
    game.skip("", Int(ticks) % 32)
    if game.app.shift.stage is :testing { game.check_offers() }
  }

  if is_sold { game.skip("\r", 0) } else { game.skip("", game.app.shift.trial.ticks_left()) }
  while game.app.shift.stage is :testing {
    game.check_offers()
    game.skip("", 3)
  }
}

test "the creak names the softest joint, and only while one is soft" (
  seed: u64,
  first: Lean,
  second: Lean,
  turn: u8,
) {
  var game = Game(seed)
  game.lean_to(first)
  game.skip(up, Int(turn) % 128)
  game.lean_to(second)
  while game.app.shift.stage is :testing {
    advice = game.screen().lines()[22].trim()
    trial = game.app.shift.trial
    softest = trial.softnesses().max() else panic("a chair has joints")
    var creaks = List<Text>()
    for at, junction in trial.chair.frame.junctions {
      if trial.joints[at].softness == softest {
        creaks.push("Creak!  The joint at the {junction.name} is softening.")
      }
    }

    expect if softest > 0 { creaks.has(advice) } else { not advice.contains("Creak") }
    game.skip("", 9)
  }
}

test "the creak stands out, in the style of an alarm" {
  var game = Game(1)
  game.skip(up, 0)
  while not game.app.shift.trial.is_soft() { game.app.play_beat() }
  alarms = game.frame().runs()[22].filter(part => part.style == palette.alarm)
  expect alarms.map(part => "{part.text.trim()}") == ["Creak!"]
}

test "the header doesn't mark an unsold chair as sold" {
  var game = Game(1)
  game.skip("", 601)
  expect game.screen().lines()[0].ends_with(" - h h h h h h h   Takings $0")
}

test "the longest header fits" {
  late = Shift.resume(1, Bookmark { outcomes: List.filled(7, :rated(300)) })
  var session = ui.Session.new((80, 24))
  frame =
    session.render((edit provider) => with ui.View = edit provider { show_header(late, 2150) })
  expect frame.text().lines()[0].trim()
    == "Chair 8 of 8  Cantilever chair  $ $ $ $ $ $ $ h   Takings $2100 of $2150 quota"
}
