import ./app { App, Progress }
import ./game { Game, Plan, left, true_limit, true_weakness, up }
import ./player { Machine }
import ./ram { Lean }
import ./shift { Bookmark }

test "the weak joint is revealed when a chair is sold or wrecked, and not before" {
  var game = Game(u64(each(0..6)))
  weakness = true_weakness(game.app.shift.trial.chair)
  game.play("{left}{left}{left}{up}", 15)
  game.play(" ", 80)
  expect not game.screen().contains("weak") and not game.screen().contains(weakness)

  (key, headline) = each(("\r", "SOLD  Rated 18 kg, and sold for $18."), (up, "WRECKED"))
  game.play(key, 0)
  while game.app.shift.stage is :testing { game.play("", 1) }
  game.play("\r", 20)
  expect game.screen().contains(headline) and game.screen().contains(weakness)
  expect game.picture().contains("X← weak") or game.picture().contains("weak →X")
  expect game.screen().contains("back [{game.app.shift.trial.chair.limit_kg(-3)}]")

  game.play("\r", shift.belt_ticks)
  expect game.screen().contains("Chair 2 of 8") and not game.screen().contains("weak")
}

test "the verdict names the weak joint, the one that broke, and the limit at each lean" (
  seed: u64,
  first: Lean,
  second: Lean,
  turn: u8,
) {
  var game = Game(seed)
  game.lean_to(first)
  game.skip(up, turn)
  game.lean_to(second)
  game.wait(700)
  rows = game.screen().lines().map(row => row.words().list().join(" "))
  (trial, lean) = (game.app.shift.trial, game.app.shift.trial.ram.lean)
  lean_names = ["back 3", "back 2", "back 1", "upright", "forward 1", "forward 2", "forward 3"]
  expect rows[20]
    == if trial.outcome is some(:wrecked(_)) {
      broken = trial.joints.find_where(joint => joint.is_broken()) else panic("none is broken")
      "WRECKED The {trial.chair.frame.junctions[broken].name} gave way"
        + " at {trial.ram.load / 1000} kg (lean: {lean_names[lean + 3]})."
    } else {
      "SOLD Rated 300 kg, and sold for $300."
    }

  expect rows[21] == "Its weakness was {true_weakness(trial.chair)}."
  limits = List.filled_by(7, at => {
    limit = true_limit(trial.chair.limit_kg(at - 3))
    if at - 3 == lean { "[{limit}]" } else { limit }
  })

  expect rows[22] == "Limit at each lean: back {limits.join(" ")} forward"
  picked_out = game.frame().runs()[22].filter(part => part.style == palette.good)
  expect picked_out.map(part => "{part.text.trim()}") == [limits[trial.chair.best_lean() + 3]]
}

test "a chair that's stronger than the ram sells for $300, and its limit is 300+" {
  var game = Game(9)
  game.lean_to(3)
  game.skip(up, 300)
  game.skip("\r", 60)
  expect game.screen().contains("Rated 300 kg, and sold for $300.")
  expect game.screen().contains("Its weakness was dry glue at the backrest.")
  expect game.screen().contains("back  91  106  127  158  209  300+ [300+] forward")
}

test "a chair that's never loaded leaves unsold, and its weakness is still shown" {
  var game = Game(u64(each(0..6)))
  game.skip("", 601)
  expect game.screen().contains("UNSOLD") and game.screen().contains("Takings $0")
  expect game.screen().contains("Its weakness was {true_weakness(game.app.shift.trial.chair)}.")
}

test "the verdict and the header say what became of each chair" (seed: u64, plans: [Plan; 8]) {
  var game = Game(seed)
  for at, plan in plans {
    game.follow(plan)
    screen = game.screen()
    marks = List.filled_by(8, other => if other <= at { "{plans[other].mark}" } else { "h" })
    takings = 32 * plans[..at + 1].count(done => done is :sell)
    expect screen.lines()[0].ends_with(" {marks.join(" ")}   Takings ${takings}")
    expect screen.lines()[20].words().first() == plan.stamp
    game.move_on()
  }
}

test "an abandoned chair's verdict has its weakness and limits, and the header marks it" {
  bookmark = Bookmark { outcomes: [:rated(84), :abandoned], owes_verdict: true }
  var game = Game.of(App.resume(Progress { seed: 1, bookmark }))
  game.play("\r", 0)
  rows = game.screen().lines()
  expect rows[0].ends_with(" $ - h h h h h h   Takings $84 of $550 quota")
  expect rows[20..23].map(row => row.words().list().join(" ")) == [
    "ABANDONED You abandoned this chair after loading it, so it earns nothing.",
    "Its weakness was a loose tenon at the foot of the post.",
    "Limit at each lean: back 55 63 73 87 107 140 156 forward",
  ]
}
