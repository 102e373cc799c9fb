// What the pages and the header say in a career.
import ./app { App, Progress }
import ./game { Game, Plan, right, up }
import ./player
import ./shift

// Plays the shift for these takings, and returns what the report says of the career.
fn Game.settle(edit self, takings: Int) -> List<Text> {
  if @app.mode is :opening { @play("\r", 0) }
  player.take_in_all(edit @app, takings)
  rows = @rows()
  first = rows.find_where(row => row.contains("quota")) else panic("there's no quota")
  last = rows.find_where(row => row.ends_with("Q quit")) else panic("there are no keys")
  rows[first..last + 1].filter(row => not row.is_empty())
}

test "the pages follow a perfect week, and the Monday after it" {
  var game = Game.career(1)
  expect game.rows().has("Monday   Quota $550   Till $0   No best week yet")
  expect game.screen().contains("shift 1 ") and game.screen().contains("goes into the till")
  for at, (day, takings, quota, deposit, till, next) in [
    ("Monday", 1436, 550, 443, 443, "Tuesday"),
    ("Tuesday", 1364, 750, 307, 750, "Wednesday"),
    ("Wednesday", 1380, 950, 215, 965, "Thursday"),
    ("Thursday", 1558, 1200, 179, 1144, "Friday"),
  ] {
    expect game.settle(takings) == [
      "{day}'s quota was ${quota}. ${deposit} goes into the till.",
      "Till ${till}   No best week yet",
      "N starts {next}, shift {at + 2}  Q quit",
    ]
    game.play("n", 0)
  }

  expect game.rows()[0].ends_with(" h   Takings $0 of $1250 quota")
  expect game.settle(1414) == [
    "Friday's quota was $1250. $82 goes into the till.",
    "Till $1226   Best week $1226",
    "You've finished the week, with a score of $1226.",
    "N starts Monday, shift 6  Q quit",
  ]
  game = Game.of(player.come_back(game.app))
  expect game.rows().has("Friday   Quota $1250   Till $1226   Best week $1226")
  game.play("\r", 0)
  expect game.rows().has("Your best is $1558.")
  game.play("n", 0)
  game = Game.of(player.come_back(game.app))
  expect game.rows().has("Monday   Quota $550   Till $0   Best week $1226")
  expect game.screen().contains("shift 6 ")
}

test "Tuesday's shortfall empties the till, and a dollar more means the sack" {
  var game = Game.career(1)
  expect game.settle(705)[0] == "Monday's quota was $550. $77 goes into the till."
  game.play("n", 0)
  var sacked = Game.of(game.app)
  expect game.settle(673) == [
    "Tuesday's quota was $750. $77 comes out of the till.",
    "Till $0   No best week yet",
    "N starts Wednesday, shift 3  Q quit",
  ]
  expect sacked.settle(672) == [
    "Tuesday's quota was $750. The till can't cover the $78 shortfall.",
    "Till $77   No best week yet",
    "You're sacked! The week is over, with no score.",
    "N starts Monday, shift 3  Q quit",
  ]
  sacked.play("np", 0)
  expect sacked.rows().has("Monday   Quota $550   Till $0   No best week yet")
  expect sacked.screen().contains("shift 3 ")
}

test "Monday's quota has to be met to the dollar" {
  var game = Game.career(1)
  (takings, next) = each((549, "Monday"), (550, "Tuesday"), (551, "Tuesday"))
  report = game.settle(takings)
  expect report[1] == "Till $0   No best week yet"
  expect report.last() == "N starts {next}, shift 2  Q quit"
  expect game.screen().contains("sacked") == (takings == 549)

  var weak = Game.career(10)
  expect weak.rows().has("Monday   Quota $350   Till $0   No best week yet")
}

test "in a career, the question says what quitting will cost, on the notice too" {
  (keys, ticks, cost) =
    each(("", 0, "Nothing"), (right, 100, "Nothing"), (up, 17, "This chair"), (up, 700, "Nothing"))

  var game = Game.career(1)
  game.skip("\r{keys}", ticks)
  game.resize(each((80, 24), (60, 1)))
  game.play("q", 0)
  expect game.screen().contains("Quit? {cost} will be lost.") and not game.session.has_quit()
  expect player.come_back(game.app).shift.outcomes.has(:abandoned) == (cost == "This chair")
  game.play("y", 0)
  expect game.session.has_quit()
}

test "an abandoned eighth chair gets its verdict, and then the report settles the other seven" {
  var game = Game.career(1)
  game.play("\r", 0)
  for _ in 0..7 {
    player.sell(edit game.app, 80)
    player.move_on(edit game.app)
  }

  player.earn_rating(edit game.app, 50)
  game = Game.of(player.come_back(game.app))
  expect game.rows().has("Monday   Quota $550   Till $0   No best week yet")
  game.play("\r\r", 20)
  expect game.rows()[0].ends_with("$ $ $ $ $ $ $ -   Takings $560 of $550 quota")
  expect game.rows()[20].starts_with("ABANDONED")
  game.move_on()
  rows = game.rows()
  heading = rows.find_where(row => row.ends_with("Sold")) else panic("there's no report")
  expect rows[heading + 8].ends_with(" abandoned") and game.screen().count("    $80") == 7
  expect rows.has("Monday's quota was $550. $5 goes into the till.")
}

test "every page of a career fits, even with the longest shift number" (plans: [Plan; 8]) {
  var game = Game.of(App.resume(Progress { seed: u64.max_value() - 1, earlier_best: 2400 }))
  expect game.rows().has("Enter play  P pause  Q quit")
  game.skip("\r", shift.belt_ticks)
  for plan in plans {
    game.follow(plan)
    expect game.rows()[0].ends_with(" quota")
    game.move_on()
  }

  expect game.rows().has("N starts Monday, shift {u64.max_value()}  Q quit")
}
