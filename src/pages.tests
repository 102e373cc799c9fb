// The instructions, the report and the notice. career_pages.tests has what they say in a career,
// and page_model.tests has where each key leads from them.
import ./game { Game, Plan, true_limit, true_weakness }

test "the instructions name the shift, at the opening and during a pause" {
  seed = each(1, u64.max_value())
  var game = Game.of(App(seed))
  expect game.screen().contains("shift {seed} ")
  game.skip("\r", shift.belt_ticks)
  game.finish_shift()
  game.play("np", 0)
  expect game.screen().contains("hidden weak joint")
    and game.screen().contains("shift {seed +% 1} ")
}

test "the instructions list F, and are whole at 80 by 24 in a career" {
  var game = if each(false, true) { Game.career(1) } else { Game.of(App(1)) }
  rows = game.rows().filter(row => not row.is_empty())
  expect rows.any(row => row.starts_with("F ") and row.contains("hurry the count"))
  expect rows[0].starts_with("╭ The Chair Testing Machine")
  expect rows[rows.size - 2] == "Enter play  P pause  Q quit"
  expect rows[rows.size - 1].count("─") == 76
}

test "a shift ends with a report, and N starts the next" {
  var game = Game(7)
  game.finish_shift()
  expect game.screen().contains("End of shift 7") and game.screen().contains("Takings $256")
  expect game.screen().count("    $32") == 8 and not game.screen().contains("…")
  report = game.screen()
  expect game.app.shift.chairs.all(made => report.contains(true_weakness(made)))

  game.play("n", shift.belt_ticks)
  expect game.screen().contains("Chair 1 of 8") and game.screen().contains("Takings $0")
  game.finish_shift()
  expect game.screen().contains("End of shift 8") and game.screen().contains("Your best is $256.")
}

test "the report has each chair's weakness, best limit and price" (seed: u64, plans: [Plan; 8]) {
  var game = Game(seed), expected = List<Text>(), all_limits = 0
  for at, plan in plans {
    game.follow(plan)
    game.move_on()
    chair = game.app.shift.chairs[at]
    best = List.filled_by(7, notch => chair.limit_kg(notch - 3)).max() else panic("there are leans")
    expected.push("{chair.design.title} {true_weakness(chair)} {true_limit(best)} {plan.sale}")
    all_limits += best
  }

  rows = game.screen().lines().map(row => row.replace("│", "").words().list().join(" "))
  heading = rows.find("Chair Weakness Limit Sold") else panic("there's no report")
  expect rows[heading + 1..heading + 9] == expected

  takings = 32 * plans.count(plan => plan is :sell)
  percent = 100 * takings / all_limits
  expect rows[heading + 10] == "Takings ${takings}, which is {percent}% of the limits."
  expect rows[heading + 11].starts_with("The kindling") == (percent < 25)
}

test "the best takings are those of all the earlier shifts" {
  var game = Game(7)
  for (sales, expected) in [
    (2, "Takings $64"),
    (3, "That beats your best, $64."),
    (1, "Your best is $96."),
    (3, "Your best is $96."),
  ] {
    for at in 0..8 {
      game.follow(if at < sales { :sell } else { :ignore })
      game.move_on()
    }

    expect game.screen().contains(expected) and game.screen().contains("best") == (sales != 2)
    game.skip("N", shift.belt_ticks)
  }
}

test "the opening instructions and the report wait behind the notice" {
  var game = Game.of(App(1), (79, 24))
  game.play("\r", 20)
  expect game.screen().trim()
    == "Needs 80 by 24, has 79 by 24.\nEnlarge the terminal, or press Q to quit."
  game.resize((80, 24))
  expect game.screen().contains("hidden weak joint") and game.app == App(1)

  game.skip("\r", shift.belt_ticks)
  game.finish_shift()
  report = game.screen()
  game.resize((40, 10))
  game.play("np", 20)
  expect not game.screen().contains("End of shift")
  game.resize((80, 24))
  expect game.screen() == report
}

test remark {
  24  => "The kindling trade thanks you."
  25  => "Try leaning away from the joint that creaks."
  50  => "A fair day's sitting."
  70  => "The foreman nods."
  85  => "You have the finest seat in the business."
  104 => "You have the finest seat in the business."
}
