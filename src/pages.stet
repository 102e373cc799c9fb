// The screens of text: the instructions, the question before quitting, the notice on a terminal
// that's too small, and the report at the end of a shift.
import extra/term_ui as ui
import ./app { App }
import ./career { Career, Settlement }
import ./chair { Chair }
import ./palette
import ./rating { count_seconds }
import ./shift { price }
import ./styled { line, run }
import ./trial { Outcome }
import ./verdict

fn question(app: App, is_file_lost: Bool) -> Str {
  if app.career is none {
    "Quit, and give up this shift?"
  } else if is_file_lost {
    "Quit? The career's file is gone or changed."
  } else if app.shift.is_chair_at_stake() {
    "Quit? This chair will be lost."
  } else {
    "Quit? Nothing will be lost."
  }
}

fn page(title: Str, children: fn()) {
  ui.overlay(:center, width: :fixed(78), children: () => {
    ui.panel(title, padding: (1, 0), border_style: palette.wood, children: children)
  })
}

fn show_key(keys: Str, meaning: Str) {
  line([run("  {keys.pad_end(14)}", palette.machine), run(meaning)])
}

fn best_week_text(score: Size?) -> Text {
  if score is some(dollars) { "Best week ${dollars}" } else { "No best week yet" }
}

fn explain_career(app: App) {
  (some(career), some(quota)) = (app.career, app.quota()) else return
  (till, best_week) = match app.settlement() {
    some(settled) => (settled.till, settled.best_week)
    none => (career.till, career.best_week)
  }

  ui.label(
    "{career.day.title}   Quota ${quota}   Till ${till}   {best_week_text(best_week)}",
    style: palette.strong,
  )

  ui.label("Half of any takings over the quota goes into the till. A shortfall comes")
  ui.label("out of it, and if it can't cover that, you're sacked. Friday's till is")
  ui.label("your week's score. The game saves itself, but if you leave a chair that")
  ui.label("has had any load, it earns nothing.")
  ui.label("")
}

pub fn show_instructions(app: App) {
  page("The Chair Testing Machine: shift {app.seed}", () => {
    ui.label("")
    ui.label("Every chair on the belt has a hidden weak joint. It sells for the most")
    ui.label("weight that it holds for {count_seconds} seconds, and wreckage sells for nothing.")
    ui.label("")
    show_key("↑ or W", "press: the load rises until you stop it")
    show_key("Space", "hold the load")
    show_key("↓ or S", "back off")
    show_key("← → or A D", "lean back or forward, to move the strain to other joints")
    show_key("F", "hurry the count, once the ram is at rest and holding")
    show_key("Enter", "lift the ram and sell the chair")
    ui.label("")
    ui.label("A joint softens before it breaks, and the graph curls off its dotted line.")
    ui.label("A brittle one goes at 45% over the line, and a loose one lasts until 90%.")
    ui.label("The ram is heavy: at full speed, it adds 15 kg before it can stop.")
    ui.label("")
    explain_career(app)
    ui.label("Enter play  P pause  Q quit", style: palette.strong, align: :center)
  })
}

pub fn show_question(app: App, is_file_lost: Bool) {
  page("Paused", () => {
    ui.label("")
    ui.label(question(app, is_file_lost), align: :center)
    ui.label("")
    ui.label("Y quit  Enter or P play on", style: palette.strong, align: :center)
  })
}

// What matters most comes first, since the rest may not fit.
pub fn show_notice(app: App, needed: (Int, Int), size: (Int, Int), is_file_lost: Bool) {
  sizes = "Needs {needed.0} by {needed.1}, has {size.0} by {size.1}."
  ui.text(
    if app.mode is :asking {
      "{question(app, is_file_lost)} Y quits, Enter or P doesn't.\n{sizes}"
    } else {
      "{sizes}\nEnlarge the terminal, or press Q to quit."
    }
  )
}

fn show_result(chair: Chair, outcome: Outcome) {
  sale = match outcome {
    :rated(0) => run("unsold", palette.danger)
    :rated(_) => run("${price(outcome)}", palette.good)
    :wrecked(_) => run("wrecked", palette.danger)
    :abandoned => run("abandoned", palette.danger)
  }

  line([
    run(chair.design.title.pad_end(17)),
    run(verdict.weakness(chair).pad_end(42)),
    run(verdict.limit_text(chair.best_kg()).pad_start(5) + " "),
    run(sale.text.pad_start(8), sale.style),
  ])
}

// `percent` is the takings as a share of the chairs' limits.
table remark(percent: Int) -> Str {
  ..25   => "The kindling trade thanks you."
  25..50 => "Try leaning away from the joint that creaks."
  50..70 => "A fair day's sitting."
  70..85 => "The foreman nods."
  else   => "You have the finest seat in the business."
}

fn till_movement(before: Career, settled: Settlement, shortfall: Int) -> Text {
  if settled.standing is :sacked {
    "The till can't cover the ${shortfall} shortfall."
  } else if shortfall > 0 {
    "${before.till - settled.till} comes out of the till."
  } else {
    "${settled.till - before.till} goes into the till."
  }
}

fn show_settlement(app: App) {
  (some(career), some(quota), some(settled)) =
    (app.career, app.quota(), app.settlement()) else return
  movement = till_movement(career, settled, quota - app.shift.takings())
  ui.label("{career.day.title}'s quota was ${quota}. {movement}")
  ui.label("Till ${settled.till}   {best_week_text(settled.best_week)}", style: palette.strong)
  match settled.standing {
    :working => {}
    :sacked => ui.label("You're sacked! The week is over, with no score.", style: palette.danger)
    :week_finished =>
      ui.label("You've finished the week, with a score of ${settled.till}.", style: palette.good)
  }

  ui.label("")
}

pub fn show_report(app: App) {
  takings = app.shift.takings()
  percent = 100 * takings / app.shift.total_limit
  page("End of shift {app.seed}", () => {
    ui.label("")
    ui.label("Chair".pad_end(17) + "Weakness".pad_end(42) + "Limit     Sold", style: palette.faint)
    for at, outcome in app.shift.outcomes { show_result(app.shift.chairs[at], outcome) }
    ui.label("")
    line([run("Takings ${takings}", palette.good), run(", which is {percent}% of the limits.")])
    ui.label(remark(percent))
    if app.earlier_best is some(best) {
      ui.label(
        if takings > best { "That beats your best, ${best}." } else { "Your best is ${best}." }
      )
    }

    ui.label("")
    show_settlement(app)
    next = if app.next_career() is some(career) {
      "starts {career.day.title}, shift {app.seed +% 1}"
    } else {
      "next shift"
    }

    ui.label("N {next}  Q quit", style: palette.strong, align: :center)
  })
}
