// Where each key leads from each page, with and without room, against a model.
import ./app { App, beat_length }
import ./game { Game, ctrl_z, down, left, question, right, up }
import ./shift

// A model of the pages, from the rules alone. `sign` is some text that the page shows.
table Page        | sign: Str {
  opening         | "hidden weak joint"
  machine         | "Load  "
  pause           | "hidden weak joint"
  asking          | question
  report          | "End of shift"
  pause_on_report | "hidden weak joint"
  ended           | ""
}

fn Page.after(self, key: Str) -> Page {
  match (self, key.lower_ascii()[..]) {
    (:opening | :report | :pause_on_report, "q") | (:asking, "y") => :ended
    (:machine | :pause, "q") => :asking
    (:opening | :pause | :asking, "p" | "\r") => :machine
    (:machine, "p" | "\x1a") => :pause
    (:report, "p") => :pause_on_report
    (:pause_on_report, "p" | "\r") => :report
    (:report, "n") => :machine
    else => self
  }
}

// Behind the notice, the keys can only quit, raise the question or take it back.
fn Page.after_on_notice(self, key: Str) -> Page {
  match @after(key) {
    :ended => :ended
    :asking => :asking
    else => if self is :asking { :pause } else { self }
  }
}

// A game, and the page that the model says it's on, though that may be behind the notice.
type Tour { game: Game, page: Page }

fn Tour.has_room(self) -> Bool { @game.size.0 >= 80 and @game.size.1 >= 24 }

// Starts at the opening instructions, or else at this stage of a shift.
fn Tour.new(stage: shift.Stage?) -> Tour {
  var game = Game.of(App(1))
  goal = stage else return Tour { game, page: :opening }
  game.skip("\r", 0)
  while game.app.shift.stage != goal {
    if game.app.shift.can_move_on() { game.skip("\r", 0) } else { game.app.play_beat() }
  }

  Tour { game, page: if goal is :over { :report } else { :machine } }
}

fn Tour.check_page(edit self) {
  expect @game.session.has_quit() == (@page is :ended)
  if @page is :ended { return }
  screen = @game.screen()
  if not @has_room() { return @check_notice(screen) }
  is_verdict = @page is :machine and @game.app.shift.trial.outcome is not none
  expect screen.contains(if is_verdict { "Its weakness was" } else { @page.sign })
  expect screen.contains(question) == (@page is :asking) and not screen.contains("Needs")
}

// The screen has nothing but the start of the notice, and all of it where that plainly fits.
fn Tour.check_notice(self, screen: Str) {
  (columns, rows) = @game.size
  sizes = "Needs 80 by 24, has {columns} by {rows}."
  lines: List<Text> = if @page is :asking {
    ["{question} Y quits, Enter or P doesn't.", sizes]
  } else {
    [sizes, "Enlarge the terminal, or press Q to quit."]
  }

  (shown, whole) = (screen.words().list().join(""), lines.join("").replace(" ", ""))
  expect whole.starts_with(shown.trim_suffix("…"))
  if columns >= 60 and rows >= 1 { expect screen.starts_with(lines[0].trim_suffix(".")) }
  if (columns >= 60 and rows >= 2) or (columns >= 12 and rows >= 12) { expect shown == whole }
}

// A beat falls due just as the size changes, and passes only if there's room before and after.
fn Tour.resize(edit self, size: (Int, Int)) {
  @game.resize(size)
  if @page is :machine and not @has_room() { @page = :pause }
  @wait()
}

// Only a key that's pressed at the machine, and stays there, does anything to a shift.
fn Tour.press(edit self, key: Str) {
  (from, before) = (@page, copy @game.app.shift)
  @page = if @has_room() { from.after(key) } else { from.after_on_notice(key) }
  @game.play(key, 0)
  @check_page()
  if from is :machine | :report and @page is :machine { return }
  expect @game.app.shift == before
}

// Time passes just while the machine is shown.
fn Tour.wait(edit self) {
  var expected = copy @game.app.shift
  if @page is :machine { expected.tick() }
  @game.session.advance(beat_length)
  _ = @game.screen()
  expect @game.app.shift == expected
  if expected.stage is :over and @page is :machine { @page = :report }
  @check_page()
}

test "every key does what the model says, on every page and on the notice" {
  (stage, keys) = each(
    (none, ""),
    (some(shift.Stage.testing), ""),
    (some(shift.Stage.testing), "p"),
    (some(shift.Stage.testing), "q"),
    (some(shift.Stage.over), ""),
    (some(shift.Stage.over), "p"),
  )

  var start = Tour(stage)
  for key in keys.chars { start.press("{key}") }
  start.resize(each((80, 24), (79, 24)))
  printable = List.filled_by(95, at => "{Char(u8(32 + at))}")
  controls = List.filled_by(32, at => "{Char(u8(at))}").filter(key => key != "\x03")
  for key in printable + controls + [up, down, left, right, "\x1by"] {
    var tour = Tour { ..start, game: Game.of(start.game.app, start.game.size) }
    tour.press(key)
    if tour.page is not :ended { tour.resize((80, 24)) }
  }
}

type Step = enter | p | q | y | n | w | suspend | wait | restore | resize(u8, u8)

test "any run of keys and sizes follows the model, from any stage of a shift" (
  stage: shift.Stage?,
  steps: List<Step>,
) {
  var tour = Tour(stage)
  for step in steps.first_items(24) {
    if tour.page is :ended { return }
    match step {
      :wait => tour.wait()
      :restore => tour.resize((80, 24))
      :resize(columns, rows) => tour.resize((Int(columns) % 128, Int(rows) % 32))
      :enter => tour.press("\r")
      :suspend => tour.press(ctrl_z)
      :p | :q | :y | :n | :w => tour.press("{step}")
    }
  }
}

test "a chair is stopped at just the sizes under 80 by 24, and Q still asks there" {
  var tour = Tour(:testing)
  tour.press("w")
  tour.wait()
  tour.resize((each(0, 1, 5, 12, 60, 79, 80, 81), each(0, 1, 2, 4, 9, 12, 23, 24, 25)))
  tour.wait()
  tour.press("q")
  tour.press("y")
}

test "without a career, no page speaks of a day, a quota or a till" {
  var tour =
    Tour(each(none, some(shift.Stage.testing), some(shift.Stage.verdict), some(shift.Stage.over)))
  for key in ["", "p", "q"] {
    tour.game.play(key, 0)
    screen = tour.game.screen().lower_ascii()
    expect not ["monday", "quota", "till", "week", "save"].any(word => screen.contains(word))
  }
}
