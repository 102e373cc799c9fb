// These tests run the real main on a fake terminal. Time is simulated, so waiting takes no time.
import sockets { FakeSignals }
import system { FakeDisk, FakeEnv, FakeLog, FakeStdin, FakeStdout }
import tasks
import unix { FakeTerminal }
import ./design
import ./watcher { Display, glance }

with Env = FakeEnv.new(),
  Fs, Disk, FileInfo, FileControl = FakeDisk.new(),
  Log = FakeLog.new(),
  Signals = FakeSignals.new(),
  Stdin = FakeStdin { input: [], stays_open: true },
  Stdout, Console = FakeStdout.new(),
  Terminal = FakeTerminal.new()

test "q and then y quit, and the terminal is put back" {
  // If the q were lost, the program would rightly keep running.
  run_as_written()
  Stdin.after(1s, "\rw")
  Stdin.after(2s, "qy")
  expect main() == 0 and Terminal.mode is :normal
  expect Stdout.out.contains("Takings")
}

test "Ctrl-C quits without asking, and isn't a success" {
  run_as_written()
  Stdin.after(1s, each("", "\r", "\rp", "\rq") + "\x03")
  expect main() == 130
}

test "the terminal is put back after SIGTERM" {
  run_as_written()  // If the signal were lost, the program would rightly keep running.
  Signals.after(1s, :term)
  _ = main()
  expect Terminal.mode is :normal and Signals.exit_signal == :term
}

test "it says so if there's no terminal" {
  Terminal.attached = false
  expect main() == 1 and Log.lines.any(line => line.contains("can't use the terminal"))
}

// Each screen that the terminal showed, and when it appeared by the clock.
type Film { screens: List<(Duration, Text)> = [] }

// Plays a shift with the keys that are scheduled, and quits after this long.
fn Film.new(seed: Str, length: Duration) -> Film {
  run_as_written()  // If a key were lost or late, the times would rightly differ.
  Env.arguments = ["--seed", seed]
  Stdin.after(length, "qy")
  (exit_code, film) = tasks.all(() => main(), () => watch_terminal(length))
  expect exit_code == 0
  film
}

fn watch_terminal(length: Duration) -> Film {
  start = Clock.monotonic()
  var film = Film {}, display = Display()
  while Clock.monotonic() - start < length and tasks.sleep(glance) is :woke {
    if display.catch_up(Stdout.out) { film.screens.push((Clock.monotonic() - start, display.text)) }
  }

  film
}

fn Film.time_of(self, text: Str) -> Duration {
  first = @screens.first_where(((_, screen)) => screen.contains(text))
  (first else panic("the screen never showed {text}")).0
}

test "by the clock, even a sudden overload creaks for 1.2 seconds before the chair breaks" {
  // This chair holds 300 kg leaning forward, but only 91 kg leaning back.
  Stdin.after(1s, "\rdddw")
  Stdin.after(9s, "aaaaaa")

  // Keys mustn't hurry the ticks.
  for at in 0..100 { Stdin.after(9s + 17ms * at, "w") }

  film = Film("9", 12s)
  expect film.time_of("Creak!") > 9s
  expect film.time_of("WRECKED") - film.time_of("Creak!") == 1200ms
}

test "by the clock, the count is three seconds and the belt waits for thirty" {
  Stdin.after(1s, "\rw")
  Stdin.after(2825ms, " ")
  film = Film("1", 33s)

  // The rating appears as the last 50 ms of the count begin, since a load lasts for its whole tick.
  expect film.time_of("Rating  32 kg") + 50ms - film.time_of("Load    32 kg") == 3s
  expect film.time_of("Time's up") - film.time_of("Time    29 s") == 29s
}

test "by the clock, a hurried count takes 0.6 seconds at most, and then a second is a second" {
  Stdin.after(1s, "\rw")
  Stdin.after(2825ms, " ")
  for at in 0..each(1, 10, 60) { Stdin.after(3810ms + 33ms * at, "f") }
  film = Film("1", 8s)
  expect film.time_of("Rating  32 kg") - film.time_of("hurrying for 32 kg") == 590ms
  expect film.time_of("Time    23 s") - film.time_of("Time    24 s") == 1s
}

test "by the clock, a sudden overload in a hurry still creaks for over a second" {
  // This chair holds 300 kg leaning forward, but only 91 kg leaning back.
  Stdin.after(1s, "\rdddw")
  Stdin.after(7s, " ")
  Stdin.after(8100ms, "aaaaaaf")
  film = Film("9", 12s)
  expect film.time_of("hurrying") < film.time_of("Creak!")
  expect film.time_of("WRECKED") - film.time_of("Creak!") == 1050ms
}

test "by the clock, a chair that's being pressed waits while the terminal is small, and after" {
  Stdin.after(1s, "\rw")
  Terminal.after(3s, 80, 4)
  Stdin.after(4s, "\rps")
  Terminal.after(13s, 80, 24)
  Stdin.after(23s, "p")
  film = Film("1", 30s)
  expect 3s <= film.time_of("Needs 80 by 24, has 80 by 4") < 3100ms
  expect 23s < film.time_of("Creak!") <= film.time_of("WRECKED") - 1200ms
}

test "--seed chooses the shift" {
  Stdin.after(1s, "\r")
  seed = each(0..6)
  title = App(u64(seed)).shift.chairs[0].design.title
  expect Film("{seed}", 2s).time_of("Chair 1 of 8  {title}") < 2s
}

test "without --seed, the shifts differ" {
  run_as_written()  // If a key were lost, the program would rightly keep running.
  var titles = Set<Text>()
  for _ in 0..8 {
    Stdin.after(1s, "\r")
    Stdin.after(2s, "qy")
    start = Stdout.out.size
    expect main() == 0
    output = Stdout.out
    titles.extend(
      design.Design.all.map(kind => "{kind.title}").filter(title => output[start..].contains(title))
    )
  }

  expect titles.size > 1
}

test "without --career, no file is touched" {
  Stdin.after(1s, "\rw")
  expect Film("1", 10s).time_of("WRECKED") < 10s
  expect Fs.files.is_empty() and Fs.changes_tried == 0 and Disk.open never called
}

test "no career is started without a terminal" {
  Terminal.attached = false
  Env.arguments = ["--career", "career"]
  expect main() == 1 and Log.lines.size == 1 and Fs.files.is_empty()
}
