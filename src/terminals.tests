// These tests run the real main on terminals that don't keep up. Time is simulated.
import sim
import sockets { FakeSignals }
import system { FakeDisk, FakeEnv, FakeLog }
import tasks
import unix { FakeTerminal }
import ./main
import ./watcher { Display, Watcher, glance }

with Env = FakeEnv.new(),
  Fs, Disk, FileInfo, FileControl = FakeDisk.new(),
  Log = FakeLog.new(),
  Signals = FakeSignals.new(),
  Terminal = FakeTerminal.new(),
  Wire = Buffers {}

const wire_changed = tasks.Notify.new()

// What's on its way between the game and the terminal. A write waits while `output` is full.
// `has_left_query` says that the game gave the terminal up before it had read a query.
type Buffers {
  output: List<u8> = [],
  capacity: Size = 16_000,
  input: List<u8> = [],
  has_left_query: Bool = false,
}

shared port Wire = Buffers {
  has_room,
  has_output,
  has_left_query_unread,
  set_capacity,
  put_output,
  take_output,
  put_input,
  take_input,
}

fn Buffers.has_room(self) -> Bool { @output.size < @capacity }

fn Buffers.has_output(self) -> Bool { not @output.is_empty() }

fn Buffers.set_capacity(edit self, capacity: Size) {
  @capacity = capacity
  wire_changed.wake_all()
}

fn Buffers.has_left_query_unread(self) -> Bool { @has_left_query }

fn Buffers.put_output(edit self, bytes: [u8]) {
  if bytes.contains("\x1b[?1049l") and @output.contains("\x1b[6n") { @has_left_query = true }
  @output.extend(bytes)
}

fn Buffers.take_output(edit self, max_bytes: Size) -> List<u8> {
  rest = @output.split_off(min(max_bytes, @output.size))

  // As on Linux, a write that's waiting isn't told of room until everything has been read.
  if rest.is_empty() { wire_changed.wake_all() }
  replace(edit @output, rest)
}

fn Buffers.put_input(edit self, bytes: [u8]) {
  @input.extend(bytes)
  wire_changed.wake_all()
}

fn Buffers.take_input(edit self) -> List<u8>? {
  if @input.is_empty() { none } else { replace(edit @input, []) }
}

// The game's end of the wire.
type Plug {}

Plug is Stdout {
  fn write(self, data: [u8]) { Wire.put_output(data) }

  fn flush(self) -> Stdout.flush { :done }

  fn write_unbuffered(self, data: [u8], _more_ms: Int) -> Stdout.write_unbuffered {
    var written = 0
    for piece in data.chunks(1000) {
      if not wire_changed.wait_until(() => Wire.has_room()) {
        return if written == 0 { :canceled } else { :torn(written) }
      }

      Wire.put_output(piece)
      written += piece.size
    }

    :done
  }
}

Plug is Stdin {
  fn read(self, _max_bytes: Int) -> Stdin.read {
    :ok(bytes) = wire_changed.wait_for_item(() => Wire.take_input()) else return :canceled
    :ok(bytes)
  }

  fn read_into(self, edit _into: [u8]) -> Stdin.read_into { panic("the game doesn't call this") }

  fn open_file(self) -> Stdin.open_file { :stream }

  fn stat_file(self) -> Stdin.stat_file { :stream }
}

// The player's end of the wire. At each glance, the terminal reads what the line has carried, and
// answers any queries in it if it's one that does. `loads` has what the gauge read on each screen.
type Seat {
  bytes_per_second: Size = 100_000_000,
  answers: Bool = false,
  answer_delay: Duration = 0ms,
  unsent: List<(MonotonicTime, Text)> = [],
  is_reading: Bool = true,
  display: Display = Display(),
  loads: List<Int> = [],
  highest_stop: Int = 0,
  has_paused: Bool = false,
}

const pause_page = "hidden weak joint"

fn Seat.read_output(edit self) {
  now = Clock.monotonic()
  output = Wire.take_output(@bytes_per_second * glance.ms() / 1000)
  answers = @display.feed(output)
  if @answers and not answers.is_empty() { @unsent.push((now + @answer_delay, answers)) }
  while @unsent.first() is some((due, _)) and due <= now { Wire.put_input(@unsent.remove(0).1) }
  if output.is_empty() { return }
  if (@kg_after("Load ") else @kg_after("gave way at")) is some(kg) { @loads.push(kg) }
  if @display.text.cut_text("can stop at").1?.words().first()?.to_int() is some(kg) {
    @highest_stop = max(@highest_stop, kg)
  }

  if not @loads.is_empty() and @display.text.contains(pause_page) { @has_paused = true }
}

Seat is Watcher {
  // The slowest line takes over 20 seconds to show a chair's test.
  patience = 30s

  fn type_keys(self, keys: Str) { Wire.put_input(keys) }

  fn screen(edit self) -> Text { @display.text }

  fn wait(edit self, time: Duration) {
    for _ in 0..time.ms() / glance.ms() {
      if tasks.sleep(glance) is not :woke { panic("the game has ended") }
      if @is_reading { @read_output() }
    }
  }
}

// Stops the terminal's output for this long, as `tcflow` does, and types the keys meanwhile.
fn Seat.freeze(edit self, time: Duration, keys: Str = "") {
  Wire.set_capacity(0)
  @wait(100ms)
  @type_keys(keys)
  @wait(time - 100ms)
  Wire.set_capacity(Buffers {}.capacity)
}

fn Seat.stop_reading(edit self, time: Duration) {
  @is_reading = false
  @wait(time)
  @is_reading = true
}

// A number that's only partly drawn has no "kg" after it yet.
fn Seat.kg_after(self, label: Str) -> Int? {
  (number, some(_)) = (try @display.text.cut_text(label).1).cut_text(" kg") else return none
  number.trim().to_int()
}

fn Seat.load(self) -> Int {
  @kg_after("Load ") else panic("there's no gauge on {@display.text}")
}

// Starts shift 1, lets `play` have it as soon as the instructions begin to show, and then quits.
fn open_at(take seat: Seat, play: fn(edit Seat)) {
  run_as_written()        // If a key were lost or late, the times would rightly differ.
  sim.set_max_delay(0ms)  // A real read doesn't wait for a key that has arrived already.
  Env.arguments = ["--seed", "1"]
  var sitting = seat
  tasks.cancel_when(
    () => {
      sitting.press("", pause_page)
      play(edit sitting)
      sitting.type_keys("qy")
      while tasks.sleep(glance) is :woke { sitting.read_output() }

      // No answer is left for the shell to read.
      while Wire.has_output() { sitting.read_output() }
      expect sitting.unsent.is_empty() and Wire.take_input() is none
      if sitting.answers { expect not Wire.has_left_query_unread() }
    },
    () => with Stdin = Plug {}, Stdout = Plug {} { expect main.main() == 0 },
  )
}

// The same, from when the first chair has arrived.
fn play_at(take seat: Seat, play: fn(edit Seat)) {
  open_at(seat, (edit sitting) => {
    sitting.press("\r", "29 s")
    play(edit sitting)
  })
}

test "a chair waits while the terminal takes no output, and its warning is still to come" {
  play_at(Seat { answers: each(false, true) }, (edit seat) => {
    seat.press("w", "Load    50 kg")
    seat.freeze(3s)
    seat.wait(2s)
    expect seat.screen().contains(pause_page)
    seat.press("\r", "pressing")
    expect seat.load() < 65
    seat.press("", "Creak!")
    expect seat.time_press("", "WRECKED") >= 1s
    expect seat.screen().contains("The front leg gave way at 101 kg")
  })
}

test "a chair is whole after the terminal has stopped reading for eight seconds" {
  play_at(Seat { answers: each(false, true) }, (edit seat) => {
    seat.press("w", "pressing")
    seat.wait(500ms)
    seat.stop_reading(8s)
    seat.wait(2s)
    expect seat.screen().contains(pause_page)
    seat.press("\r", "pressing")
  })
}

test "a key that's typed at a frozen terminal is obeyed, and the game still comes back paused" {
  play_at(Seat { answers: each(false, true) }, (edit seat) => {
    seat.press("w", "Creak!")
    (key, motion) = each(("s", "braking"), ("p", "pressing"))
    seat.freeze(3s, key)
    seat.wait(2s)
    expect seat.screen().contains(pause_page)
    seat.press("\r", "Load ")
    expect seat.screen().contains(motion)
  })
}

test "a short wait holds a hurry up, and a long one ends it" {
  play_at(Seat { answers: each(false, true) }, (edit seat) => {
    seat.press("w", "can stop at 40")
    seat.press(" ", "F hurries")
    seat.press("f", "hurrying")
    is_long = each(false, true)
    seat.freeze(if is_long { 2s } else { 800ms })
    seat.wait(100ms)
    if is_long { seat.press("\r", "F hurries") }
    count_left = seat.time_press("", "Rating  40 kg")
    expect if is_long { count_left > 2s } else { 300ms < count_left < 600ms }
  })
}

test "a freeze of just under a second doesn't pause the game, and one of just over does" {
  play_at(Seat { answers: each(false, true) }, (edit seat) => {
    seat.press("w", "Load    16 kg")
    seat.wait(glance * each(0..5))
    (frozen, is_paused) = each((990ms, false), (1060ms, true))
    seat.freeze(frozen)
    seat.wait(150ms)
    expect seat.has_paused == is_paused
  })
}

// At full speed the ram adds 6.4 kg in a fifth of a second, and the gauge rounds down.
const unseen_kg = 7

test "however the terminal freezes, a fifth of a second at most is unseen, and a long wait pauses" (
  freezes: List<(u8, u8)>,
) {
  play_at(Seat { answers: each(false, true) }, (edit seat) => {
    seat.press("w", "Load    16 kg")
    for (gap, length) in freezes.first_items(4) {
      seat.wait(glance * (Int(gap) % 100))
      if seat.screen().contains("WRECKED") { break }
      frozen = 100ms + glance * Int(length)
      seat.freeze(frozen)
      seat.wait(150ms)
      for at in 1..seat.loads.size { expect seat.loads[at] - seat.loads[at - 1] <= unseen_kg }

      // The wait begins with the next beat.
      is_paused = seat.screen().contains(pause_page)
      if frozen < 1s { expect not is_paused }
      if frozen > 1s + 50ms { expect is_paused }
      if is_paused { seat.press("\r", "Chair 1 of 8") }
    }

    seat.press("", "The front leg gave way at 101 kg")
  })
}

test "on a slow line, backing off at the creak saves the chair, and the game never pauses" {
  play_at(Seat { bytes_per_second: each(11_520, 14_400), answers: true }, (edit seat) => {
    Wire.set_capacity(1_000_000)
    seat.press("w", "Creak!")
    expect seat.load() == 61
    if each(true, false) {
      seat.press("s", "easing")
      seat.wait(10s)
      expect seat.load() == 0 and not seat.screen().contains("WRECKED")
    } else {
      seat.press("", "The front leg gave way at 101 kg")
    }

    expect not seat.has_paused
  })
}

// Waits for the instructions to be drawn whole, and then goes back to the machine.
fn Seat.resume(edit self) {
  @wait(1s)
  @press("\r", "Enter sell")
}

// Lets the ram press until the gauge says that it can stop at this load or more.
fn Seat.press_until(edit self, kg: Int) {
  loop {
    if @display.text.contains(pause_page) { @resume() }
    if @highest_stop >= kg { return }
    @wait(glance)
  }
}

test "on any line, and however it stalls, a key lands within a fifth of a second of the screen" (
  speed: u16,
  capacity: u16,
  long_stall: u8,
  short_stall: u8,
  kg: u8,
) {
  play_at(Seat { bytes_per_second: 7200 + Int(speed) % 30_000, answers: true }, (edit seat) => {
    Wire.set_capacity(each(1 + Int(capacity), 1_000_000))
    seat.press("w", "pressing")
    seat.press_until(20)
    seat.stop_reading(glance * Int(long_stall))
    seat.wait(200ms)
    seat.press_until(56 + Int(kg) % 20)
    seat.stop_reading(glance * (Int(short_stall) % 50))
    seen = seat.highest_stop
    seat.press(" ", "holding")
    expect seen <= seat.load() <= seen + unseen_kg
  })
}

test "a terminal that keeps up plays at full speed, whether it answers at once, late or never" {
  seat = each(Seat {}, Seat { answers: true }, Seat { answers: true, answer_delay: 180ms })
  play_at(seat, (edit sitting) => {
    sitting.press("w", "can stop at 40")
    sitting.press(" ", "Load    40 kg")
    if each(false, true) {
      expect sitting.time_press("", "Rating  40 kg") + 50ms == 3s
    } else {
      sitting.press("", "F hurries")
      expect sitting.time_press("f", "Rating  40 kg") <= 600ms
    }

    sitting.press("", "Time    20 s")
    expect sitting.time_press("", "Time    10 s") == 10s and not sitting.has_paused
  })
}

test "nothing moves after a pause until the machine is back, however often Enter or P is pressed" {
  play_at(Seat { answers: true }, (edit seat) => {
    Wire.set_capacity(1_000_000)
    seat.press("w", "Load    50 kg")
    seat.press("p", pause_page)
    key = each("\r", "p")
    for _ in 0..each(1, 2, 5) {
      seat.type_keys(key)
      seat.stop_reading(1200ms)
    }

    // This one comes just before the terminal does.
    seat.type_keys(key)
    seat.stop_reading(100ms)
    seat.wait(2s)
    expect seat.screen().contains(pause_page)
    seat.press("\r", "pressing")
    expect seat.load() == 50
  })
}

test "the game plays on after answers have been lost" {
  play_at(Seat { answers: true }, (edit seat) => {
    seat.press("w", "Load    16 kg")
    is_long = each(false, true)
    seat.answers = false
    seat.wait(if is_long { 3s } else { 100ms })
    seat.answers = true
    seat.press_until(80)
    expect seat.has_paused == is_long
  })
}

test "Ctrl-Z pauses a chair that's being pressed" {
  play_at(Seat { answers: each(false, true) }, (edit seat) => {
    seat.press("w", "Load    50 kg")
    before = seat.screen()
    seat.type_keys("\x1a")
    seat.wait(10s)
    expect seat.screen().contains(pause_page)
    seat.press("\r", "pressing")
    expect seat.screen() == before
  })
}

test "on a slow line, no answer is left for the shell, even before the first screen is whole" {
  open_at(Seat { bytes_per_second: 11_520, answers: true }, (edit seat) => {
    if each(false, true) { seat.press("\rw", "Load    16 kg") }
    if each(false, true) {
      seat.type_keys("\x1a")
      seat.wait(3s)
    }
  })
}

test "a slow line that never answers plays on without a pause, and shows every beat" {
  play_at(Seat { bytes_per_second: each(6000, 11_520) }, (edit seat) => {
    seat.press("w", "Enter move on")
    seat.wait(3s)
    expect not seat.has_paused
    expect seat.screen().contains("The front leg gave way at 101 kg")
    for at in 1..seat.loads.size { expect 0 <= seat.loads[at] - seat.loads[at - 1] <= 2 }
  })
}

test "a terminal can freeze on a verdict without pausing the game" {
  play_at(Seat { answers: each(false, true) }, (edit seat) => {
    seat.press("w", "Enter move on")
    seat.freeze(3s)
    seat.wait(500ms)
    expect seat.screen().contains("WRECKED") and not seat.has_paused
    seat.press("\r", "Chair 2 of 8")
  })
}

test "a terminal that answers 0.3 seconds late plays slowly, and never pauses" {
  play_at(Seat { answers: true, answer_delay: 300ms }, (edit seat) => {
    seat.press("w", "Creak!")
    expect seat.time_press("", "WRECKED") > 1500ms and not seat.has_paused
  })
}
